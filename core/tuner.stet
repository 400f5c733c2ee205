// Chooses the delay from what the members have reported of their links.
//
// Reports travel in frames, and a Tuner is part of the Roster. So everyone's is the same.
import bytes { Bytes }
import ./log { Delay, DelayRange, Member, Report }

// The delay that a link needs.
pub data DelayNeed {
  ticks: Int,                 // It may be beyond the range, and beyond 255.
  between: (Member, Member),  // The lower number is first.
}

// How many ticks pass between members' reporting a lower need and the delay's starting to fall.
const ticks_before_falling = 350

const ticks_between_falls = 15

pub data Tuner is Bytes {
  // Each member's latest, unless that names someone who has gone.
  reports: List<(Member, Report)> = [],
  wait: Wait = ticks_before_falling,  // How many more ticks before the delay may fall.
}

type Wait = Int where 0 <= it <= ticks_before_falling

pub fn need_of(member: Member, report: Report) -> DelayNeed? {
  if report.peer == member { return none }
  DelayNeed { ticks: report.ticks, between: (min(member, report.peer), max(member, report.peer)) }
}

// On a tie it's the lowest pair. `~` reverses the order, and unlike `-` it can't overflow.
pub fn Tuner.slowest_link(self) -> DelayNeed? {
  needs = @reports.filter_map(((member, report)) => need_of(member, report))
  needs.max_by(need => (need.ticks, ~need.between.0, ~need.between.1))
}

// The delay for a tick on which nobody asks for another. It rises at once, and falls by degrees.
pub fn Tuner.next_delay(self, delay: Delay, range: DelayRange, member_count: Size) -> Delay {
  // It's never less than a member has reported, unless it's the most.
  claim every (_, report) in @reports { result >= min(report.ticks, range.most) }

  // It only rises as far as the least or a report calls for.
  claim result <= max(delay, range.least) or any (_, report) in @reports { result <= report.ticks }

  // It doesn't fall while anyone has yet to report, or has a link that's silent.
  claim result >= delay
    or (@reports.size == member_count and every (_, report) in @reports { report.is_complete })

  wanted = @wanted(range)
  if wanted >= delay { return wanted }
  if @wait == 0 and @knows_every_link(member_count) { delay - 1 } else { delay }
}

fn Tuner.wanted(self, range: DelayRange) -> Delay {
  range.nearest(@reports.map(((_, report)) => report.ticks).max() else 0)
}

fn Tuner.knows_every_link(self, member_count: Size) -> Bool {
  @reports.size == member_count and @reports.all(((_, report)) => report.is_complete)
}

// Takes in a tick's reports. The rest is what the tick after it has.
pub fn Tuner.after(
  self,
  news: [(Member, Report)],
  members: [Member],
  delay: Delay,
  range: DelayRange,
) -> Tuner {
  var next = Tuner { ..self, reports: @reports_with(news, members) }

  // A report is already a delay old when its tick comes out.
  full_wait = ticks_before_falling - delay
  if next.wanted(range) >= delay {
    next.wait = full_wait
  } else if @wait == 0 {
    next.wait = ticks_between_falls - 1
  } else if next.knows_every_link(members.size) {
    // The wait doesn't start again after a silence, or hiccups could put off the fall for good.
    next.wait = min(@wait, full_wait) - 1
  }

  next
}

fn Tuner.reports_with(self, news: [(Member, Report)], members: [Member]) -> List<(Member, Report)> {
  var latest = Map.of_pairs(@reports)
  for (member, report) in news { latest[member] = report }
  current = Set.of(members)
  members.filter_map(member => {
    report = try latest.get(member)
    if current.has(report.peer) { (member, report) } else { none }
  })
}
