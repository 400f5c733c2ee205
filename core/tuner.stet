// What the members have reported of their links.
//
// Reports travel in frames, and a Tuner is part of the Roster. So everyone's is the same.
import bytes { Bytes }
import ./log { Member, Report }

// The delay that a link needs.
pub data DelayNeed {
  ticks: Int,                 // It may be beyond the range, and beyond 255.
  between: (Member, Member),  // The lower number is first.
}

// It has each member's latest report, unless that names someone who has gone.
pub data Tuner is Bytes { reports: List<(Member, Report)> = [] }

pub fn need_of(member: Member, report: Report) -> DelayNeed? {
  if report.peer == member { return none }
  DelayNeed { ticks: report.ticks, between: (min(member, report.peer), max(member, report.peer)) }
}

// On a tie it's the lowest pair.
pub fn Tuner.slowest_link(self) -> DelayNeed? {
  needs = @reports.filter_map(((member, report)) => need_of(member, report))
  needs.max_by(need => (need.ticks, ~need.between.0, ~need.between.1))
}

// Takes in a tick's reports. `members` are those of the tick after it, in ascending order.
pub fn Tuner.after(self, news: [(Member, Report)], members: [Member]) -> Tuner {
  var latest = Map.of_pairs(@reports)
  for (member, report) in news { latest[member] = report }
  current = Set.of(members)
  reports = members.filter_map(member => {
    report = try latest.get(member)
    if current.has(report.peer) { (member, report) } else { none }
  })

  Tuner { reports }
}
