import ./packet { ann, empty_packet }

test "a packet only goes over its size to carry a single command" (runs: List<Run>, max_size: u8) {
  var packets: List<Packet> = [empty_packet()]
  for run in runs {
    // No session starts after tick 2^55.
    pack(edit packets, run.seat, Position { tick: run.start / 2 }, run.frames, max_size, 3)
  }

  for packet in packets {
    count = packet.runs.sum(run => run.frames.sum(frame => max(frame.size, 1)))
    expect packet.encode(7).size <= max_size or count <= 1
  }

  expect packets.any(packet => not packet.runs.is_empty()) or runs.all(run => run.frames.is_empty())
}

test "a long run is cut off after its oldest frames, and fills the packet" {
  frames: List<Frame> = List.filled_by(250, i => [:input([u8(i), 0, 0, 0])])
  var packet = empty_packet()
  _ = add_run(edit packet, ann, Position { tick: 4 }, frames, 1200)
  [run] = packet.runs else panic("there's one run")
  expect run.start == 4 and run.frames == frames[..run.frames.size]
  expect 1170 < packet.encode(7).size <= 1200
}

test "a frame that's too large for a packet goes on in the next, up to the limit" {
  frame: Frame = List.filled(10, :input(List.filled(300, 0)))
  max_count = each(1, 3, 9)
  var packets: List<Packet> = [empty_packet()]
  pack(edit packets, ann, Position { tick: 4 }, [frame], 1200, max_count)
  expect packets.map(packet => packet.runs[0].skipped) == [0, 3, 6, 9].first_items(max_count)
  expect packets.all(packet => packet.encode(7).size <= 1200)
}
