import ./datagrams { RunId }

fn Timeline.accepts(edit self, sequence: u32, second: Int) -> Bool {
  (run, sent) = (RunId { switch: 1, started: 0 }, second * 1000)
  @add(Datagram { run, sequence, sent, reported_until: sent, kind: :heartbeat, body: [] })
}

fn sample() -> Timeline {
  var timeline = Timeline.new()
  for (sequence, second) in [(4, 40), (2, 20), (6, 60)] {
    expect timeline.accepts(u32(sequence), second)
  }

  timeline
}

test "a repeat, a straggler and a tie are all in step" {
  var timeline = sample()
  expect timeline.accepts(4, 40) and timeline.accepts(3, each(20, 30, 40))
  expect timeline.accepts(0, 20) and timeline.accepts(u32.max_value(), 60)
}

test "a number that's used again, or a time that goes back, is out of step" {
  var timeline = sample()
  expect not timeline.accepts(4, each(39, 41)) and not timeline.accepts(3, each(19, 41))
  expect not timeline.accepts(0, 21) and not timeline.accepts(7, 59)
  expect timeline.stamps == sample().stamps
}

test "just one old datagram is kept, which still gives away a restart" {
  var timeline = sample()
  timeline.forget_before(1)
  expect timeline.stamps.map(stamp => stamp.sequence) == [4, 6]

  timeline.forget_before(1000)
  expect timeline.stamps.size == 1 and not timeline.accepts(0, 60_000)
}
