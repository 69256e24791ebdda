import ./senders { Record, Sender, two_racks }

// The collector starts at 1:00, and waits for a minute.
fn with_collector(scene: fn(edit Collector)) {
  map = wiring.parse(two_racks)
  all = witnesses.find(map)
  var collector = Collector.new(map, all, 1m, 60_000)
  scene(edit collector)
}

fn Collector.a_to_b(edit self, now: Millis) -> Text? {
  (try @close_if_due(now)).to_csv(@map, @witnesses).lines()[2]
}

fn Collector.hear_from(edit self, id: u32, sent: Millis, records: [Record]) {
  var switch = Sender { id, started: 0 }
  @receive(switch.layout(0), sent)
  @receive(switch.records(sent, records), sent)
}

const conversation = Record { from: 1, to: 2, bytes: 900, start: 0, end: 90_000 }

test "a minute closes once, when its wait is over" {
  with_collector(collector => {
    for id in u32(1)..=3 { collector.hear_from(id, 90_000, [conversation]) }

    expect collector.a_to_b(119_999) is none
    expect collector.a_to_b(120_000) == "a,b,600,complete,top-a,"
    expect collector.a_to_b(120_000) is none
    expect collector.a_to_b(180_000)
      == "a,b,300,partial,top-a,top-a:silent spine:silent top-b:silent"
    expect collector.take_log_lines() == []
  })
}

test "what's left out is logged once" {
  with_collector(collector => {
    _ = collector.close_if_due(120_000)
    collector.hear_from(1, 120_000, [conversation, Record { ..conversation, to: 9 }])
    collector.hear_from(77, 120_000, [conversation])
    collector.receive("hello", 120_000)

    var hasty = Sender { id: 2, started: 0 }
    collector.receive(hasty.heartbeat(130_000), 120_000)
    collector.receive(hasty.heartbeat(130_001), 120_000)
    expect collector.take_log_lines() == [
      "2 datagrams from a switch that isn't in the wiring map, most recently from switch 77",
      "1 datagram not in this format",
      "1 datagram dated in the future, most recently from switch 2",
      "600 bytes reported after their minutes were closed",
      "1 record with an address that's in no rack",
    ]
    expect collector.take_log_lines() == []
  })
}

test "a switch that isn't a path's witness adds nothing to it" {
  with_collector(collector => {
    collector.hear_from(2, 90_000, [Record { ..conversation, to: 1 }])
    expect collector.tallies.is_empty()
  })
}

test "when the clock leaps by years, only the minutes that have traffic are closed" {
  with_collector(collector => {
    collector.hear_from(1, 90_000, [conversation])
    var closed = List<Minute>()
    while collector.close_if_due(1 << 40) is some(each) { closed.push(each.minute) }
    expect closed == [0, 1] and collector.tallies.first_open == minute_of(1 << 40) - 1
  })
}

test "shutting down closes each minute that has begun" {
  with_collector(collector => {
    var closed = List<Minute>()
    while collector.close_if_begun(61_000) is some(each) { closed.push(each.minute) }
    expect closed == [0, 1]
  })
}
