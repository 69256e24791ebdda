import ./datagrams
import ./senders { Record, Sender }

// Returns the sending rack's number for each record that could be counted.
fn Reporter.deliver(edit self, all: [List<u8>]) -> List<u8> {
  var problems = Problems.new(), sources = List<u8>()
  for bytes in all {
    datagram = datagrams.parse(bytes) else panic("the header is valid")
    for report in @receive(datagram, edit problems) {
      for flow in report.flows { sources.push(flow.source.bytes()[2]) }
    }
  }

  sources
}

fn Sender.from_rack(edit self, from: u8, sent: Int) -> List<u8> {
  @records(sent, [Record { from, to: 99, bytes: 1, start: sent, end: sent }])
}

test "after a restart, records wait for the new layout, and stragglers use the old one" {
  var before = Sender { id: 7, started: 0 }
  var after = Sender { id: 7, started: 5000, order: :destination_first }
  var reporter = Reporter.new()
  expect reporter.deliver([before.layout(0), before.from_rack(1, 1000)]) == [1]

  new_layout = after.layout(5000)
  expect reporter.deliver([after.from_rack(2, 6000)]) == []
  expect reporter.deliver([before.layout(2000)]) == []
  expect reporter.deliver([new_layout]) == [2]
  expect reporter.deliver([before.from_rack(3, 3000), after.from_rack(4, 7000)]) == [3, 4]
}

// Judges the minute from 1:00 to 2:00.
fn coverage_after(all: [List<u8>]) -> Coverage {
  var reporter = Reporter.new(), problems = Problems.new()
  _ = reporter.deliver(all)
  reporter.forget_before(1, edit problems)
  reporter.coverage(1)
}

test "each reason for a short count is told apart" {
  var switch = Sender { id: 7, started: 0 }
  opening = switch.heartbeat(50_000)
  layout = switch.layout(70_000)
  records = switch.from_rack(1, 80_000)
  lagging = switch.heartbeat(125_000, lag: 10_000)
  closing = switch.heartbeat(130_000)

  expect coverage_after([opening, layout, records, lagging, closing]) == :complete
  expect coverage_after([closing, lagging, records, layout, opening]) == :complete
  expect coverage_after([]) == :silent and coverage_after([opening, layout, records]) == :silent
  expect coverage_after([opening, layout, records, lagging]) == :behind
  expect coverage_after([opening, records, lagging, closing]) == :undecoded
  expect coverage_after([opening, layout, lagging, closing]) == :lost
}

test "a restart spoils a minute unless it comes before it, or after it was reported" {
  var first = Sender { id: 7, started: 0 }
  (early, late) = (first.heartbeat(10_000), first.heartbeat(120_000))
  started = each(30_000, 90_000, 125_000)
  var second = Sender { id: 7, started }
  next = second.heartbeat(130_000)

  expect coverage_after([early, next]) == if started < 60_000 { :complete } else { :restarted }

  // If the runs overlap, the switch's clock was set back.
  expect coverage_after([early, late, next])
    == if started > 120_000 { :complete } else { :restarted }
}

test "old runs are forgotten, but the last keeps its layouts through any silence" {
  var first = Sender { id: 7, started: 0 }, second = Sender { id: 7, started: 5000 }
  var reporter = Reporter.new(), problems = Problems.new()
  _ = reporter.deliver([second.layout(5000), first.layout(0)])
  reporter.forget_before(1000, edit problems)
  expect reporter.runs.size == 1 and reporter.deliver([second.from_rack(2, 70_000_000)]) == [2]
}
