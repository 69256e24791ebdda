import ./datagrams
import ./senders { Record, Sender }

// Returns the sending rack's number for each record that could be counted.
fn Reporter.deliver(edit self, all: [List<u8>]) -> List<u8> {
  var problems = Problems.new(), sources = List<u8>()
  for bytes in all {
    datagram = datagrams.parse(bytes) else panic("the header is valid")
    for report in @receive(datagram, edit problems) {
      for flow in report.flows { sources.push(flow.source.bytes()[2]) }
    }
  }

  sources
}

fn Sender.from_rack(edit self, from: u8, sent: Int) -> List<u8> {
  @records(sent, [Record { from, to: 99, bytes: 1, start: sent, end: sent }])
}

test "after a restart, records wait for the new layout, and stragglers use the old one" {
  var before = Sender { id: 7, started: 0 }
  var after = Sender { id: 7, started: 5000, order: :destination_first }
  var reporter = Reporter.new()
  expect reporter.deliver([before.layout(0), before.from_rack(1, 1000)]) == [1]

  new_layout = after.layout(5000)
  expect reporter.deliver([after.from_rack(2, 6000)]) == []
  expect reporter.deliver([before.layout(2000)]) == []
  expect reporter.deliver([new_layout]) == [2]
  expect reporter.deliver([before.from_rack(3, 3000), after.from_rack(4, 7000)]) == [3, 4]
}

// Judges the minute from 1:00 to 2:00.
fn coverage_after(all: [List<u8>]) -> Coverage {
  var reporter = Reporter.new(), problems = Problems.new()
  _ = reporter.deliver(all)
  reporter.forget_before(1, edit problems)
  reporter.coverage(1)
}

test "each reason for a short count is told apart" {
  var switch = Sender { id: 7, started: 0 }
  opening = switch.heartbeat(50_000)
  layout = switch.layout(70_000)
  records = switch.from_rack(1, 80_000)
  lagging = switch.heartbeat(125_000, lag: 10_000)
  closing = switch.heartbeat(130_000)

  expect coverage_after([opening, layout, records, lagging, closing]) == :complete
  expect coverage_after([closing, lagging, records, layout, opening]) == :complete
  expect coverage_after([]) == :silent and coverage_after([opening, layout, records]) == :silent
  expect coverage_after([opening, layout, records, lagging]) == :behind
  expect coverage_after([opening, records, lagging, closing]) == :undecoded
  expect coverage_after([opening, layout, lagging, closing]) == :lost
}

test "a restart spoils a minute unless it comes before it, or after it was reported" {
  var first = Sender { id: 7, started: 0 }
  (early, late) = (first.heartbeat(10_000), first.heartbeat(120_000))
  started = each(30_000, 90_000, 125_000)
  var second = Sender { id: 7, started }
  next = second.heartbeat(130_000)

  expect coverage_after([early, next]) == if started < 60_000 { :complete } else { :restarted }

  // If the runs overlap, the switch's clock was set back.
  expect coverage_after([early, late, next])
    == if started > 120_000 { :complete } else { :restarted }
}

test "old runs are forgotten, but the last keeps its layouts through any silence" {
  var first = Sender { id: 7, started: 0 }, second = Sender { id: 7, started: 5000 }
  var reporter = Reporter.new(), problems = Problems.new()
  _ = reporter.deliver([second.layout(5000), first.layout(0)])
  reporter.forget_before(1000, edit problems)
  expect reporter.runs.size == 1 and reporter.deliver([second.from_rack(2, 70_000_000)]) == [2]
}

table Pause    | ms: Int {
  instant      | 0
  tick         | 1
  brief        | 20_000
  under_minute | 59_999
  minute       | 60_000
  longest      | 300_000
  just_over    | 300_001
  long         | 420_000
}

type Delay = Int where 0 <= it <= 12

// A heartbeat arrives as this minute is about to close: the one in which it was sent, less 9, plus
// its delay. So most are in time for all the minutes that need them, and some aren't.
data Beat { pause: Pause, delay: Delay, rank: u8 }

test "a minute that would be whole is skipped just if a jump overlaps it" (beats: [Beat; 8]) {
  var switch = Sender { id: 7, started: 0 }, times = List<Int>(), sent = List<List<u8>>()
  for beat in beats {
    now = (times.last() else 0) + beat.pause.ms
    times.push(now)
    sent.push(switch.heartbeat(now))
  }

  arrivals = List.filled_by(8, at => max(times[at] / 60_000 - 9 + beats[at].delay, 0))
  order = List.filled_by(8, at => at).sorted_by(at => beats[at].rank)
  var reporter = Reporter.new(), problems = Problems.new()
  for minute in 0..=times[7] / 60_000 {
    _ = reporter.deliver(order.filter(at => arrivals[at] == minute).map(at => sent[at]))
    reporter.forget_before(minute, edit problems)

    (start, end) = (minute * 60_000, minute * 60_000 + 60_000)
    first = times.find_last_where(time => time < start) else 0
    has_all = times.find_where(time => time >= end) is some(last)
      and arrivals[first..=last].all(arrival => arrival <= minute)
    has_jump = order.any(at => {
      before = if at == 0 { 0 } else { times[at - 1] }
      times[at] - before > 300_000 and before < end and start < times[at]
    })

    verdict = reporter.coverage(minute).name
    expect (verdict == "complete") == (has_all and not has_jump)
    expect (verdict == "skipped") == (has_all and has_jump)
  }
}

test "a jump leaves a gap even if its run was forgotten before it" {
  var earlier = Sender { id: 7, started: 600_000 }, rebooted = Sender { id: 7, started: 0 }
  var reporter = Reporter.new(), problems = Problems.new()
  _ = reporter.deliver([earlier.heartbeat(600_000), rebooted.heartbeat(1000)])
  reporter.forget_before(11, edit problems)

  _ = reporter.deliver([rebooted.heartbeat(690_000), rebooted.heartbeat(780_000)])
  expect reporter.coverage(11) == :lost and reporter.coverage(12) == :complete
}

type Fate = decoded | lost | damaged | without_layout
type Steps = Int where 0 <= it <= 4
type Lateness = Int where 0 <= it <= 2

// Its pause and its lag are in steps of 20 s, so they often meet a minute's edge. It arrives just
// before the minute `lateness` is closed.
data Sending { fate: Fate, pause: Steps, lag: Steps, lateness: Lateness, rank: u8 }

test "a gap is undecoded just if the minute needs an undecoded datagram, and else one was lost" (
  sendings: [Sending; 8],
) {
  var switch = Sender { id: 7, started: 0 }, reporter = Reporter.new(), problems = Problems.new()
  _ = reporter.deliver([switch.layout(0)])

  var times = List<Int>(), reported = List<Int>(), sent = List<List<u8>>()
  for sending in sendings {
    now = (times.last() else 0) + sending.pause * 20_000
    lag = min(sending.lag * 20_000, now)
    times.push(now)
    reported.push(now - lag)
    switch.layout_id = if sending.fate is :without_layout { 2 } else { 1 }
    sent.push(switch.records(now, [], lag) + if sending.fate is :damaged { [0] } else { [] })
  }

  order = List
    .filled_by(8, at => at)
    .filter(at => sendings[at].fate is not :lost)
    .sorted_by(at => sendings[at].rank)
  for minute in 0..=times[7] / 60_000 {
    _ = reporter.deliver(order.filter(at => sendings[at].lateness == minute).map(at => sent[at]))
    reporter.forget_before(minute, edit problems)
    verdict = reporter.coverage(minute)

    (start, end) = (minute * 60_000, minute * 60_000 + 60_000)
    arrived = order.filter(at => sendings[at].lateness <= minute)
    if not arrived.any(at => reported[at] >= end) { continue }
    needs_undecoded = arrived.any(at => {
      sendings[at].fate is not :decoded
        and times[at] >= start
        and not arrived.any(lower => lower < at and reported[lower] >= end)
    })

    expect (verdict is :undecoded) == needs_undecoded
    if verdict is :lost { expect arrived.size < 8 }
  }
}
