import ./maps { line_of_three, line_of_two }
import ./senders { Record, Sender }

// By default the collector starts at 1:00, and waits for a minute.
pub fn with_collector<R: Owned>(
  map_text: Str = line_of_three,
  wait: Wait = 1m,
  now: Millis = 60_000,
  scene: fn(edit Collector) -> R,
) -> R {
  map = wiring.parse(map_text)
  witnesses = Witnesses.new(map)
  var collector = Collector.new(map, witnesses, wait, now)
  scene(edit collector)
}

pub fn table_of(collector: Collector, closed: ClosedMinute) -> Text {
  closed.to_csv(collector.map, collector.witnesses)
}

fn Collector.a_to_b(edit self, now: Millis) -> Text? {
  closed = try @close_if_due(now)
  table_of(self, closed).lines()[2]
}

// Closes all that's due, and returns those minutes.
fn Collector.minutes_due(edit self, now: Millis) -> List<Minute> {
  var due = List<Minute>()
  while @close_if_due(now) is some(closed) { due.push(closed.minute) }
  due
}

// Stops as the worker does, and returns the minutes that were closed.
fn Collector.stop(edit self, now: Millis) -> List<Minute> {
  var all_closed = @minutes_due(now)
  while @close_for_stop(now) is some(closed) { all_closed.push(closed.minute) }
  all_closed
}

fn Collector.hear_from(edit self, id: u32, sent: Millis, records: [Record]) {
  var switch = Sender { id, started: 0 }
  @receive(switch.layout(0), sent)
  @receive(switch.records(sent, records), sent)
}

const conversation = Record { from: 1, to: 2, bytes: 900, start: 0, end: 90_000 }

test "a minute closes once, when its wait is over" {
  with_collector(collector => {
    for id in u32(1)..=3 { collector.hear_from(id, 90_000, [conversation]) }

    expect collector.a_to_b(119_999) is none
    expect collector.a_to_b(120_000) == "a,b,600,complete,top-a,"
    expect collector.a_to_b(120_000) is none
    expect collector.a_to_b(180_000)
      == "a,b,300,partial,top-a,top-a:silent spine:silent top-b:silent"
    expect collector.take_log_lines() == []
  })
}

test "what isn't counted is logged once" {
  with_collector(collector => {
    _ = collector.close_if_due(120_000)
    collector.hear_from(1, 120_000, [conversation, Record { ..conversation, to: 9 }])
    collector.hear_from(77, 120_000, [conversation])
    collector.receive("hello", 120_000)

    var hasty = Sender { id: 2, started: 0 }
    collector.receive(hasty.heartbeat(130_000), 120_000)
    collector.receive(hasty.heartbeat(130_001), 120_000)
    expect collector.take_log_lines() == [
      "2 datagrams from a switch that isn't in the wiring map, most recently from switch 77",
      "1 datagram not in this format",
      "1 datagram dated in the future, most recently from switch 2",
      "600 bytes reported after their minutes were closed",
      "1 record with an address that's in no rack",
    ]
    expect collector.take_log_lines() == []
  })
}

test "a switch that isn't a path's witness adds nothing to it" {
  with_collector(collector => {
    collector.hear_from(2, 90_000, [Record { ..conversation, to: 1 }])
    expect collector.tallies.is_empty()
  })
}

test "when the clock leaps by years, only the minutes that have traffic are closed" {
  with_collector(collector => {
    collector.hear_from(1, 90_000, [conversation])
    expect collector.minutes_due(1 << 40) == [0, 1]
    expect collector.tallies.first_open == minute_of(1 << 40) - 1
  })
}

test "when the clock leaps by no more than ten minutes, every minute is closed" {
  with_collector(collector => { expect collector.minutes_due(11 * 60_000).size == 10 })
}

type Steps = Int where 0 <= it <= 8
type LeapMinutes = Int where 0 <= it <= 30
type WaitMinutes = Int where 1 <= it <= 20

// A record, whose times each test turns into milliseconds in its own way.
data Piece { ended: Steps, length: Steps, has_bytes: Bool }

fn Piece.record(self, start: Int, end: Int) -> Record {
  Record { from: 1, to: 2, bytes: if @has_bytes { 900 } else { 0 }, start, end }
}

// Returns the last minute with traffic, or else 0. A record that ends just as a minute begins has
// no bytes in it.
fn last_busy(records: [Record]) -> Int {
  records
      .filter(record => record.bytes > 0)
      .map(record => max(record.start, record.end - 1) / 60_000)
      .max()
    else 0
}

test "after any leap, the minutes up to the last with traffic get tables, and at most ten more" (
  pieces: [Piece; 2],
  wait: WaitMinutes,
  leap: LeapMinutes,
) {
  (now, first) = (start_of(100), 100 - wait)
  records = pieces.map(piece => {
    end = now - piece.ended * 30_000
    piece.record(end - piece.length * 30_000, end)
  })

  busy = max(last_busy(records) + 1 - first, 0)
  count = if leap - busy > 10 { busy } else { leap }
  with_collector(wait: 1m * wait, now: now, collector => {
    collector.hear_from(1, now, records)
    expect collector.minutes_due(now + leap * 60_000) == List.filled_by(count, at => first + at)
    expect collector.tallies.first_open == first + leap
    expect collector.summary.passed_over_minutes == leap - count
  })
}

test "when the clock is set back, the minutes that have traffic are closed first" {
  with_collector(collector => {
    _ = collector.minutes_due(600_000)
    var switch = Sender { id: 1, started: 540_000 }
    record = Record { ..conversation, start: 540_000, end: 600_000 }
    collector.receive(switch.layout(540_000), 600_000)
    collector.receive(switch.records(600_000, [record]), 600_000)

    // The minute from 9:00 is open, so it's still the next one at 8:00.
    expect collector.close_if_due(480_000) is none and collector.take_log_lines() == []
    expect collector.a_to_b(479_999) == "a,b,900,complete,top-a,"
    _ = collector.minutes_due(479_999)
    expect collector.tallies.first_open == 6
    expect collector.take_log_lines() == ["the clock was set back, so collecting began again"]
    expect collector.take_log_lines() == []
  })
}

table ClockError | ms: Int {
  right          | 0
  just_ahead     | 2000
  just_behind    | -2000
  minutes_ahead  | 250_000
  minutes_behind | -250_000
  years_ahead    | 100_000_000_000
  years_behind   | -100_000_000_000
}

// The switch's clock is right. It reports 10 bytes every 20 s, and sends each report again with the
// next. The worker's clock is wrong for the first two minutes.
test "whatever the clock does, no figure is wrong, and later minutes are whole again" (
  errors: [ClockError; 6],
) {
  first = 10_000_000
  var switch = Sender { id: 1, started: start_of(first) }, previous = List<u8>()
  var rows = Map<Minute, Text>()
  with_collector(now: start_of(first) + errors[0].ms, collector => {
    for turn in 0..30 {
      sent = start_of(first) + (turn + 1) * 20_000
      now = sent + (errors.get(turn)?.ms else 0)
      while collector.close_if_due(now) is some(closed) {
        _ = rows.get_or_insert(closed.minute, table_of(collector, closed).lines()[2])
      }

      record = Record { from: 1, to: 2, bytes: 10, start: sent - 20_000, end: sent }
      report = switch.records(sent, [record])
      for bytes in [report, previous, switch.layout(sent)] { collector.receive(bytes, now) }
      previous = report
    }
  })

  for minute, row in rows {
    cells = row.split(',').list()
    truth = if minute >= first { 30 } else { 0 }
    expect (cells[2].to_int() else 0) <= truth
    if cells[3] == "complete" { expect cells[2].to_int() == truth }
  }

  // The minutes before these may have been published early, while the clock was ahead.
  for minute in first + 5..first + 9 { expect rows.get(minute) == "a,b,30,complete,top-a," }
}

test "stopping just after a leap of years doesn't close the minutes in between" {
  with_collector(collector => {
    expect collector.stop(1 << 40) == [minute_of(1 << 40) - 1, minute_of(1 << 40)]
  })
}

test "stopping closes each minute that has begun" {
  with_collector(collector => {
    expect collector.stop(each(60_000, 61_000, 119_999)) == [0, 1]
  })
}

type SetBackSeconds = Int where 0 <= it < 420

// The minutes from 95 are open, and the clock isn't set back so far that collecting begins again.
test "stopping closes the minutes that have begun or lead up to traffic, each just once" (
  pieces: [Piece; 2],
  set_back: SetBackSeconds,
) {
  now = start_of(100) + 59_999
  records = pieces.map(piece => {
    end = start_of(101) + 5000 - piece.ended * 32_500
    piece.record(end - piece.length * 5000, end)
  })

  stopped = now - set_back * 1000
  last = max(last_busy(records), stopped / 60_000)
  with_collector(wait: 5m, now: now, collector => {
    var switch = Sender { id: 1, started: 0 }
    collector.receive(switch.layout(0), now)
    collector.receive(switch.records(start_of(101) + 5000, records), now)
    expect collector.stop(stopped) == List.filled_by(last + 1 - 95, index => 95 + index)
    expect collector.take_log_lines() == []
  })
}

// Returns the rows from a to b of `count` minutes from `start`. Those are open until all has
// arrived, ten minutes after it.
fn rows_after(
  arrivals: [List<u8>],
  map_text: Str = line_of_three,
  start: Millis = 0,
  count: Size = 4,
) -> List<Text> {
  now = start + 600_000
  with_collector(map_text, 10m, now, collector => {
    for bytes in arrivals { collector.receive(bytes, now) }
    var rows = List<Text>()
    while collector.a_to_b(now + count * 60_000) is some(row) { rows.push(row) }
    rows
  })
}

// Reports 10 bytes from a to b, just as the minute ends.
fn Sender.report(edit self, minute: Minute) -> List<u8> {
  end = minutes.end_of(minute)
  @records(end, [Record { from: 1, to: 2, bytes: 10, start: end - 1000, end }])
}

test "a datagram that's never decoded stops spoiling minutes once its own is closed" {
  var switch = Sender { id: 1, started: 0 }
  rows = rows_after([switch.layout(0), switch.records(30_000, []) + [0], switch.report(1)])
  expect rows[0] == "a,b,,missing,,top-a:undecoded spine:silent top-b:silent"
  expect rows[1] == "a,b,10,complete,top-a,"
}

const top_a_is_inconsistent = "a,b,,missing,,top-a:inconsistent spine:silent top-b:silent"

test "records that were decoded before their layout was disputed give no figure" {
  var switch = Sender { id: 1, started: 0 }
  layouts = [switch.layout(0, sampling_rate: 1), switch.layout(30_000, sampling_rate: 100)]
  reports = [switch.report(0), switch.report(1), switch.report(2)]

  // Either meaning may be the one that arrives last.
  last = each(0, 1)
  rows = rows_after([layouts[1 - last]] + reports + [layouts[last]])
  expect rows[each(0..3)] == top_a_is_inconsistent
}

test "after a dispute, a layout with a new id makes later minutes whole again" {
  var switch = Sender { id: 1, started: 0 }
  var arrivals: List<List<u8>> = [switch.layout(0), switch.report(0), switch.layout(119_999, 100)]
  switch.layout_id = 2
  arrivals.append([switch.layout(119_999, 100), switch.report(2), switch.report(3)])
  expect rows_after(arrivals) == [
    top_a_is_inconsistent,
    top_a_is_inconsistent,
    "a,b,1000,complete,top-a,",
    "a,b,1000,complete,top-a,",
  ]
}

test "a dispute leaves alone the minutes that an earlier run reported" {
  var first = Sender { id: 1, started: 0 }, second = Sender { id: 1, started: 60_000 }
  rows = rows_after([
    first.layout(0),
    first.report(0),
    second.layout(60_000),
    second.layout(60_000, 100),
  ])
  expect rows[0] == "a,b,10,complete,top-a," and rows[1] == top_a_is_inconsistent
}

// The switch restarts at 1:10 with another sampling rate, but keeps its `started`.
fn hidden_restart() -> List<List<u8>> {
  var before = Sender { id: 1, started: 0 }, after = Sender { id: 1, started: 0 }
  [before.layout(0), before.report(0), after.layout(70_000, 100), after.report(1), after.report(2)]
}

test "a switch that restarts without saying so gives no figure, in any order of arrival" {
  var left = hidden_restart(), arrivals = List<List<u8>>()
  while not left.is_empty() { arrivals.push(left.remove(each(0..left.size))) }
  expect rows_after(arrivals)[..3].all(row => row == top_a_is_inconsistent)
}

test "a hidden restart is noticed even if its layout is lost, and its next report is overtaken" {
  sent = hidden_restart()
  expect rows_after([sent[0], sent[1], sent[4], sent[3]])[each(0..3)] == top_a_is_inconsistent
}

test "after a hidden restart, a proper one makes later minutes whole again" {
  var next = Sender { id: 1, started: 120_000 }
  rows = rows_after(hidden_restart()[..3] + [next.layout(120_000, 7), next.report(2)])
  expect rows[1] == top_a_is_inconsistent and rows[2] == "a,b,70,complete,top-a,"
}

const ten_o_clock = 1_803_895_200_000

// Reports 100 bytes a second from a to b, between these seconds after 10:00.
fn Sender.report_between(edit self, from: Int, to: Int) -> List<u8> {
  (start, end) = (ten_o_clock + from * 1000, ten_o_clock + to * 1000)
  @records(end, [Record { from: 1, to: 2, bytes: u64((to - from) * 100), start, end }])
}

test "a switch that boots in 1970 doesn't have the minutes that its clock skips" {
  var ta = Sender { id: 1, started: 0 }, tb = Sender { id: 2, started: ten_o_clock }
  from_ta: List<List<u8>> = [
    ta.layout(1000),
    ta.heartbeat(11_000),
    ta.heartbeat(ten_o_clock + 90_000),
    ta.report_between(90, 120),
    ta.report_between(120, 180),
  ]

  var from_tb: List<List<u8>> = [tb.layout(ten_o_clock)]
  for minute in 0..3 {
    from_tb.push(tb.report_between(minute * 60, minute * 60 + 60))
  }

  expect rows_after(from_ta + from_tb, line_of_two, ten_o_clock, count: 3) == [
    "a,b,6000,substituted,tb,ta:skipped",
    "a,b,6000,substituted,tb,ta:skipped",
    "a,b,6000,complete,ta,",
  ]
  expect rows_after(from_ta, line_of_two, ten_o_clock, count: 3) == [
    "a,b,,missing,,ta:skipped tb:silent",
    "a,b,3000,partial,ta,ta:skipped tb:silent",
    "a,b,6000,complete,ta,",
  ]
}

const ta_is_idle = "a,b,0,complete,ta,"
const ta_skipped = "a,b,,missing,,ta:skipped tb:silent"

test "five minutes between heartbeats is no jump and a millisecond more is, in any order" {
  var ta = Sender { id: 1, started: ten_o_clock }, arrivals = List<List<u8>>()
  pause = each(300_000, 300_001)
  for sent in [0, pause, 420_000] {
    arrivals.insert(each(0..=arrivals.size), ta.heartbeat(ten_o_clock + sent))
  }

  rows = rows_after(arrivals, line_of_two, ten_o_clock, count: 7)
  for minute in 0..6 {
    expect rows[minute] == if pause == 300_000 { ta_is_idle } else { ta_skipped }
  }

  expect rows[6] == ta_is_idle
}
