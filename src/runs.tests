import ./senders { Record, Sender }

type Bench { sender: Sender, run: Run, problems: Problems }

fn Bench.new() -> Bench {
  run = Run.new(RunId { switch: 7, started: 0 })
  Bench { sender: Sender { id: 7, started: 0 }, run, problems: Problems.new() }
}

fn Bench.records(edit self, bytes: u64, sent: Int = 1000) -> List<u8> {
  @sender.records(sent, [Record { from: 1, to: 2, bytes, start: 0, end: sent }])
}

// Returns the byte counts that can be counted once this has arrived.
fn Bench.deliver(edit self, bytes: [u8]) -> List<Int> {
  datagram = datagrams.parse(bytes) else panic("the header is valid")
  reports = @run.receive(datagram, edit @problems)
  reports.flat_map(report => report.flows.map(flow => Int(flow.volume.bytes)))
}

fn Run.has_undecoded(self) -> Bool { not @parked.is_empty() }

test "records wait for their layout" {
  var bench = Bench.new()
  layout = bench.sender.layout(0, sampling_rate: 10)
  expect bench.deliver(bench.records(1)) == [] and bench.deliver(bench.records(2)) == []
  expect bench.run.has_undecoded()

  expect bench.deliver(layout) == [10, 20] and not bench.run.has_undecoded()
  expect bench.deliver(bench.records(3)) == [30]
  expect bench.deliver(bench.sender.layout(2000, sampling_rate: 10)) == []
  expect bench.problems.lines() == []
}

test "records that wait for one layout don't hold up those that wait for another" {
  var bench = Bench.new()
  first = bench.sender.layout(0)
  bench.sender.layout_id = 257
  second = bench.sender.layout(0, sampling_rate: 10)
  for (id, bytes) in [(1, 1), (257, 2), (1, 3), (257, 4)] {
    bench.sender.layout_id = u16(id)
    expect bench.deliver(bench.records(u64(bytes))) == []
  }

  expect bench.deliver(second) == [20, 40] and bench.run.has_undecoded()
  expect bench.deliver(first).sorted() == [1, 3] and not bench.run.has_undecoded()
}

test "damaged datagrams don't hold up the records that are parked behind them" {
  var bench = Bench.new()
  layout = bench.sender.layout(0)
  expect bench.deliver(bench.sender.layout(0) + [0]) == []
  expect bench.deliver(bench.records(1) + [0]) == [] and bench.deliver(bench.records(2)) == []

  expect bench.deliver(layout) == [2] and bench.run.has_undecoded()
  expect bench.problems.lines()
    == ["2 datagrams with a damaged layout or record, most recently from switch 7"]
}

test "a repeat is ignored, whether or not the first copy is still parked" {
  var bench = Bench.new()
  (layout, records) = (bench.sender.layout(0), bench.records(5))
  expect bench.deliver(records) == [] and bench.deliver(records) == []
  expect bench.deliver(layout) == [5]
  expect bench.deliver(records) == [] and bench.deliver(layout) == []
  expect bench.problems.lines() == ["3 datagrams ignored as a repeat, most recently from switch 7"]
}

test "an id with two meanings is no longer used" {
  var bench = Bench.new()
  for rate in [1, 2, 1] {
    _ = bench.deliver(bench.sender.layout(0, sampling_rate: u32(rate)))
  }

  expect bench.deliver(bench.records(5)) == []
  expect bench.problems.lines()[0].starts_with("2 datagrams giving a layout's id a second meaning")
}

test "a run whose numbers begin again is doubted for as long as it goes on" {
  var bench = Bench.new()
  _ = bench.deliver(bench.sender.layout(0))
  expect bench.deliver(bench.records(5)) == [5]
  bench.run.forget_before(10, edit bench.problems)
  expect not bench.run.is_doubted(10)

  bench.sender.sequence = 0
  for minute in 10..15 {
    expect bench.deliver(bench.records(5, sent: minute * 60_000)) == []
    bench.run.forget_before(minute, edit bench.problems)
    expect bench.run.is_doubted(minute) and not bench.run.is_doubted(minute + 1)
  }

  expect bench.problems.lines()[0].starts_with("5 datagrams ignored from a run whose numbers")
}

test "a damaged datagram leaves a gap in the minutes up to its own, and in no later one" {
  var bench = Bench.new()
  _ = bench.deliver(bench.sender.layout(0))
  expect bench.deliver(bench.records(5, sent: 59_000) + [0]) == []
  _ = bench.deliver(bench.sender.heartbeat(120_000))
  bench.run.forget_before(0, edit bench.problems)
  expect not bench.run.receipts.covers(0) and bench.run.has_undecoded()

  bench.run.forget_before(1, edit bench.problems)
  expect bench.run.receipts.covers(1) and not bench.run.has_undecoded()
  expect bench.problems.lines().size == 2
}

test "an undecoded datagram leaves a gap in a minute that began just as it was sent" {
  var bench = Bench.new()
  (layout, sent) = (bench.sender.layout(0), each(59_999, 60_000, 60_001))
  _ = bench.deliver(bench.sender.heartbeat(10_000))
  _ = bench.deliver(bench.records(5, sent))
  _ = bench.deliver(bench.sender.heartbeat(120_000))
  bench.run.forget_before(1, edit bench.problems)

  is_awaited = sent >= 60_000
  expect bench.run.receipts.covers(1) != is_awaited and bench.run.has_undecoded() == is_awaited
  expect bench.deliver(layout).size == if is_awaited { 1 } else { 0 }
  expect bench.run.receipts.covers(1)
}

test "a long run with many losses takes no more memory than its last minutes do" {
  var long = Bench.new(), recent = Bench.new()
  for minute in 0..100 {
    long.sender.sequence += 1
    heartbeat = long.sender.heartbeat(minute * 60_000)
    _ = long.deliver(heartbeat)
    if minute >= 97 { _ = recent.deliver(heartbeat) }
  }

  long.run.forget_before(98, edit long.problems)
  expect long.run.timeline == recent.run.timeline
  for sequence in u32(0)..200 {
    expect long.run.receipts.has(sequence) == recent.run.receipts.has(sequence)
  }
}

test "only so many datagrams are parked, and the rest count as lost" {
  var bench = Bench.new()
  layout = bench.sender.layout(0)
  for _ in 0..=50_000 { _ = bench.deliver(bench.records(1)) }
  expect bench.deliver(layout).size == 50_000

  _ = bench.deliver(bench.sender.heartbeat(60_000))
  expect not bench.run.receipts.covers(0)
  expect bench.problems.lines()[0].starts_with("1 datagram dropped because too many")
}
