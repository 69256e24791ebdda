import ./datagrams { RunId }

// The run starts at 0:00. Each datagram is sent 20 s after the last, and lags by 10 s.
fn numbered(sequence: u32) -> Datagram {
  sent = (Int(sequence) + 1) * 20_000
  run = RunId { switch: 1, started: 0 }
  Datagram { run, sequence, sent, reported_until: sent - 10_000, kind: :heartbeat, body: [] }
}

fn receipts_for(sequences: [u32]) -> Receipts {
  var receipts = Receipts.new()
  for sequence in sequences { receipts.add(numbered(sequence)) }
  receipts
}

test "datagrams in any order join into one stretch" {
  expect receipts_for([3, 0, 2, 4, 2, 1]).stretches
    == [Stretch { first: 0, last: 4, from: 0, until: 90_000, latest_sent: 100_000 }]
}

test "the first minute needs the run's first datagram" {
  expect receipts_for([0, 1, 2, 3]).covers(0) and not receipts_for([1, 2, 3]).covers(0)
}

// Datagram 2 is sent at 1:00 exactly, and 6 is the first to report up to 2:00.
test "a minute needs a datagram from before it, one that reports past it, and all between" {
  needed: List<u32> = [1, 2, 3, 4, 5, 6]
  expect receipts_for(needed).covers(1)

  lost = each(1..7)
  expect not receipts_for([0, 7] + needed.filter(sequence => sequence != lost)).covers(1)
}

test "the highest sequence number can be remembered" {
  receipts = receipts_for([u32.max_value(), 0, u32.max_value() - 1])
  expect receipts.has(u32.max_value()) and receipts.stretches.size == 2
}

test "old losses are forgotten" {
  var receipts = receipts_for([0, 2, 4, 6, 8, 10])
  receipts.forget_before(2)
  expect receipts.stretches.map(stretch => stretch.first) == [4, 6, 8, 10]
}

type Early = u32 where it < 16

test "forgetting changes nothing about later minutes" (before: List<Early>, after: List<Early>) {
  var forgetful = receipts_for(before)
  forgetful.forget_before(2)
  for sequence in after { forgetful.add(numbered(sequence)) }

  whole = receipts_for(before + after)
  for minute in 2..6 { expect forgetful.covers(minute) == whole.covers(minute) }
  for sequence in u32(5)..16 { expect forgetful.has(sequence) == whole.has(sequence) }
}
