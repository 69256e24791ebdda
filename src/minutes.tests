fn volume(start_seconds: Int, end_seconds: Int, bytes: ByteCount) -> Volume {
  Volume { start: start_seconds * 1000, end: end_seconds * 1000, bytes }
}

test "bytes are divided by the time spent in each minute" {
  expect volume(90, 190, 1000).spread(0) == Spread { earlier: 0, first: 1, shares: [300, 600, 100] }
}

test "bytes that don't divide evenly are all kept" {
  expect volume(0, 180, 100).spread(0).shares == [33, 33, 34, 0]
  expect volume(30, 150, 1).spread(0).shares == [0, 0, 1]
}

test "an instant on a boundary belongs to the minute that it begins" {
  expect volume(60, 60, 7).spread(1) == Spread { earlier: 0, first: 1, shares: [7] }
}

test "the part before the first wanted minute is kept apart" {
  expect volume(90, 190, 1000).spread(3) == Spread { earlier: 900, first: 3, shares: [100] }
  expect volume(90, 190, 1000).spread(9) == Spread { earlier: 1000, first: 9, shares: [] }
}

test "the longest and largest conversation doesn't overflow" {
  longest = Volume { start: 0, end: time.max_millis, bytes: Int.max_value() }
  spread = longest.spread(minute_of(time.max_millis))
  expect spread.shares.size == 1 and spread.earlier + spread.shares[0] == Int.max_value()
}

test "each share is within a byte of the exact one" (start: u16, length: u16, bytes: u32) {
  (from, to) = (Int(start) * 7, (Int(start) + length + 1) * 7)
  spread = Volume { start: from, end: to, bytes }.spread(0)
  for i, share in spread.shares {
    minute = spread.first + i
    overlap = min(to, (minute + 1) * 60_000) - max(from, minute * 60_000)
    expect (share * (to - from) - overlap * bytes).abs() < to - from
  }
}
