import ./wiring { Rack }

fn view_of(switch: Size) -> View {
  View { path: RackPath { from: Rack(0), to: Rack(1) }, switch: Switch(switch) }
}

test "each switch's bytes add up in each minute, apart from the others'" {
  var tallies = Tallies.new(1)
  expect tallies.add(view_of(0), Volume { start: 150_000, end: 210_000, bytes: 11 }) == 0
  expect tallies.add(view_of(0), Volume { start: 121_000, end: 122_000, bytes: 100 }) == 0
  expect tallies.add(view_of(1), Volume { start: 121_000, end: 122_000, bytes: 7 }) == 0

  for expected in [[0, 0], [105, 7], [6, 0], [0, 0]] {
    tally = tallies.close()
    expect tally.bytes_in(view_of(0)) == expected[0] and tally.bytes_in(view_of(1)) == expected[1]
  }

  expect tallies.first_open == 5
}

test "bytes from a closed minute are late, and aren't moved into an open one" {
  var tallies = Tallies.new(2)
  expect tallies.add(view_of(0), Volume { start: 30_000, end: 150_000, bytes: 400 }) == 300
  expect tallies.add(view_of(0), Volume { start: 0, end: 10, bytes: 5 }) == 5
  expect tallies.close().bytes_in(view_of(0)) == 100
}

test "a total can be larger than any one record's count" {
  var tallies = Tallies.new(0)
  for _ in 0..3 {
    _ = tallies.add(view_of(0), Volume { start: 0, end: 0, bytes: Int.max_value() })
  }

  expect tallies.close().bytes_in(view_of(0)) == i128(Int.max_value()) * 3
}
