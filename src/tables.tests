import ./maps { paired_fabric }
import ./minutes { ByteCount, Volume }
import ./tallies { Tallies }

const in_a_line = """
  switch top-a 1
  switch spine 2
  switch top-b 3
  rack a 10.0.1.0/24
  rack b 10.0.2.0/24
  rack unplugged 10.0.3.0/24
  link spine top-a top-b
  link a top-a
  link b top-b
  """

// Takes each switch's coverage, and the bytes that it saw go from a to b.
fn table_for(
  switches: [(Coverage, ByteCount)],
  map_text: Str = in_a_line,
  min_bytes: MinBytes = 0,
) -> Text {
  map = wiring.parse(map_text)
  var open = Tallies.new(0)
  for index, (_, bytes) in switches {
    view = View { path: RackPath { from: Rack(0), to: Rack(1) }, switch: Switch(index) }
    _ = open.add(view, Volume { start: 0, end: 0, bytes })
  }

  closed = ClosedMinute { minute: 0, coverage: switches.map(each => each.0), tally: open.close() }
  closed.to_csv(map, Witnesses.new(map), min_bytes)
}

fn a_to_b(switches: [(Coverage, ByteCount)], map_text: Str = in_a_line) -> Text {
  table_for(switches, map_text).lines()[2]
}

test "every path has a row, and traffic that three switches saw is counted from one" {
  expect table_for([(:complete, 100), (:complete, 101), (:complete, 102)]) == """
    from,to,bytes,status,witness,gaps
    a,a,0,complete,top-a,
    a,b,100,complete,top-a,
    a,unplugged,,missing,,no_witness
    b,a,0,complete,top-b,
    b,b,0,complete,top-b,
    b,unplugged,,missing,,no_witness
    unplugged,a,,missing,,no_witness
    unplugged,b,,missing,,no_witness
    unplugged,unplugged,,missing,,no_witness

    """
}

test "the next whole witness stands in, and what the first did report is left out" {
  expect a_to_b([(:silent, 40), (:complete, 101), (:lost, 500)])
    == "a,b,101,substituted,spine,top-a:silent"
  expect a_to_b([(:silent, 40), (:undecoded, 0), (:complete, 102)])
    == "a,b,102,substituted,top-b,top-a:silent spine:undecoded"
}

test "with no whole witness, the largest count is marked as partial, and a tie goes to the first" {
  expect a_to_b([(:restarted, 40), (:behind, 70), (:lost, 70)])
    == "a,b,70,partial,spine,top-a:restarted spine:behind top-b:lost"
}

test "an inconsistent witness's count is passed over, however large it is" {
  expect a_to_b([(:inconsistent, 9000), (:lost, 70), (:silent, 0)])
    == "a,b,70,partial,spine,top-a:inconsistent spine:lost top-b:silent"
  expect a_to_b([(:inconsistent, 9000), (:complete, 90), (:silent, 0)])
    == "a,b,90,substituted,spine,top-a:inconsistent"
}

test "knowing nothing isn't shown as zero" {
  expect a_to_b([(:silent, 0), (:silent, 0), (:lost, 0)])
    == "a,b,,missing,,top-a:silent spine:silent top-b:lost"
}

test "a gap that a group shares is written once, and its members' counts still add up" {
  switches: [(Coverage, ByteCount); 6] = [
    (:lost, 40),
    (:lost, 30),
    (:inconsistent, 900),
    (:inconsistent, 900),
    (:lost, 1),
    (:behind, 2),
  ]
  expect a_to_b(switches, paired_fabric)
    == "a,b,70,partial,a1+a2,a1+a2:lost s1:lost s2:behind b1+b2:inconsistent"
}

test "a group that saw nothing gives no figure, even if one member has the whole minute" {
  switches: [(Coverage, ByteCount); 6] = [
    (:complete, 0),
    (:skipped, 0),
    (:silent, 0),
    (:silent, 0),
    (:inconsistent, 9),
    (:complete, 0),
  ]
  expect a_to_b(switches, paired_fabric) == "a,b,,missing,,a2:skipped s1:inconsistent b1+b2:silent"
}

test "a whole figure below the minimum is left out, whatever the other witnesses saw" {
  (switches, row): ([(Coverage, ByteCount); 3], Str?) = each(
    ([(:complete, 100), (:complete, 0), (:complete, 0)], "a,b,100,complete,top-a,"),
    ([(:complete, 99), (:complete, 500), (:complete, 500)], none),
    ([(:lost, 0), (:complete, 100), (:complete, 0)], "a,b,100,substituted,spine,top-a:lost"),
    ([(:lost, 500), (:complete, 99), (:complete, 500)], none),
  )

  csv = table_for(switches, min_bytes: 100)
  expect csv.lines().first_where(line => line.starts_with("a,b,")) == row
}

test "a path that may have carried more than was counted keeps its row" {
  expect table_for([(:lost, 1), (:silent, 0), (:inconsistent, 0)], min_bytes: 100) == """
    from,to,bytes,status,witness,gaps
    a,a,,missing,,top-a:lost
    a,b,1,partial,top-a,top-a:lost spine:silent top-b:inconsistent
    a,unplugged,,missing,,no_witness
    b,a,,missing,,top-b:inconsistent spine:silent top-a:lost
    b,b,,missing,,top-b:inconsistent
    b,unplugged,,missing,,no_witness
    unplugged,a,,missing,,no_witness
    unplugged,b,,missing,,no_witness
    unplugged,unplugged,,missing,,no_witness

    """
}

type Few = Int where 0 <= it <= 4

test "a minimum only takes away the whole rows that show less" (
  reports: [(Coverage?, Few); 6],
  min_bytes: Few,
) {
  switches: List<(Coverage, ByteCount)> = reports.map(((gap, bytes)) => (gap else :complete, bytes))
  kept = table_for(switches, paired_fabric).lines().filter(line => {
    cells = line.split(',').list()
    not (cells[3] is "complete" | "substituted" and cells[2].to_int() is some(n) and n < min_bytes)
  })

  expect table_for(switches, paired_fabric, min_bytes) == kept.join("\n") + "\n"
}

type Side = Int where 0 <= it < 2
type Sixth = Int where 0 <= it < 6

// Bytes from a to b, and which switch of each pair they went through.
data Stream { a: Side, spine: Side, b: Side, bytes: u16 }

// A switch that falls short misses some bytes, and one that's inconsistent makes them up.
data Fault { switch: Sixth, coverage: Coverage, error: u16 }

test "however traffic is shared among the routes, a figure is true, or is partial and no larger" (
  streams: List<Stream>,
  faults: List<Fault>,
) {
  var switches: List<(Coverage, ByteCount)> = List.filled(6, (:complete, 0))
  for stream in streams {
    for at in [stream.a, 2 + stream.b, 4 + stream.spine] { switches[at].1 += stream.bytes }
  }

  for fault in faults {
    (coverage, bytes) = switches[fault.switch]
    if coverage is not :complete or fault.coverage is :complete { continue }
    error = if fault.coverage is :inconsistent {
      Int(fault.error)
    } else {
      -min(fault.error, bytes)
    }

    switches[fault.switch] = (fault.coverage, bytes + error)
  }

  truth = streams.sum(stream => Int(stream.bytes))
  row = a_to_b(switches, paired_fabric)
  cells = row.split(',').list()
  (bytes, status) = (cells[2].to_int(), cells[3])
  if [0, 2, 4].any(at => switches[at].0 is :complete and switches[at + 1].0 is :complete) {
    expect status is "complete" | "substituted" and bytes == truth
  } else if status == "partial" {
    expect bytes is some(short) and 0 < short <= truth
  } else {
    expect status == "missing" and bytes is none
  }

  // So a path with no row really did carry less than the minimum.
  expect table_for(switches, paired_fabric, min_bytes: truth).lines().has(row)
}
