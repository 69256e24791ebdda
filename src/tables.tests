import ./minutes { ByteCount, Volume }
import ./tallies { Tallies }

const in_a_line = """
  switch top-a 1
  switch spine 2
  switch top-b 3
  rack a 10.0.1.0/24
  rack b 10.0.2.0/24
  rack unplugged 10.0.3.0/24
  link spine top-a top-b
  link a top-a
  link b top-b
  """

// Takes each switch's coverage, and the bytes that it saw go from a to b.
fn table_for(switches: [(Coverage, ByteCount)]) -> Text {
  map = wiring.parse(in_a_line)
  var open = Tallies.new(0)
  for index, (_, bytes) in switches {
    view = View { path: RackPath { from: Rack(0), to: Rack(1) }, switch: Switch(index) }
    _ = open.add(view, Volume { start: 0, end: 0, bytes })
  }

  closed = ClosedMinute { minute: 0, coverage: switches.map(each => each.0), tally: open.close() }
  closed.to_csv(map, witnesses.find(map))
}

fn a_to_b(switches: [(Coverage, ByteCount)]) -> Text { table_for(switches).lines()[2] }

test "every path has a row, and traffic that three switches saw is counted from one" {
  expect table_for([(:complete, 100), (:complete, 101), (:complete, 102)]) == """
    from,to,bytes,status,witness,gaps
    a,a,0,complete,top-a,
    a,b,100,complete,top-a,
    a,unplugged,,missing,,no_witness
    b,a,0,complete,top-b,
    b,b,0,complete,top-b,
    b,unplugged,,missing,,no_witness
    unplugged,a,,missing,,no_witness
    unplugged,b,,missing,,no_witness
    unplugged,unplugged,,missing,,no_witness

    """
}

test "the next whole witness stands in, and what the first did report is left out" {
  expect a_to_b([(:silent, 40), (:complete, 101), (:lost, 500)])
    == "a,b,101,substituted,spine,top-a:silent"
  expect a_to_b([(:silent, 40), (:undecoded, 0), (:complete, 102)])
    == "a,b,102,substituted,top-b,top-a:silent spine:undecoded"
}

test "with no whole witness, the largest count is marked as partial, and a tie goes to the first" {
  expect a_to_b([(:restarted, 40), (:behind, 70), (:lost, 70)])
    == "a,b,70,partial,spine,top-a:restarted spine:behind top-b:lost"
}

test "an inconsistent witness's count is passed over, however large it is" {
  expect a_to_b([(:inconsistent, 9000), (:lost, 70), (:silent, 0)])
    == "a,b,70,partial,spine,top-a:inconsistent spine:lost top-b:silent"
  expect a_to_b([(:inconsistent, 9000), (:complete, 90), (:silent, 0)])
    == "a,b,90,substituted,spine,top-a:inconsistent"
}

test "knowing nothing isn't shown as zero" {
  expect a_to_b([(:silent, 0), (:silent, 0), (:lost, 0)])
    == "a,b,,missing,,top-a:silent spine:silent top-b:lost"
}
