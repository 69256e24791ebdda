// Turns a closed minute into its table, by picking one witness for each path.
import ./minutes { Minute }
import ./reporters { Coverage }
import ./tallies { Tally, View }
import ./wiring { Rack, Switch, Wiring }
import ./witnesses { RackPath, Witness, Witnesses }

// All that's known of a minute once its reports are no longer awaited.
pub data ClosedMinute {
  minute: Minute,
  coverage: List<Coverage>,  // One for each switch.
  tally: Tally,
}

// A path that's known to have carried less than this gets no row. It's as wide as a figure.
pub type MinBytes = i128 where it >= 0

type Status =
  | complete     // The path's usual witness reported the whole minute.
  | substituted  // It didn't, but another witness did.
  | partial      // None did, so the figure may be short.

data Figure { status: Status, witness: read Witness, bytes: i128 }

fn ClosedMinute.is_whole(self, witness: Witness) -> Bool {
  claim result == @has_no_gap(witness)

  witness.members.all(switch => @coverage[Int(switch)] is :complete)
}

// A switch that contradicted itself may have been misread, so its count isn't even a lower bound.
fn ClosedMinute.seen_by(self, witness: Witness, path: RackPath) -> i128 {
  claim result == @usable_count(path, witness)

  witness.members.sum(switch => {
    if @coverage[Int(switch)] is :inconsistent { 0 } else { @tally.bytes_in(View { path, switch }) }
  })
}

// Returns none if nothing is known of the path. `candidates` are its witnesses, best first.
fn ClosedMinute.figure_for(self, path: RackPath, candidates: [Frozen<Witness>]) -> Figure? {
  // A figure is the count of just one of the path's witnesses, the one that it names. A count that
  // may have been misread is never part of it.
  claim if result is some(figure) {
    candidates.any(witness => witness.value == figure.witness)
      and figure.bytes
        == figure.witness.members
          .filter(switch => @verdict_on(switch) is not :inconsistent)
          .sum(switch => @tally.bytes_in(View { path, switch }))
  }

  // It's marked as partial exactly when some member's minute isn't whole.
  claim if result is some(figure) {
    (figure.status is :partial)
      == any switch in figure.witness.members { @verdict_on(switch) is not :complete }
  }

  // If any witness has the whole minute, the first that does is used.
  claim if candidates.find_where(witness => @has_no_gap(witness)) is some(at) {
    result is some(figure)
      and figure.witness == candidates[at].value
      and (figure.status is :complete) == (at == 0)
  }

  // A witness whose every count may have been misread is never named.
  claim if result is some(figure) {
    any switch in figure.witness.members { @verdict_on(switch) is not :inconsistent }
  }

  // Of the witnesses with the largest count, a partial figure comes from the preferred one.
  claim if result is some(figure) and figure.status is :partial {
    candidates.find_where(witness => @has_largest_count(path, witness, candidates)) is some(at)
      and figure.witness == candidates[at].value
  }

  // A gap never hides traffic that any other witness did report.
  claim every witness in candidates {
    match result {
      none => @usable_count(path, witness) <= 0
      some(figure) => figure.status is not :partial or @usable_count(path, witness) <= figure.bytes
    }
  }

  if candidates.find_where(witness => @is_whole(witness)) is some(at) {
    status: Status = if at == 0 { :complete } else { :substituted }
    return Figure { status, witness: candidates[at], bytes: @seen_by(candidates[at], path) }
  }

  // Each count is short, and they may overlap, so the largest is the most that can be said.
  at = try candidates.find_max_by(witness => @seen_by(witness, path))
  bytes = @seen_by(candidates[at], path)
  prove @has_largest_count(path, candidates[at], candidates)
  prove every i in 0..at { @usable_count(path, candidates[i]) < bytes }
  prove every i in 0..at { not @has_largest_count(path, candidates[i], candidates) }
  if bytes > 0 { Figure { status: :partial, witness: candidates[at], bytes } } else { none }
}

// A reader takes a path with no row to have carried less than `min_bytes`. Only a whole figure can
// show that, so a path whose figure is partial or missing is never quiet.
fn ClosedMinute.is_quiet(
  self,
  path: RackPath,
  candidates: [Frozen<Witness>],
  min_bytes: MinBytes,
) -> Bool {
  claim result == @is_left_out(path, candidates, min_bytes)

  // Leaving a row out never hides a gap. Some witness saw all of the path's traffic, and saw less.
  claim if result {
    any witness in candidates {
      (every switch in witness.members { @verdict_on(switch) is :complete })
        and witness.members.sum(switch => @tally.bytes_in(View { path, switch })) < min_bytes
    }
  }

  // With no minimum, every path has a row.
  claim if min_bytes == 0 { not result }

  if min_bytes == 0 { return false }
  figure = @figure_for(path, candidates) else return false
  figure.status is not :partial and figure.bytes < min_bytes
}

// Returns the table as CSV, with a row for every path that isn't quiet.
pub fn ClosedMinute.to_csv(
  self,
  map: Wiring,
  witnesses: Witnesses,
  min_bytes: MinBytes = 0,
) -> Text {
  claim result.bytes == @expected_csv(map, witnesses, min_bytes)

  var csv = "from,to,bytes,status,witness,gaps\n"
  for from in 0..map.rack_names.size {
    invariant csv.bytes
      == "from,to,bytes,status,witness,gaps\n".bytes + range_list(0, from)
        .flat_map(each => @expected_rows(map, witnesses, min_bytes, each, map.rack_names.size))

    spec before = csv.bytes
    for to in 0..map.rack_names.size {
      invariant csv.bytes == before + @expected_rows(map, witnesses, min_bytes, from, to)

      path = RackPath { from: Rack(from), to: Rack(to) }
      candidates = witnesses.of(path)
      if not @is_quiet(path, candidates, min_bytes) { csv.add(@row(map, path, candidates)) }
    }
  }

  csv
}

fn ClosedMinute.row(self, map: Wiring, path: RackPath, candidates: [Frozen<Witness>]) -> Text {
  claim result.bytes == @expected_row(map, path, candidates)

  (from, to) = (map.rack_names[Int(path.from)], map.rack_names[Int(path.to)])
  gaps = @gaps(map, candidates)
  figure = @figure_for(path, candidates) else return "{from},{to},,missing,,{gaps}\n"
  witness = map.name_of_all(figure.witness.members)
  prove witness.bytes == expected_name(map, figure.witness)
  prove figure.bytes == @usable_count(path, figure.witness)
  prove candidates.find_where(each => @is_whole(each))
    == candidates.find_where(each => @has_no_gap(each))
  prove (figure.status is :partial) == (candidates.find_where(each => @has_no_gap(each)) is none)
  prove if figure.status is :partial { figure.bytes > 0 }
  prove @expected_figure(map, path, candidates)
    == signed_decimal(figure.bytes) + [','] + figure.status.name.bytes + [','] + witness.bytes

  "{from},{to},{figure.bytes},{figure.status.name},{witness},{gaps}\n"
}

// Says what was wrong with each witness that comes before the first whole one.
fn ClosedMinute.gaps(self, map: Wiring, candidates: [Frozen<Witness>]) -> Text {
  claim result.bytes == @expected_gaps(map, candidates)

  if candidates.is_empty() { return "no_witness" }
  count = candidates.find_where(witness => @is_whole(witness)) else candidates.size
  candidates[..count].map(witness => @gaps_of(map, witness)).join(" ")
}

fn ClosedMinute.gaps_of(self, map: Wiring, witness: Witness) -> Text {
  claim result.bytes == @expected_gaps_of(map, witness)

  first = @coverage[Int(witness.members[0])]
  if witness.members.all(switch => @coverage[Int(switch)] == first) {
    return "{map.name_of_all(witness.members)}:{first.name}"
  }

  witness.members
    .filter(switch => @coverage[Int(switch)] is not :complete)
    .map(switch => "{map.name_of(switch)}:{@coverage[Int(switch)].name}")
    .join(" ")
}

// The rest of this file is the table as README.md describes it, for the claims above. It mustn't
// share a helper with them, or one slip would change both.

pub spec fn ClosedMinute.expected_csv(
  self,
  map: Wiring,
  witnesses: Witnesses,
  min_bytes: Int,
) -> [u8] {
  racks = map.rack_names.size
  "from,to,bytes,status,witness,gaps\n".bytes
    + range_list(0, racks).flat_map(from => @expected_rows(map, witnesses, min_bytes, from, racks))
}

// The rows from one rack to the first `count` racks.
spec fn ClosedMinute.expected_rows(
  self,
  map: Wiring,
  witnesses: Witnesses,
  min_bytes: Int,
  from: Size,
  count: Size,
) -> [u8] {
  range_list(0, count).flat_map(to => {
    path = RackPath { from: Rack(from), to: Rack(to) }
    candidates = witnesses.listed_for(path)
    if @is_left_out(path, candidates, min_bytes) {
      []
    } else {
      @expected_row(map, path, candidates)
    }
  })
}

spec fn ClosedMinute.is_left_out(
  self,
  path: RackPath,
  candidates: [Frozen<Witness>],
  min_bytes: Int,
) -> Bool {
  min_bytes > 0
    and candidates.find_where(witness => @has_no_gap(witness)) is some(at)
    and @usable_count(path, candidates[at]) < min_bytes
}

spec fn ClosedMinute.expected_row(
  self,
  map: Wiring,
  path: RackPath,
  candidates: [Frozen<Witness>],
) -> [u8] {
  name_at(map.rack_names, Int(path.from))
    + [',']
    + name_at(map.rack_names, Int(path.to))
    + [',']
    + @expected_figure(map, path, candidates)
    + [',']
    + @expected_gaps(map, candidates)
    + ['\n']
}

// The columns bytes, status and witness.
spec fn ClosedMinute.expected_figure(
  self,
  map: Wiring,
  path: RackPath,
  candidates: [Frozen<Witness>],
) -> [u8] {
  if candidates.find_where(witness => @has_no_gap(witness)) is some(at) {
    status = if at == 0 { ",complete,".bytes } else { ",substituted,".bytes }
    return signed_decimal(@usable_count(path, candidates[at]))
      + status
      + expected_name(map, candidates[at])
  }

  if candidates.find_where(witness => @has_largest_count(path, witness, candidates)) is some(at)
      and @usable_count(path, candidates[at]) > 0 {
    return signed_decimal(@usable_count(path, candidates[at]))
      + ",partial,".bytes
      + expected_name(map, candidates[at])
  }

  ",missing,".bytes
}

spec fn ClosedMinute.expected_gaps(self, map: Wiring, candidates: [Frozen<Witness>]) -> [u8] {
  if candidates.size == 0 { return "no_witness".bytes }
  count = candidates.find_where(witness => @has_no_gap(witness)) else candidates.size
  candidates[..count].map(witness => @expected_gaps_of(map, witness)).join([' '])
}

spec fn ClosedMinute.expected_gaps_of(self, map: Wiring, witness: Witness) -> [u8] {
  first = @verdict_on(witness.members[0])
  if witness.members.all(switch => @verdict_on(switch) == first) {
    return expected_name(map, witness) + [':'] + first.name.bytes
  }

  witness.members
    .filter(switch => @verdict_on(switch) is not :complete)
    .map(switch => name_at(map.switch_names, Int(switch)) + [':'] + @verdict_on(switch).name.bytes)
    .join([' '])
}

spec fn ClosedMinute.verdict_on(self, switch: Switch) -> Coverage {
  @coverage.get(Int(switch)) else :silent
}

spec fn ClosedMinute.has_no_gap(self, witness: Witness) -> Bool {
  witness.members.all(switch => @verdict_on(switch) is :complete)
}

spec fn ClosedMinute.usable_count(self, path: RackPath, witness: Witness) -> Int {
  witness.members.sum(switch => {
    if @verdict_on(switch) is :inconsistent { 0 } else { @tally.bytes_in(View { path, switch }) }
  })
}

spec fn ClosedMinute.has_largest_count(
  self,
  path: RackPath,
  witness: Witness,
  candidates: [Frozen<Witness>],
) -> Bool {
  every other in candidates { @usable_count(path, other) <= @usable_count(path, witness) }
}

spec fn expected_name(map: Wiring, witness: Witness) -> [u8] {
  if map.group_names.get(witness.members) is some(name) { return name.bytes }
  witness.members.map(switch => name_at(map.switch_names, Int(switch))).join(['+'])
}

spec fn name_at(names: [Text], at: Int) -> [u8] {
  if names.get(at) is some(name) { name.bytes } else { [] }
}

// If one witness has the whole minute, those after it make no difference to the row. Single
// switches come first, so a row that one of them can vouch for is just as it would be with no
// groups.
pub proof fn later_witnesses_change_nothing(
  closed: ClosedMinute,
  map: Wiring,
  path: RackPath,
  first: [Frozen<Witness>],
  later: [Frozen<Witness>],
) {
  require first.any(witness => closed.has_no_gap(witness))
  claim closed.expected_row(map, path, first + later) == closed.expected_row(map, path, first)
  claim every min_bytes: Int {
    closed.is_left_out(path, first + later, min_bytes) == closed.is_left_out(path, first, min_bytes)
  }
}
