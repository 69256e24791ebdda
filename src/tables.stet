// Turns a closed minute into its table, by picking one witness for each path.
import ./minutes { Minute }
import ./reporters { Coverage }
import ./tallies { Tally, View }
import ./wiring { Rack, Switch, Wiring }
import ./witnesses { RackPath, Witnesses }

// All that's known of a minute once its reports are no longer awaited.
pub data ClosedMinute {
  minute: Minute,
  coverage: List<Coverage>,  // One for each switch.
  tally: Tally,
}

type Status =
  | complete     // The path's usual witness reported the whole minute.
  | substituted  // It didn't, but another witness did.
  | partial      // None did, so the figure may be short.

data Figure { status: Status, witness: Switch, bytes: i128 }

fn ClosedMinute.is_whole(self, switch: Switch) -> Bool { @coverage[Int(switch)] is :complete }

// A switch that contradicted itself may have been misread, so its count isn't even a lower bound.
fn ClosedMinute.seen_by(self, switch: Switch, path: RackPath) -> i128 {
  if @coverage[Int(switch)] is :inconsistent { return 0 }
  @tally.bytes_in(View { path, switch })
}

// Returns none if nothing is known of the path. `candidates` are its witnesses, best first.
fn ClosedMinute.figure_for(self, path: RackPath, candidates: [Switch]) -> Figure? {
  // A figure is the count of just one of the path's witnesses, the one that it names.
  claim if result is some(figure) {
    candidates.has(figure.witness)
      and figure.bytes == @tally.bytes_in(View { path, switch: figure.witness })
  }

  // It's marked as partial exactly when that witness's minute isn't whole.
  claim if result is some(figure) {
    (figure.status is :partial) == (@coverage[Int(figure.witness)] is not :complete)
  }

  // If any witness has the whole minute, the first that does is used.
  claim if candidates.find_where(switch => @is_whole(switch)) is some(at) {
    result is some(figure)
      and figure.witness == candidates[at]
      and (figure.status is :complete) == (at == 0)
  }

  // A count that may have been misread is never published.
  claim if result is some(figure) { @coverage[Int(figure.witness)] is not :inconsistent }

  // A gap never hides traffic that any other witness did report.
  claim every switch in candidates {
    match result {
      none => @seen_by(switch, path) <= 0
      some(figure) => figure.status is not :partial or @seen_by(switch, path) <= figure.bytes
    }
  }

  if candidates.find_where(switch => @is_whole(switch)) is some(at) {
    status: Status = if at == 0 { :complete } else { :substituted }
    return Figure { status, witness: candidates[at], bytes: @seen_by(candidates[at], path) }
  }

  // Each count is short, and they may overlap, so the largest is the most that can be said.
  witness = try candidates.max_by(switch => @seen_by(switch, path))
  bytes = @seen_by(witness, path)
  if bytes > 0 { Figure { status: :partial, witness, bytes } } else { none }
}

// Returns the table as CSV, with a row for every path.
pub fn ClosedMinute.to_csv(self, map: Wiring, all: Witnesses) -> Text {
  var csv = "from,to,bytes,status,witness,gaps\n"
  for from, from_name in map.rack_names {
    for to, to_name in map.rack_names {
      path = RackPath { from: Rack(from), to: Rack(to) }
      candidates = all.of(path)
      cells = match @figure_for(path, candidates) {
        some(figure) => "{figure.bytes},{figure.status.name},{map.name_of(figure.witness)}"
        none => ",missing,"
      }

      csv.add("{from_name},{to_name},{cells},{@gaps(map, candidates)}\n")
    }
  }

  csv
}

// Says what was wrong with each witness that comes before the first whole one.
fn ClosedMinute.gaps(self, map: Wiring, candidates: [Switch]) -> Text {
  if candidates.is_empty() { return "no_witness" }
  count = candidates.find_where(switch => @is_whole(switch)) else candidates.size
  candidates[..count].map(switch => "{map.name_of(switch)}:{@coverage[Int(switch)].name}").join(" ")
}
