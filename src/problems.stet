// Counts the datagrams that went wrong, so that a faulty switch can't flood the log.
import ./wiring { SwitchId }

pub table Problem | description: Str {
  unrecognized    | "not in this format"
  unknown_switch  | "from a switch that isn't in the wiring map"
  from_the_future | "dated in the future"
  repeated        | "ignored as a repeat"
  damaged         | "with a damaged layout or record"
  layout_changed  | "giving a layout's id a second meaning"
  out_of_step     | "ignored from a run whose numbers and times don't agree"
  parking_full    | "dropped because too many were waiting for a layout"
  never_decoded   | "given up on without being decoded"
}

data Occurrences { count: Int, latest: SwitchId? }

pub type Problems { by_kind: Map<Problem, Occurrences> = Map() }

pub fn Problems.new() -> Problems { Problems {} }

pub fn Problems.note(edit self, problem: Problem, switch: SwitchId?) {
  edit seen = @by_kind.get_or_insert(problem, Occurrences { count: 0, latest: none })
  seen.count += 1
  seen.latest = switch
}

pub fn Problems.lines(self) -> List<Text> {
  @by_kind.map((problem, seen) => {
    source = if seen.latest is some(id) { ", most recently from switch {id}" } else { "" }
    "{seen.count.with_noun("datagram", "datagrams")} {problem.description}{source}"
  })
}
