// Paths whose witnesses are groups of switches.
import tasks
import server/scenarios
import /src/main { a_to_b, nine_o_clock, send, start_worker, wait_until, with_map }
import /src/maps { paired_fabric }
import /src/senders { Record, Sender }

with scenarios

// What a switch does in the minute from 09:00.
type Conduct = reports(u64) | idle | silent | loses_one | contradicts_itself

fn play_minute(id: u32, usual_bytes: u64, conduct: Conduct) {
  if conduct is :silent { return }
  var switch = Sender { id, started: nine_o_clock }
  end = nine_o_clock + 60_000
  bytes = if conduct is :reports(count) { count } else { usual_bytes }
  record = Record { from: 1, to: 2, bytes, start: nine_o_clock, end }

  wait_until(60)
  send(switch, switch.layout(end, lag: 60_000))
  if conduct is :loses_one { _ = switch.records(end, [record], lag: 60_000) }
  send(switch, if conduct is :idle { switch.heartbeat(end) } else { switch.records(end, [record]) })
  if conduct is :contradicts_itself { send(switch, switch.layout(end, sampling_rate: 100)) }
}

// The switches of `paired_fabric`, in order of id. The sums differ a little, as sampled counts do.
const usual_reports: [(Str, u64); 6] = [
  ("a1", 4000),
  ("a2", 2000),
  ("b1", 1200),
  ("b2", 5000),
  ("s1", 3100),
  ("s2", 3000),
]

// The six switches report at the same time. Those that aren't listed have the whole minute.
fn row_when(unusual: [(Str, Conduct)]) -> Text {
  _ = start_worker("--wait 30s")
  _ = tasks.map([0, 1, 2, 3, 4, 5], index => {
    (name, bytes) = usual_reports[index]
    conduct = unusual.first_where(each => each.0 == name)?.1 else :reports(bytes)
    play_minute(u32(index + 1), bytes, conduct)
  })

  wait_until(92)
  a_to_b("0900") else "no table"
}

test "the first group whose members all have the whole minute gives the figure" {
  (unusual, row): (List<(Str, Conduct)>, Str) = each(
    ([], "a,b,6000,complete,a1+a2,"),
    ([("a2", :idle)], "a,b,4000,complete,a1+a2,"),
    ([("a2", :silent)], "a,b,6100,substituted,spines,a2:silent"),
    ([("a2", :silent), ("a1", :loses_one)], "a,b,6100,substituted,spines,a1:lost a2:silent"),
    (
      [("a2", :silent), ("s1", :silent), ("s2", :silent)],
      "a,b,6200,substituted,b1+b2,a2:silent spines:silent",
    ),
  )

  with_map(paired_fabric, () => { expect row_when(unusual) == row })
}

test "the spines are preferred to two top switches that are linked" {
  with_map("{paired_fabric}\nlink a1 a2", () => {
    expect row_when([]) == "a,b,6100,complete,spines,"
  })
}

test "with no whole group, the largest sum is marked as partial" {
  (unusual, row): (List<(Str, Conduct)>, Str) = each(
    ([("b1", :silent)], "a,b,5000,partial,b1+b2,a2:silent s1:silent b1:silent"),
    (
      [("b1", :silent), ("b2", :reports(4000))],
      "a,b,4000,partial,a1+a2,a2:silent s1:silent b1:silent",
    ),
    ([("b1", :contradicts_itself)], "a,b,5000,partial,b1+b2,a2:silent s1:silent b1:inconsistent"),
    ([("b2", :contradicts_itself)], "a,b,4000,partial,a1+a2,a2:silent s1:silent b2:inconsistent"),
    (
      [("a1", :silent), ("s2", :silent), ("b1", :silent), ("b2", :silent)],
      "a,b,,missing,,a1+a2:silent spines:silent b1+b2:silent",
    ),
  )

  with_map(paired_fabric, () => {
    expect row_when(unusual + [("a2", :silent), ("s1", :silent)]) == row
  })
}

test "when each rack has one top switch, the spines only stand in after both" {
  map = paired_fabric.replace("link a a1 a2", "link a a1").replace("link b b1 b2", "link b b1")
  (a1, b1, row): (Conduct, Conduct, Str) = each(
    (:reports(6000), :reports(6200), "a,b,6000,complete,a1,"),
    (:silent, :reports(6200), "a,b,6200,substituted,b1,a1:silent"),
    (:silent, :silent, "a,b,6100,substituted,spines,a1:silent b1:silent"),
  )

  with_map(map, () => { expect row_when([("a1", a1), ("b1", b1)]) == row })
}
