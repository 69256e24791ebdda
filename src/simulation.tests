// Plays out true traffic past three unreliable switches, and compares the collector's tables with
// the truth.
import ./collector { Wait, table_of, with_collector }
import ./minutes { Millis }
import ./senders { Order, Record, Sender }

// A switch acts every 25 s, so its reports straddle the minutes.
const turn_ms = 25_000
const turns = 9
const judged_minutes = 3

type Second = Int where 0 <= it <= 200

// Bytes flow at `pace` times 4 each millisecond, so that sampling and splitting round nothing.
data Conversation { is_from_a: Bool, start: Second, length: Second, pace: u8 }

fn Conversation.between(self, from: Int, to: Int) -> Record? {
  (start, end) = (max(from, @start * 1000), min(to, (@start + @length) * 1000))
  if start >= end { return none }
  (sender, receiver): (u8, u8) = if @is_from_a { (1, 2) } else { (2, 1) }
  Record { from: sender, to: receiver, bytes: u64((end - start) * @pace * 4), start, end }
}

table Mishap        | is_harmless: Bool {
  held_back         | true
  layout_overtaken  | true
  records_overtaken | true
  records_repeated  | true
  layout_lost       | false
  records_lost      | false
  records_damaged   | false
  restart           | false
  death             | false
}

type Third = Int where 0 <= it < 3
type Turn = Int where 0 <= it < turns - 1
data Accident { switch: Third, turn: Turn, mishap: Mishap }
data Arrival { at: Millis, bytes: List<u8> }

// Each run of a switch has another layout and sampling rate, under the same id.
fn arrivals_from(switch: Third, traffic: [Conversation], accidents: [Accident]) -> List<Arrival> {
  var sender = Sender { id: u32(switch + 1), started: 0 }, rate = u32(2), reported = 0
  var arrivals = List<Arrival>()
  for turn in 0..turns {
    now = (turn + 1) * turn_ms
    mishaps =
      accidents.filter(each => each.switch == switch and each.turn == turn).map(each => each.mishap)
    if mishaps.has(:death) { break }
    if mishaps.has(:restart) {
      reported = now - 5000
      order = if sender.order is :source_first { Order.destination_first } else { :source_first }
      sender = Sender { id: sender.id, started: reported, order }
      rate = if rate == 4 { 1 } else { rate * 2 }
    }

    if sender.sequence == 0 or turn % 4 == 0 {
      layout = sender.layout(now, rate, lag: now - reported)
      delay = if mishaps.has(:layout_overtaken) { 60_000 } else { 0 }
      if not mishaps.has(:layout_lost) { arrivals.push(Arrival { at: now + delay, bytes: layout }) }
    }

    if mishaps.has(:held_back) {
      arrivals.push(Arrival { at: now, bytes: sender.heartbeat(now, lag: now - reported) })
      continue
    }

    seen = traffic.filter_map(each => each.between(reported, now))
    var bytes = sender.records(now, seen.map(each => Record { ..each, bytes: each.bytes / rate }))
    reported = now
    if mishaps.has(:records_damaged) { bytes.push(0) }
    if mishaps.has(:records_repeated) { arrivals.push(Arrival { at: now + 110_000, bytes }) }
    delay = if mishaps.has(:records_overtaken) { 60_000 } else { 0 }
    if not mishaps.has(:records_lost) { arrivals.push(Arrival { at: now + delay, bytes }) }
  }

  arrivals
}

fn tables_for(traffic: [Conversation], accidents: [Accident], wait: Wait) -> List<Text> {
  var arrivals = List<Arrival>()
  for switch in 0..3 { arrivals.append(arrivals_from(switch, traffic, accidents)) }
  arrivals.sort_by(arrival => arrival.at)
  arrivals.push(Arrival { at: 600_000, bytes: [] })

  var csvs = List<Text>()
  with_collector(wait: wait, now: 0, collector => {
    for arrival in arrivals {
      while collector.close_if_due(arrival.at) is some(closed) {
        csvs.push(table_of(collector, closed))
      }

      collector.receive(arrival.bytes, arrival.at)
    }
  })

  csvs
}

test "every figure is the true one, or is marked as partial and is no larger" (
  traffic: List<Conversation>,
  accidents: List<Accident>,
  is_patient: Bool,
) {
  csvs = tables_for(traffic, accidents, if is_patient { 4m } else { 20s })
  is_reliable = [0, 1, 2].map(switch => {
    is_patient and accidents.all(each => each.switch != switch or each.mishap.is_harmless)
  })

  for minute in 0..judged_minutes {
    during = traffic.filter_map(each => each.between(minute * 60_000, (minute + 1) * 60_000))
    for (line, sender, usual_witness) in [(2, 1, 0), (3, 2, 2)] {
      truth = during.filter(record => record.from == sender).sum(record => Int(record.bytes))
      cells = csvs[minute].lines()[line].split(',').list()
      (bytes, status) = (cells[2].to_int(), cells[3])
      match status {
        "complete" | "substituted" => expect bytes == truth
        "partial" => expect bytes is some(short) and short <= truth
        else => expect status == "missing" and bytes is none
      }

      if is_reliable[usual_witness] { expect status == "complete" }
      if is_reliable.has(true) { expect bytes == truth and status != "partial" }
    }
  }
}
