// What the tables and the log make of single switches' reports.
import tasks
import server/scenarios
import /src/main {
  a_to_b, nine_o_clock, play_switch, send, start_worker, stop, wait_until, with_map,
}
import /src/maps { line_of_three, line_of_two }
import /src/senders { Order, Record, Sender, layout_body }

with scenarios

test "switches report at the same time, and each one that dies is replaced by the next" {
  with_map(line_of_three, () => {
    process = start_worker("--wait 30s")
    _ = tasks.all(() => play_switch(1, 80), () => play_switch(2, 140), () => play_switch(3, 200))
    wait_until(269)
    expect a_to_b("0903") is none

    wait_until(332)
    expect a_to_b("0900") == "a,b,60000,complete,top-a,"
    expect a_to_b("0901") == "a,b,60000,substituted,spine,top-a:silent"
    expect a_to_b("0902") == "a,b,60000,substituted,top-b,top-a:silent spine:silent"
    expect a_to_b("0903") == "a,b,20000,partial,top-b,top-a:silent spine:silent top-b:silent"
    expect a_to_b("0904") == "a,b,,missing,,top-a:silent spine:silent top-b:silent"
    expect process.stdout().ends_with("published 2027-03-01T0904Z.csv\n")
  })
}

test "a lost datagram isn't blamed on a later minute's undecoded one, unless the minute needs that" {
  (is_cut_short, is_lagging) = each((false, false), (true, false), (false, true))
  with_map(line_of_two, () => {
    process = start_worker()
    var ta = Sender { id: 1, started: nine_o_clock }
    record = Record { from: 1, to: 2, bytes: 1000, start: nine_o_clock, end: nine_o_clock + 30_000 }
    send(ta, ta.layout(nine_o_clock))
    _ = ta.records(record.end, [record])

    wait_until(200)
    second = Record { ..record, bytes: 5000, start: record.end, end: nine_o_clock + 50_000 }
    send(ta, ta.records(second.end, [second]))
    send(ta, ta.heartbeat(nine_o_clock + 70_000, lag: if is_lagging { 20_000 } else { 0 }))
    send(ta, ta.heartbeat(nine_o_clock + 130_000, lag: if is_lagging { 80_000 } else { 0 }))
    if not is_cut_short { ta.layout_id = 2 }
    end = nine_o_clock + 200_000
    var last = ta.records(end, [Record { ..record, start: end - 1000, end }])
    if is_cut_short { _ = last.pop() }
    send(ta, last)

    wait_until(240)
    expect stop(process) == 0
    if is_lagging {
      expect a_to_b("0900") == "a,b,5000,partial,ta,ta:undecoded tb:silent"
    } else {
      expect a_to_b("0900") == "a,b,5000,partial,ta,ta:lost tb:silent"
      expect a_to_b("0901") == "a,b,0,complete,ta,"
      expect a_to_b("0902") == "a,b,,missing,,ta:undecoded tb:silent"
    }
  })
}

test "a datagram that's refused is logged, and the worker carries on" {
  with_map(line_of_three, () => {
    process = start_worker("--wait 30s")
    send(Sender { id: 1, started: 0 }, "nonsense")
    play_switch(1, 100)
    expect process.stderr() == "1 datagram not in this format\n"
    expect a_to_b("0900") == "a,b,60000,complete,top-a,"
  })
}

test "a datagram may have 9,000 bytes, and a longer one counts as lost" {
  with_map(line_of_three, () => {
    _ = start_worker("--wait 30s")
    wait_until(60)
    var switch = Sender { id: 1, started: nine_o_clock }
    (size, end) = (each(9000, 9002), nine_o_clock + 60_000)

    // The layout is padded with unknown fields that have no width.
    var layout = switch.datagram(1, end, 60_000, layout_body(Order.source_first.fields))
    layout.grow_to(size, 0)
    send(switch, layout)
    record = Record { from: 1, to: 2, bytes: 1, start: nine_o_clock, end }
    send(switch, switch.records(end, List.filled(373, record)))

    wait_until(92)
    expect a_to_b("0900")
      == if size == 9000 {
        "a,b,373,complete,top-a,"
      } else {
        "a,b,,missing,,top-a:undecoded spine:silent top-b:silent"
      }
  })
}
