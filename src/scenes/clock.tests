// A running worker whose own clock leaps. stopping.tests has those that are then stopped.
import server/scenarios { move_clock, wait }
import /src/main { a_to_b, nine_o_clock, play_switch, send, start_worker, wait_until, with_map }
import /src/maps { line_of_three, line_of_two }
import /src/senders { Record, Sender }

with scenarios

test "a worker that starts with its clock ahead publishes once the clock has been corrected" {
  with_map(line_of_three, () => {
    lead = each(2h, 9000h)
    move_clock(lead)
    process = start_worker("--wait 30s")
    move_clock(0s - lead)

    play_switch(1, 160)
    expect a_to_b(each("0900", "0901")) == "a,b,60000,complete,top-a,"
    expect process.stderr().starts_with("the clock was set back")
  })
}

test "a brief leap of the worker's clock publishes nothing, and doesn't keep the true tables out" {
  with_map(line_of_two, () => {
    wait_until(3630)  // 10:00:30
    process = start_worker()
    move_clock(2h)
    wait(10s)
    expect process.stdout().count("published") == 0
    expect process.stderr() == "120 minutes fell due at once with no traffic, and got no tables\n"

    move_clock(0s - 2h)
    var ta = Sender { id: 1, started: nine_o_clock + 3_600_000 }
    for minute in 61..=91 {
      wait_until(minute * 60)
      end = nine_o_clock + minute * 60_000
      record = Record { from: 1, to: 2, bytes: 6000, start: end - 60_000, end }
      send(ta, ta.records(end, if minute == 91 { [record] } else { [] }))
      send(ta, ta.layout(end))
    }

    wait(302s)
    expect a_to_b("1030") == "a,b,6000,complete,ta,"
    expect process.stderr().count("got no tables") == 1
  })
}

test "ten empty minutes that fall due at once get tables, and eleven get none" {
  with_map(line_of_two, () => {
    wait_until(3630)  // 10:00:30
    process = start_worker()
    leap = each(10m, 11m)
    move_clock(leap)
    wait(10s)
    if leap == 10m {
      expect process.stdout().count("published") == 10 and process.stderr() == ""
      expect a_to_b("0955") is not none and a_to_b("1004") is not none
    } else {
      expect process.stdout().count("published") == 0
      expect process.stderr() == "11 minutes fell due at once with no traffic, and got no tables\n"
    }
  })
}
