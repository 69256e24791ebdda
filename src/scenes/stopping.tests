// What a worker publishes as it stops, whatever its clock and its disk have done.
import server/scenarios { move_clock, set_disk_fault, wait }
import /src/main {
  DiskState, a_to_b, nine_o_clock, play_switch, send, start_worker, stop, wait_until, with_map,
}
import /src/maps { line_of_three, line_of_two }
import /src/senders { Record, Sender }

with scenarios

test "stopping publishes the open minutes, and the next worker leaves them as they are" {
  with_map(line_of_three, () => {
    first = start_worker("--wait 30s")
    play_switch(1, 80)
    expect stop(first) == 0
    expect a_to_b("0900") == "a,b,60000,complete,top-a," and a_to_b("0902") is none
    published = a_to_b("0901")
    expect published == "a,b,20000,partial,top-a,top-a:silent spine:silent top-b:silent"

    second = start_worker("--wait 30s")
    play_switch(3, 220)
    expect a_to_b("0900") == "a,b,60000,complete,top-a," and a_to_b("0901") == published
    expect a_to_b("0902") == "a,b,60000,substituted,top-b,top-a:silent spine:silent"
    expect second.stderr().contains("kept 2027-03-01T0901Z.csv, which was already there")
  })
}

test "a minute stays open for five more by default, and Ctrl-C or a hangup publishes the rest" {
  with_map(line_of_three, () => {
    process = start_worker()
    wait_until(359)
    expect a_to_b("0859") is not none and a_to_b("0900") is none
    wait_until(362)
    expect a_to_b("0900") is not none and a_to_b("0901") is none

    process.signal(each(:int, :hup))
    expect process.wait_for_exit(1m) == 0 and a_to_b("0906") is not none
  })
}

test "stopping publishes the next minute if a fast switch has sent traffic, and not a heartbeat" {
  with_map(line_of_two, () => {
    process = start_worker()
    var ta = Sender { id: 1, started: nine_o_clock }
    send(ta, ta.layout(nine_o_clock))
    wait_until(54)
    (has_traffic, end) = (each(true, false), nine_o_clock + 63_000)
    record = Record { from: 1, to: 2, bytes: 3000, start: end - 3000, end }
    send(ta, if has_traffic { ta.records(end, [record]) } else { ta.heartbeat(end) })
    wait(10ms)

    expect stop(process) == 0 and process.stderr() == ""
    expect a_to_b("0900") == "a,b,0,complete,ta," and a_to_b("0902") is none
    if has_traffic {
      expect a_to_b("0901") == "a,b,3000,partial,ta,ta:silent tb:silent"
    } else {
      expect a_to_b("0901") is none
    }
  })
}

test "stopping just after a leap logs the minutes that got no tables, and publishes the open ones" {
  with_map(line_of_two, () => {
    wait_until(3630)  // 10:00:30
    process = start_worker()
    wait(100ms)  // The worker reads the clock each second, so it only sees the leap as it stops.
    move_clock(2h)
    expect stop(process) == 0 and process.stdout().count("published") == 6
    expect a_to_b("1155") is not none and a_to_b("1200") is not none
    expect process.stderr() == "120 minutes fell due at once with no traffic, and got no tables\n"
  })
}

test "stopping after the clock was set back publishes the later minutes that have traffic" {
  with_map(line_of_two, () => {
    process = start_worker()
    play_switch(1, 600)
    wait(5s)
    move_clock(0s - 4m)
    wait(5s)
    expect stop(process) == 0 and process.stderr() == ""
    for minute in 0..10 { expect a_to_b("090{minute}") == "a,b,60000,complete,ta," }
    expect a_to_b("0910") is none
  })
}

test "stopping with a full disk says how many tables were lost" {
  with_map(line_of_three, () => {
    process = start_worker("--wait 30s")
    set_disk_fault(:full)
    wait_until(40)
    expect stop(process) == 1
    expect process.stderr().ends_with("traffic: tables that weren't published: 2\n")
  })
}

test "stopping waits for a hung disk just once, and logs the tables that it doesn't try" {
  with_map(line_of_three, () => {
    process = start_worker("--wait 2m")
    DiskState.hung.begin()
    process.signal(:term)
    expect process.wait_for_exit(130s) == 1
    expect process.stderr().lines() == [
      "couldn't publish 2027-03-01T0858Z.csv: \"gave up waiting for the disk, and a change may have been made or may still happen\"",
      "couldn't publish 2027-03-01T0859Z.csv: the disk had hung",
      "couldn't publish 2027-03-01T0900Z.csv: the disk had hung",
      "traffic: tables that weren't published: 3",
    ]
  })
}

test "stopping publishes every open minute, even if that takes several minutes" {
  with_map(line_of_three, () => {
    process = start_worker("--wait 1h")
    play_switch(1, 80)
    set_disk_fault(:slow(2s))
    process.signal(:term)
    expect process.wait_for_exit(10m) == 0
    expect a_to_b("0900") == "a,b,60000,complete,top-a,"
  })
}

type OpenMinutes = Int where 2 <= it <= 40
type SyncSeconds = Int where 1 <= it <= 20

test "stopping always ends, and saves each open minute or counts it as unpublished" (
  open: OpenMinutes,
  sync_seconds: SyncSeconds,
  disk: DiskState,
  is_saving_already: Bool,
) {
  with_map(line_of_three, () => {
    process = start_worker("--wait {open - 1}m")
    if disk is :working { set_disk_fault(:slow(1s * sync_seconds)) } else { disk.begin() }
    wait_until(if is_saving_already { 62 } else { 58 })
    process.signal(:term)
    exit_code = process.wait_for_exit(if disk is :working { 1h } else { 3m })

    due = if is_saving_already { open + 1 } else { open }
    if disk is :working {
      expect exit_code == 0 and process.stdout().count("published") == due
    } else {
      expect exit_code == 1
      expect process.stderr().ends_with("traffic: tables that weren't published: {due}\n")
    }
  })
}

type LeapMinutes = Int where -20 <= it <= 20

test "whatever the clock and the disk do, each counted byte is saved or its table is logged" (
  leap: LeapMinutes,
  is_stopped_at_once: Bool,
  disk: DiskState,
) {
  with_map(line_of_two, () => {
    process = start_worker()
    play_switch(1, 200)
    wait(1s)
    disk.begin()
    move_clock(1m * leap)
    if not is_stopped_at_once { wait(2s) }
    process.signal(:term)
    expect process.wait_for_exit(5m) == if disk is :working { 0 } else { 1 }

    DiskState.working.begin()
    for minute, bytes in [60_000, 60_000, 60_000, 20_000] {
      if a_to_b("090{minute}") is some(row) {
        expect row.starts_with("a,b,{bytes},")
      } else {
        expect process.stderr().contains("couldn't publish 2027-03-01T090{minute}Z.csv")
      }
    }
  })
}
