// Helpers for the tests in scenes/, which has a file for each subject. They run the real main on a
// simulated network, disk and clock, which starts at 09:00.
import io
import sim
import tasks
import server/scenarios {
  CommandResult, DiskFault, HostProcess, main_host, power_loss, read_file, set_disk_fault,
  start_command, udp_connect_to, wait, write_bytes,
}
import ./maps { line_of_three, line_of_two }
import ./senders { Record, Sender }

with scenarios

pub const nine_o_clock = 1_803_891_600_000

// Runs the scene on a machine that has this wiring map in the file `map`.
pub fn with_map(map: Str, scene: fn()) {
  scenarios.run(main, autostart: false, files: [("map", map)], scene)
}

// A worker's command line.
pub fn arguments(options: Str = "", map: Str = "map", out: Str = "out", port: Int = 8090) -> Text {
  "--wiring {map} --listen 127.0.0.1:{port} --out {out} {options}".trim()
}

// What a command gives if it can't start.
pub fn refusal(message: Str) -> CommandResult {
  CommandResult { exit_code: 2, stderr: "traffic: {message}\n" }
}

// Returns a second later, once it's listening.
pub fn start_worker(options: Str = "") -> HostProcess {
  process = start_command(arguments(options))
  wait(1s)
  expect process.stdout().starts_with("listening on 127.0.0.1:8090")
  process
}

// Returns the exit code.
pub fn stop(process: HostProcess) -> Int? {
  process.signal(:term)
  process.wait_for_exit(1m)
}

// Waits until this many seconds after 09:00.
pub fn wait_until(seconds: Int) {
  wait(Moment.from_ms(nine_o_clock + seconds * 1000) - Clock.now())
}

pub fn send(switch: Sender, bytes: [u8]) {
  udp_connect_to("switch {switch.id}", 8090)
  _ = write_bytes("switch {switch.id}", bytes, 1ms)
}

// Reports 1,000 bytes a second from rack a to b, every 20 s from 09:00 until the given second. The
// layout is only sent after the first records.
pub fn play_switch(id: u32, until: Int) {
  var switch = Sender { id, started: nine_o_clock }
  for second in 20..=until by 20 {
    wait_until(second)
    end = nine_o_clock + second * 1000
    record = Record { from: 1, to: 2, bytes: 200, start: end - 20_000, end }
    send(switch, switch.records(end, [record]))
    if second == 40 { send(switch, switch.layout(end, sampling_rate: 100)) }
  }
}

pub fn in_first_minute(from: u8, to: u8, bytes: u64) -> Record {
  Record { from, to, bytes, start: nine_o_clock, end: nine_o_clock + 60_000 }
}

// Reports all that the switch saw from 09:00 until the given second.
pub fn report_until(second: Int, id: u32, records: [Record], sampling_rate: u32 = 1) {
  var switch = Sender { id, started: nine_o_clock }
  end = nine_o_clock + second * 1000
  wait_until(second)
  send(switch, switch.layout(end, sampling_rate, lag: second * 1000))
  send(switch, switch.records(end, records))
}

// Returns the row from a to b of a minute such as "0900", or none if it has no table.
pub fn a_to_b(time: Str) -> Text? { (try read_file("out/2027-03-01T{time}Z.csv")).lines()[2] }

// The simulator's slow disk isn't among these, since it stops every task whatever the program does.
pub type DiskState = working | full | broken | hung

pub fn DiskState.begin(self) {
  fault: DiskFault = match self {
    :working => :ok
    :full => :full
    :broken => :error
    :hung => :stalled("out")
  }

  set_disk_fault(fault, optional: true, checks_next_run: false)
}

test "while the disk is full, reports are still collected, and the tables follow later" {
  with_map(line_of_three, () => {
    process = start_worker("--wait 30s")
    set_disk_fault(:full)
    play_switch(1, 160)
    expect a_to_b("0900") is none and process.stderr().contains("couldn't publish")

    set_disk_fault(:ok)
    wait(6s)
    expect a_to_b(each("0900", "0901")) == "a,b,60000,complete,top-a,"
  })
}

test "while the disk hangs, reports are still collected, and the tables follow later" {
  with_map(line_of_three, () => {
    _ = start_worker("--wait 30s")
    set_disk_fault(:stalled("out"))
    play_switch(1, 300)

    set_disk_fault(:ok)
    wait(40s)
    for minute in 0..5 { expect a_to_b("090{minute}") == "a,b,60000,complete,top-a," }
  })
}

test "whatever the disk does meanwhile, the tables are whole once it works" (
  states: [DiskState; 6],
) {
  with_map(line_of_three, () => {
    process = start_worker("--wait 30s")
    _ = tasks.all(
      () => play_switch(1, 240),
      () => {
        for state in states {
          state.begin()
          wait(45s)
        }
      },
    )

    DiskState.working.begin()
    wait(10s)
    for minute in 0..4 { expect a_to_b("090{minute}") == "a,b,60000,complete,top-a," }
    expect stop(process) == 0
  })
}

test "when more than 60 tables are waiting for the disk, the reports wait too, and none is lost" {
  with_map(line_of_three, () => {
    _ = start_worker("--wait 30s")
    set_disk_fault(:full)
    play_switch(1, 65 * 60)

    set_disk_fault(:ok)
    wait(40s)
    for minute in 0..65 {
      expect a_to_b("{(9 + minute / 60).zero_pad(2)}{(minute % 60).zero_pad(2)}")
        == "a,b,60000,complete,top-a,"
    }
  })
}

test "whatever fails, a table is there in full or not at all, and stays as it was published" {
  with_map(line_of_three, () => {
    process = start_worker("--wait 30s")
    play_switch(1, 80)
    wait_until(89)
    simulate(() => wait(2s))
    seen = read_file("out/2027-03-01T0900Z.csv")
    was_announced = process.stdout().contains("published 2027-03-01T0900Z.csv")

    process.signal(:kill)
    _ = process.wait_for_exit(1m)
    power_loss()
    expect stop(start_worker("--wait 30s")) == 0

    now = read_file("out/2027-03-01T0900Z.csv")
    if was_announced { expect now is not none and now == seen }
    for csv in [seen, now] {
      if csv is some(text) { expect text.lines().size == 5 and text.ends_with("\n") }
    }
  })
}

type FolderChange = moved | removed | replaced

fn FolderChange.make(self) {
  main_host().run_function(() => {
    {
      if self is :removed { io.remove_tree("out") } else { io.rename("out", "old") }
      if self is :replaced { io.make_folders("out") }
    } catch e {
      panic("{e}")
    }
  })
}

fn tables_in(folder: Str) -> List<(Text, Text?)> {
  names = main_host().run_function(() => io.list_names("./{folder}") catch _ { [] })
  names.map(name => (copy name, read_file("{folder}/{name}")))
}

// Returns at 09:02, when the minutes up to 08:56 have been published.
fn report_first_minute() {
  report_until(60, 1, [in_first_minute(1, 2, 6000)])
  wait_until(122)
}

test "a worker whose folder is moved, removed or replaced holds the new one, and saves there" {
  with_map(line_of_two, () => {
    process = start_worker()
    report_first_minute()
    (change, saved) = (each(FolderChange.all), tables_in("out"))
    expect saved.size == 2
    change.make()
    wait(5s)
    second = start_command(arguments(port: 8091))
    wait(1s)
    expect second.exit_code() == 2
    expect second.stderr() == "traffic: another worker is publishing in out\n"

    expect stop(process) == 0 and process.stderr() == ""
    expect a_to_b("0900") == "a,b,6000,complete,ta," and a_to_b("0856") is none
    if change is not :removed { expect tables_in("old") == saved }
  })
}

test "if another worker gets the new folder first, nothing is saved there until it has gone" {
  with_map(line_of_two, () => {
    first = start_worker()
    report_first_minute()
    first.signal(:stop)
    FolderChange.moved.make()
    second = start_command(arguments("--wait 1h", port: 8091))
    wait(1s)
    first.signal(:cont)
    wait_until(190)
    expect first.stderr()
      .starts_with("couldn't publish 2027-03-01T0857Z.csv: another worker is publishing in out\n")

    if each(true, false) {
      expect stop(first) == 1 and first.stderr().contains("0900Z.csv: another worker is publishing")
      expect a_to_b("0857") is none and a_to_b("0900") is none and second.exit_code() is none
    } else {
      second.signal(:kill)
      wait(6s)
      expect a_to_b("0857") is not none
      expect stop(first) == 0 and a_to_b("0900") == "a,b,6000,complete,ta,"
    }
  })
}

// Takes the folder as another worker would, or returns none if it's held.
fn rival_in(folder: Str) -> io.Lock? {
  main_host().run_function(() => {
    io.make_folders("./{folder}") catch e { panic("{e}") }
    some(io.lock("./{folder}/", 0s)) catch _ { none }
  })
}

test "whenever a rival takes the folder, nothing is saved there, and no table goes unaccounted for" {
  with_map(line_of_three, () => {
    process = start_worker("--wait 30s")
    wait(500ms)
    operation = each(1..=60)
    (exit_code, rival) = sim.pause_at_file_operation(
      operation,
      1m,
      () => stop(process),
      _ => {
        FolderChange.moved.make()
        rival_in("out")
      },
    )

    if operation == 60 { expect rival is none }  // So no operation was left out.
    if rival is none { return }
    expect rival is some(some(_)) and tables_in("out") == []

    saved = tables_in("old")
    expect exit_code == if saved.size == 2 { 0 } else { 1 }
    for name in ["2027-03-01T0859Z.csv", "2027-03-01T0900Z.csv"] {
      expect saved.any(each => each.0 == name)
        != process.stderr().contains("couldn't publish {name}: another worker is publishing in out")
    }
  })
}

type Tenths = Int where 0 <= it < 100

test "whenever the folder changes, even while saves fail, the new one is held within five seconds" (
  change: FolderChange,
  is_retrying: Bool,
  tenths: Tenths,
) {
  with_map(line_of_three, () => {
    process = start_worker("--wait 30s")
    if is_retrying { set_disk_fault(:full) }
    wait_until(32)
    wait(100ms * tenths)
    set_disk_fault(:ok)
    change.make()
    wait(5s)
    expect rival_in("out") is none and rival_in("old") is not none

    expect stop(process) == 0 and a_to_b("0900") is not none
    was_removed = change is :removed and not is_retrying
    expect tables_in("old").size + tables_in("out").size == if was_removed { 1 } else { 2 }
  })
}
