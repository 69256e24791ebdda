// Helpers for the tests in scenes/, which has a file for each subject. They run the real main on a
// simulated network, disk and clock, which starts at 09:00.
import server/scenarios {
  CommandResult, DiskFault, HostProcess, read_file, set_disk_fault, start_command, udp_connect_to,
  wait, write_bytes,
}
import ./senders { Record, Sender }

with scenarios

pub const nine_o_clock = 1_803_891_600_000

// Runs the scene on a machine that has this wiring map in the file `map`.
pub fn with_map(map: Str, scene: fn()) {
  scenarios.run(main, autostart: false, files: [("map", map)], scene)
}

// A worker's command line.
pub fn arguments(options: Str = "", map: Str = "map", out: Str = "out", port: Int = 8090) -> Text {
  "--wiring {map} --listen 127.0.0.1:{port} --out {out} {options}".trim()
}

// What a command gives if it can't start.
pub fn refusal(message: Str) -> CommandResult {
  CommandResult { exit_code: 2, stderr: "traffic: {message}\n" }
}

// Returns a second later, once it's listening.
pub fn start_worker(options: Str = "") -> HostProcess {
  process = start_command(arguments(options))
  wait(1s)
  expect process.stdout().starts_with("listening on 127.0.0.1:8090")
  process
}

// Returns the exit code.
pub fn stop(process: HostProcess) -> Int? {
  process.signal(:term)
  process.wait_for_exit(1m)
}

// Waits until this many seconds after 09:00.
pub fn wait_until(seconds: Int) {
  wait(Moment.from_ms(nine_o_clock + seconds * 1000) - Clock.now())
}

pub fn send(switch: Sender, bytes: [u8]) {
  udp_connect_to("switch {switch.id}", 8090)
  _ = write_bytes("switch {switch.id}", bytes, 1ms)
}

// Reports 1,000 bytes a second from rack a to b, every 20 s from 09:00 until the given second. The
// layout is only sent after the first records.
pub fn play_switch(id: u32, until: Int) {
  var switch = Sender { id, started: nine_o_clock }
  for second in 20..=until by 20 {
    wait_until(second)
    end = nine_o_clock + second * 1000
    record = Record { from: 1, to: 2, bytes: 200, start: end - 20_000, end }
    send(switch, switch.records(end, [record]))
    if second == 40 { send(switch, switch.layout(end, sampling_rate: 100)) }
  }
}

pub fn in_first_minute(from: u8, to: u8, bytes: u64) -> Record {
  Record { from, to, bytes, start: nine_o_clock, end: nine_o_clock + 60_000 }
}

// Reports all that the switch saw from 09:00 until the given second.
pub fn report_until(second: Int, id: u32, records: [Record], sampling_rate: u32 = 1) {
  var switch = Sender { id, started: nine_o_clock }
  end = nine_o_clock + second * 1000
  wait_until(second)
  send(switch, switch.layout(end, sampling_rate, lag: second * 1000))
  send(switch, switch.records(end, records))
}

// Returns the row from a to b of a minute such as "0900", or none if it has no table.
pub fn a_to_b(time: Str) -> Text? { (try read_file("out/2027-03-01T{time}Z.csv")).lines()[2] }

// The simulator's slow disk isn't among these, since it stops every task whatever the program does.
pub type DiskState = working | full | broken | hung

pub fn DiskState.begin(self) {
  fault: DiskFault = match self {
    :working => :ok
    :full => :full
    :broken => :error
    :hung => :stalled("out")
  }

  set_disk_fault(fault, optional: true, checks_next_run: false)
}
