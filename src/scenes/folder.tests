// A worker whose folder is moved, removed or replaced, or is taken by another worker.
import io
import sim
import server/scenarios { main_host, read_file, run_command, set_disk_fault, start_command, wait }
import /src/main {
  a_to_b, arguments, refusal, in_first_minute, report_until, start_worker, stop, wait_until,
  with_map,
}
import /src/maps { line_of_three, line_of_two }

with scenarios

// Changes the files as another program would.
fn change_files(change: concurrent fn() fails io.Error) {
  main_host().run_function(() => {
    change() catch e { panic("{e}") }
  })
}

type FolderChange = moved | removed | replaced

fn FolderChange.make(self) {
  change_files(() => {
    if self is :removed { io.remove_tree("out") } else { io.rename("out", "old") }
    if self is :replaced { io.make_folders("out") }
  })
}

fn tables_in(folder: Str) -> List<(Text, Text?)> {
  names = main_host().run_function(() => io.list_names("./{folder}") catch _ { [] })
  names.map(name => (copy name, read_file("{folder}/{name}")))
}

// Takes the folder as another worker would, or returns none if it's held.
fn rival_in(folder: Str) -> io.Lock? {
  main_host().run_function(() => {
    io.make_folders("./{folder}") catch e { panic("{e}") }
    some(io.lock("./{folder}/", 0s)) catch _ { none }
  })
}

// Returns at 09:02, when the minutes up to 08:56 have been published.
fn report_first_minute() {
  report_until(60, 1, [in_first_minute(1, 2, 6000)])
  wait_until(122)
}

test "a worker whose folder is moved, removed or replaced holds the new one, and saves there" {
  with_map(line_of_two, () => {
    process = start_worker()
    report_first_minute()
    (change, saved) = (each(FolderChange.all), tables_in("out"))
    expect saved.size == 2
    change.make()
    wait(5s)
    second = start_command(arguments(port: 8091))
    wait(1s)
    expect second.exit_code() == 2
    expect second.stderr() == "traffic: another worker is publishing in out\n"

    expect stop(process) == 0 and process.stderr() == ""
    expect a_to_b("0900") == "a,b,6000,complete,ta," and a_to_b("0856") is none
    if change is not :removed { expect tables_in("old") == saved }
  })
}

test "a folder that's moved away and then back is held again" {
  with_map(line_of_two, () => {
    process = start_worker()
    report_first_minute()
    wait_until(130)
    FolderChange.moved.make()
    wait(6s)
    change_files(() => {
      io.remove_tree("out")
      io.rename("old", "out")
    })

    wait(6s)
    expect run_command(arguments(port: 8091)) == refusal("another worker is publishing in out")
    expect stop(process) == 0 and a_to_b("0900") == "a,b,6000,complete,ta,"
  })
}

test "if a file takes the folder's name, nothing is saved, and the log names each table" {
  with_map(line_of_two, () => {
    process = start_worker()
    report_first_minute()
    wait_until(130)
    saved = tables_in("out")
    process.signal(:stop)  // Otherwise it could make the folder again before the file is there.
    change_files(() => {
      io.rename("out", "old")
      io.save("out", "a file\n")
    })

    process.signal(:cont)
    wait(6s)
    expect rival_in("old") is not none
    expect stop(process) == 1
    lines = ["0857", "0858", "0859", "0900", "0901", "0902"].map(
      time => "couldn't publish 2027-03-01T{time}Z.csv: \"out\": it isn't a folder\n"
    )
    expect process.stderr() == lines.join("") + "traffic: tables that weren't published: 6\n"
    expect read_file("out") == "a file\n" and tables_in("old") == saved
  })
}

test "if another worker gets the new folder first, nothing is saved there until it has gone" {
  with_map(line_of_two, () => {
    first = start_worker()
    report_first_minute()
    first.signal(:stop)
    FolderChange.moved.make()
    second = start_command(arguments("--wait 1h", port: 8091))
    wait(1s)
    first.signal(:cont)
    wait_until(190)
    expect first.stderr()
      .starts_with("couldn't publish 2027-03-01T0857Z.csv: another worker is publishing in out\n")

    if each(true, false) {
      expect stop(first) == 1 and first.stderr().contains("0900Z.csv: another worker is publishing")
      expect a_to_b("0857") is none and a_to_b("0900") is none and second.exit_code() is none
    } else {
      second.signal(:kill)
      wait(6s)
      expect a_to_b("0857") is not none
      expect stop(first) == 0 and a_to_b("0900") == "a,b,6000,complete,ta,"
    }
  })
}

test "whenever a rival takes the folder, nothing is saved there, and no table goes unaccounted for" {
  with_map(line_of_three, () => {
    process = start_worker("--wait 30s")
    wait(500ms)
    operation = each(1..=60)
    (exit_code, rival) = sim.pause_at_file_operation(
      operation,
      1m,
      () => stop(process),
      _ => {
        FolderChange.moved.make()
        rival_in("out")
      },
    )

    if operation == 60 { expect rival is none }  // So no operation was left out.
    if rival is none { return }
    expect rival is some(some(_)) and tables_in("out") == []

    saved = tables_in("old")
    expect exit_code == if saved.size == 2 { 0 } else { 1 }
    for name in ["2027-03-01T0859Z.csv", "2027-03-01T0900Z.csv"] {
      expect saved.any(each => each.0 == name)
        != process.stderr().contains("couldn't publish {name}: another worker is publishing in out")
    }
  })
}

type Tenths = Int where 0 <= it < 100

test "whenever the folder changes, even while saves fail, the new one is held within five seconds" (
  change: FolderChange,
  is_retrying: Bool,
  tenths: Tenths,
) {
  with_map(line_of_three, () => {
    process = start_worker("--wait 30s")
    if is_retrying { set_disk_fault(:full) }
    wait_until(32)
    wait(100ms * tenths)
    set_disk_fault(:ok)
    change.make()
    wait(5s)
    expect rival_in("out") is none and rival_in("old") is not none

    expect stop(process) == 0 and a_to_b("0900") is not none
    was_removed = change is :removed and not is_retrying
    expect tables_in("old").size + tables_in("out").size == if was_removed { 1 } else { 2 }
  })
}
