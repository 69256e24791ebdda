// A running worker whose disk fills up, fails or hangs.
import tasks
import server/scenarios { power_loss, read_file, set_disk_fault, wait }
import /src/main { DiskState, a_to_b, play_switch, start_worker, stop, wait_until, with_map }
import /src/maps { line_of_three }

with scenarios

test "while the disk is full, reports are still collected, and the tables follow later" {
  with_map(line_of_three, () => {
    process = start_worker("--wait 30s")
    set_disk_fault(:full)
    play_switch(1, 160)
    expect a_to_b("0900") is none and process.stderr().contains("couldn't publish")

    set_disk_fault(:ok)
    wait(6s)
    expect a_to_b(each("0900", "0901")) == "a,b,60000,complete,top-a,"
  })
}

test "while the disk hangs, reports are still collected, and the tables follow later" {
  with_map(line_of_three, () => {
    _ = start_worker("--wait 30s")
    set_disk_fault(:stalled("out"))
    play_switch(1, 300)

    set_disk_fault(:ok)
    wait(40s)
    for minute in 0..5 { expect a_to_b("090{minute}") == "a,b,60000,complete,top-a," }
  })
}

test "whatever the disk does meanwhile, the tables are whole once it works" (
  states: [DiskState; 6],
) {
  with_map(line_of_three, () => {
    process = start_worker("--wait 30s")
    _ = tasks.all(
      () => play_switch(1, 240),
      () => {
        for state in states {
          state.begin()
          wait(45s)
        }
      },
    )

    DiskState.working.begin()
    wait(10s)
    for minute in 0..4 { expect a_to_b("090{minute}") == "a,b,60000,complete,top-a," }
    expect stop(process) == 0
  })
}

test "when more than 60 tables are waiting for the disk, the reports wait too, and none is lost" {
  with_map(line_of_three, () => {
    _ = start_worker("--wait 30s")
    set_disk_fault(:full)
    play_switch(1, 65 * 60)

    set_disk_fault(:ok)
    wait(40s)
    for minute in 0..65 {
      expect a_to_b("{(9 + minute / 60).zero_pad(2)}{(minute % 60).zero_pad(2)}")
        == "a,b,60000,complete,top-a,"
    }
  })
}

test "whatever fails, a table is there in full or not at all, and stays as it was published" {
  with_map(line_of_three, () => {
    process = start_worker("--wait 30s")
    play_switch(1, 80)
    wait_until(89)
    simulate(() => wait(2s))
    seen = read_file("out/2027-03-01T0900Z.csv")
    was_announced = process.stdout().contains("published 2027-03-01T0900Z.csv")

    process.signal(:kill)
    _ = process.wait_for_exit(1m)
    power_loss()
    expect stop(start_worker("--wait 30s")) == 0

    now = read_file("out/2027-03-01T0900Z.csv")
    if was_announced { expect now is not none and now == seen }
    for csv in [seen, now] {
      if csv is some(text) { expect text.lines().size == 5 and text.ends_with("\n") }
    }
  })
}
