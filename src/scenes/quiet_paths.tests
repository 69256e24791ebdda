// The rows that --min-bytes leaves out.
import server/scenarios { read_file, run_command, wait }
import /src/main {
  arguments, in_first_minute, nine_o_clock, report_until, start_worker, stop, wait_until, with_map,
}
import /src/maps { line_of_three, line_of_two, paired_fabric }
import /src/senders { Record }

with scenarios

// Returns none unless the table is there, with its header.
fn rows_at(time: Str) -> List<Text>? {
  csv = try read_file("out/2027-03-01T{time}Z.csv")
  (try csv.strip_prefix("from,to,bytes,status,witness,gaps\n")).lines().map(line => copy line)
}

test "--min-bytes has to be a whole number that isn't negative" {
  with_map(line_of_three, () => {
    failed = run_command(arguments("--min-bytes {each("-1", "1.5", "lots")}"))
    expect failed.exit_code == 2 and failed.stdout == "" and failed.stderr.contains("--min-bytes")
  })
}

test "--min-bytes leaves out the paths with less, whether a table is due or is saved on stopping" {
  (a_a, a_b) = ("a,a,0,complete,ta,", "a,b,6000,complete,ta,")
  (b_a, b_b) = ("b,a,999,complete,tb,", "b,b,1000,complete,tb,")
  (options, rows): (Str, List<Text>) = each(
    ("", [a_a, a_b, b_a, b_b]),
    ("--min-bytes 0", [a_a, a_b, b_a, b_b]),
    ("--min-bytes 1", [a_b, b_a, b_b]),
    ("--min-bytes 1000", [a_b, b_b]),
    ("--min-bytes 6001", []),
  )

  with_map(line_of_two, () => {
    process = start_worker("--wait 30s {options}")
    report_until(60, 1, [in_first_minute(1, 2, 6000), in_first_minute(2, 1, 1100)])
    report_until(60, 2, [
      in_first_minute(1, 2, 6200),
      in_first_minute(2, 1, 999),
      in_first_minute(2, 2, 1000),
    ])
    wait_until(89)
    expect rows_at("0900") is none

    if each(true, false) { expect stop(process) == 0 } else { wait_until(92) }
    expect rows_at("0900") == rows
    expect process.stdout().contains("published 2027-03-01T0900Z.csv") and process.stderr() == ""
  })
}

test "--min-bytes goes by the scaled bytes of each minute alone" {
  with_map(line_of_two, () => {
    _ = start_worker("--min-bytes 1000")
    record = Record { ..in_first_minute(1, 2, 15), end: nine_o_clock + 90_000 }
    report_until(120, 1, [record], sampling_rate: 100)
    report_until(120, 2, [])
    wait_until(422)
    expect rows_at("0900") == ["a,b,1000,complete,ta,"] and rows_at("0901") == []
  })
}

test "--min-bytes can be as large as a figure" {
  (min_bytes, pieces, bytes): (Str, Size, u64) =
    each(("5000000000", 1, 5_000_000_000), ("18446744073709551616", 4, 1 << 62))
  with_map(line_of_two, () => {
    _ = start_worker("--wait 30s --min-bytes {min_bytes}")
    report_until(60, 1, List.filled(pieces, in_first_minute(1, 2, bytes)))
    report_until(
      60,
      2,
      List.filled(pieces - 1, in_first_minute(2, 1, bytes)) + [in_first_minute(2, 1, bytes - 1)],
    )
    wait_until(92)
    expect rows_at("0900") == ["a,b,{min_bytes},complete,ta,"]
  })
}

test "--min-bytes goes by a group's sum, even if the group is a substitute" {
  (min_bytes, rows): (Int, List<Text>) = each(
    (1100, ["a,b,1100,substituted,b1+b2,s1:silent", "b,a,1200,complete,b1+b2,"]),
    (1101, ["b,a,1200,complete,b1+b2,"]),
  )

  with_map(paired_fabric.replace("group spines s1 s2", "link a1 a2"), () => {
    _ = start_worker("--wait 30s --min-bytes {min_bytes}")
    report_until(60, 3, [in_first_minute(1, 2, 400), in_first_minute(2, 1, 600)])
    report_until(60, 4, [in_first_minute(1, 2, 700), in_first_minute(2, 1, 600)])
    for id in [u32(1), 2, 6] { report_until(60, id, []) }
    wait_until(92)
    expect rows_at("0900") == rows
  })
}

test "a minute that's cut short by stopping doesn't look quiet" {
  with_map(line_of_two, () => {
    process = start_worker("--wait 30s --min-bytes 1000")
    report_until(5, 1, [Record { ..in_first_minute(1, 2, 500), end: nine_o_clock + 5000 }])
    wait(1s)
    expect stop(process) == 0
    expect rows_at("0900") == [
      "a,a,,missing,,ta:silent",
      "a,b,500,partial,ta,ta:silent tb:silent",
      "b,a,,missing,,tb:silent ta:silent",
      "b,b,,missing,,tb:silent",
    ]
  })
}
