import exec { FakeExec, FakeStreams, Script, ScriptStep, Scripts }

with Log, Unwritten = Backlog.new(), Exec, Scripts = FakeExec.new(), Net = FakeStreams.new()

// Returns all that a reader with this script gets. Its pipe holds 64 KB.
fn read_by(steps: List<ScriptStep>, work: fn()) -> List<Text> {
  Exec.register("reader", Script { steps })
  start = exec.Start { input: :pipe, input_permit: exec.any_input() }
  :started(reader) = exec.start("reader", start) else panic("it has a script")
  with Work = Progress.new() {
    background.run_beside(work, () => write_all(Exec.stream(reader, :input)))
  }

  Exec.stdin_of(0).lines().map(line => copy line)
}

fn numbered(from: Int, to: Int) -> List<Text> {
  List.filled_by(to - from, index => "this is line number {from + index}")
}

fn log_numbered(from: Int, to: Int) {
  for number in from..to { Log.line("this is line number {number}") }
}

test "a log that's read again gets the lines that were kept, how many weren't, and then new ones" {
  lines = read_by([:sleep(1h), :read_to_end], () => {
    log_numbered(0, 10_007)
    _ = tasks.sleep(2h)
    Log.line("later")
  })

  expect lines == numbered(0, 10_000) + ["7 lines dropped while the log was unread", "later"]
}

test "at the end, a slow reader gets every line, however long that takes in all" {
  var steps = List<ScriptStep>()
  for number in 1000..10_000 by 1000 {
    steps.append([:sleep(4s), :read_until("number {number}\n")])
  }

  expect read_by(steps + [:read_to_end], () => log_numbered(0, 10_000)) == numbered(0, 10_000)
}

test "at the end, a reader that has stopped is given up on after five seconds" {
  began = Clock.monotonic()
  _ = read_by([:sleep(1h)], () => log_numbered(0, 10_000))
  expect 5s <= Clock.monotonic() - began < 1m
}

type Few = Int where 0 <= it <= 4
data Burst { logged: Few, written: Few }

test "when the backlog is nearly full, each line is written or counted, in its place" (
  bursts: [Burst; 6],
) {
  var backlog = Backlog.new(), lines = List<Text>(), total = 9998
  for number in 0..total { backlog.add("{number}") }
  for burst in bursts {
    for _ in 0..burst.logged {
      backlog.add("{total}")
      total += 1
    }

    for _ in 0..burst.written { lines.push(backlog.next() else panic("there are thousands")) }
  }

  while backlog.next() is some(line) { lines.push(line) }

  var expected = 0
  for line in lines {
    if line.cut(' ') is (count, some(_)) {
      expected += count.to_int() else panic("it begins with how many were dropped")
    } else {
      expect line == "{expected}"
      expected += 1
    }
  }

  expect expected == total
}
