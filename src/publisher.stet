// Saves each minute's table as a file of its own.
import cores
import io
import tasks
import time
import ./folders
import ./minutes { Minute, start_of }
import ./setups { Setup }
import ./tables { ClosedMinute }

const retry_delay = 5s

// A disk that takes this long over one minute's table could never keep up, so it counts as hung.
const max_save_time = 2m

// Returns a name such as 2027-01-09T1005Z.csv.
fn file_name(minute: Minute) -> Text {
  start = Moment.from_ms(start_of(minute))
  clock = time.time_of_day(start)
  "{time.date(start)}T{clock.hour.zero_pad(2)}{clock.minute.zero_pad(2)}Z.csv"
}

pub type Publisher {
  setup: read Setup,
  // A worker that's stopping doesn't wait for a hung disk again with each table.
  has_given_up_on_disk: Bool = false,
}

pub fn Publisher.new(setup: Setup) -> Publisher { Publisher { setup } }

// Keeps trying until the table is saved. Once the task is canceled it tries at most once more, and
// returns false if the table had to be given up.
pub fn Publisher.publish(edit self, closed: ClosedMinute) -> Bool {
  // What's saved is this minute's table, whole.
  claim before io.Folder.save_new(_, _, contents, _, _) {
    setup = old @setup
    contents == closed.expected_csv(setup.map, setup.witnesses, setup.min_bytes)
  }

  // It only counts as published once its name is safely on the disk.
  claim if result { io.Folder.save_new returned _ or io.Folder.sync returned _ }

  name = file_name(closed.minute)
  if @has_given_up_on_disk {
    log_failure(name, "the disk had hung")
    return false
  }

  // A large table takes a while to write out, and datagrams keep arriving meanwhile.
  csv = tasks.uncanceled(forever, () => cores.compute(() => {
    Frozen.of(closed.to_csv(@setup.map, @setup.witnesses, @setup.min_bytes))
  })) else panic("with no cancel and no deadline, the work is always finished")

  loop {
    is_last_try = tasks.is_canceled()
    is_new = tasks.uncanceled(max_save_time, () => folders.save(@setup.folder, name, csv)) catch e {
      log_failure(name, "{e}")
      has_hung = e is cores.Interrupted(_) | tasks.CancelReason(_)
      @has_given_up_on_disk = has_hung and tasks.is_canceled()
      if @has_given_up_on_disk or is_last_try { return false }
      _ = tasks.sleep(retry_delay)
      continue
    }

    if is_new {
      @setup.output.announce("published {name}")
    } else {
      Log.line("kept {name}, which was already there")
    }

    return true
  }
}

fn log_failure(name: Str, reason: LogLine) { Log.line("couldn't publish {name}: {reason}") }
