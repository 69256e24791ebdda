// Saves each minute's table as a file of its own.
import cores
import io
import tasks
import time
import ./folders
import ./minutes { Minute, start_of }
import ./setups { Setup }
import ./tables { ClosedMinute }

const retry_delay = 5s

// A disk that takes this long over one minute's table could never keep up, so it counts as hung.
const max_save_time = 2m

// Returns a name such as 2027-01-09T1005Z.csv.
pub fn file_name(minute: Minute) -> Text {
  start = Moment.from_ms(start_of(minute))
  clock = time.time_of_day(start)
  "{time.date(start)}T{clock.hour.zero_pad(2)}{clock.minute.zero_pad(2)}Z.csv"
}

pub type Outcome = published | failed | disk_hung

// Keeps trying until the table is saved. Once the task is canceled it tries at most once more.
pub fn publish(closed: ClosedMinute, setup: Setup) -> Outcome {
  // What's saved is this minute's table, whole.
  claim before io.Folder.save_new(_, _, contents, _, _) {
    contents == closed.expected_csv(setup.map, setup.witnesses, setup.min_bytes)
  }

  // It only counts as published once its name is safely on the disk.
  claim if result is :published { io.Folder.save_new returned _ or io.Folder.sync returned _ }

  // A large table takes a while to write out, and datagrams keep arriving meanwhile.
  csv = tasks.uncanceled(
    forever,
    () => cores.compute(
      () => Frozen.of(closed.to_csv(setup.map, setup.witnesses, setup.min_bytes))
    ),
  ) else panic("with no cancel and no deadline, the work is always finished")

  name = file_name(closed.minute)
  loop {
    is_last_try = tasks.is_canceled()
    is_new = tasks.uncanceled(max_save_time, () => folders.save(setup.folder, name, csv)) catch e {
      Log.line("couldn't publish {name}: {e}")
      has_hung = e is cores.Interrupted(_) | tasks.CancelReason(_)
      if has_hung and tasks.is_canceled() { return :disk_hung }
      if is_last_try { return :failed }
      _ = tasks.sleep(retry_delay)
      continue
    }

    if is_new {
      setup.output.announce("published {name}")
    } else {
      Log.line("kept {name}, which was already there")
    }

    return :published
  }
}
