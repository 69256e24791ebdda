// Saves each minute's table as a file of its own.
import cores
import io
import time
import ./minutes { Minute, start_of }
import ./tables { ClosedMinute }
import ./wiring { Wiring }
import ./witnesses { Witnesses }

// Returns a name such as 2027-01-09T1005Z.csv.
fn file_name(minute: Minute) -> Text {
  start = Moment.from_ms(start_of(minute))
  clock = time.time_of_day(start)
  "{time.date(start)}T{clock.hour.zero_pad(2)}{clock.minute.zero_pad(2)}Z.csv"
}

pub fn publish(folder: Path, closed: ClosedMinute, map: Wiring, witnesses: Witnesses) {
  // A large table takes a while to write out, and datagrams keep arriving meanwhile.
  csv = cores.compute(() => Frozen.of(closed.to_csv(map, witnesses))) else fail NoAnswer {}
  name = file_name(closed.minute)
  io.save_new("{folder}/{name}", csv) catch io.Error { reason: :exists, .. } {
    return Log.line("kept {name}, which was already there")
  }

  Console.print("published {name}")
}
