// Keeps hold of the folder that --out names, even if that's moved, removed or replaced. Two workers
// in one folder would each hear only some of the switches, and race to publish.
import cores
import error
import io
import semaphore
import system
import tasks
import ./background { Progress, Work }

const check_interval = 1s

// A check that's stuck on a dead disk is given up, since --out may name another by then.
const max_check_time = 2m

// A lock stays with its folder when that's moved. So tables are saved through the open folder, and
// never by its name, which may lead to another worker's by then.
internal type Hold { folder: io.Folder, lock: io.Lock, identity: io.Stat }

type State =
  | unheld  // No folder has been taken yet, or --out has stopped naming it.
  | held(Hold)
  | lent(io.Stat)  // A save has the hold on this folder, which is still locked.

pub shared port OutFolder = Holder

pub port type Holder {
  // Only one task at a time may take a folder, or each could mistake the other for a second worker.
  turns: semaphore.Semaphore,
  state: State = :unheld,
}

pub fn Holder.new() -> Holder { Holder { turns: semaphore.Semaphore.new(1) } }

internal fn Holder.handle_turn(edit self, request: semaphore.Request) -> semaphore.Response {
  @turns.handle(request)
}

internal fn Holder.holds(self, folder: io.Stat) -> Bool {
  match @state {
    :unheld => false
    :held(hold) => hold.identity.is_same_file(folder)
    :lent(identity) => identity.is_same_file(folder)
  }
}

internal fn Holder.keep(edit self, take hold: Hold) { @state = :held(hold) }

// A hold that's on loan stays locked until it's given back.
internal fn Holder.let_go(edit self) { @state = :unheld }

internal fn Holder.lend(edit self) -> Hold {
  :held(hold) = replace(edit @state, :unheld) else panic("only one task saves, and it renews first")
  @state = :lent(hold.identity)
  hold
}

// If --out has named another folder meanwhile, this one is dropped, and so is unlocked.
internal fn Holder.give_back(edit self, take hold: Hold) {
  if @holds(hold.identity) { @keep(hold) }
}

// Fails if the folder can't be taken. Otherwise it's kept until `work` ends, even after a cancel.
pub fn hold_during<R, E>(out: Path, work: fn() -> R fails E) -> R {
  tasks.uncanceled(forever, () => renew(out))
  with Work = Progress.new() {
    background.run_beside(work, () => background.until_work_ends(() => keep_renewing(out)))
  }
}

// A check that fails isn't logged, since the next save will say why.
fn keep_renewing(out: Path) {
  while tasks.sleep(check_interval) is :woke {
    tasks.limit_waits(max_check_time, () => in_turn(() => renew(out))) catch _ {}
  }
}

fn in_turn<R: Any, E>(work: fn() -> R fails E | tasks.CancelReason) -> R {
  semaphore.with_permit_from(request => OutFolder.handle_turn(request), work)
}

// Makes sure that the folder that's held is the one that `out` now names.
fn renew(out: Path) {
  named = cores.without_blocking(() => io.stat(out))
  if named is some(folder) and OutFolder.holds(folder) { return }

  // Let go first, so that the old folder is free even if taking the new one fails or hangs.
  OutFolder.let_go()
  OutFolder.keep(cores.without_blocking(() => Hold.new(out)))
}

fn Hold.new(out: Path) -> Hold {
  claim if succeeds { io.Folder.lock returned _ }

  io.make_folders(out)
  folder = io.Folder.open_to_edit(out)
  lock = folder.lock(0s) catch io.Error { reason: :busy, .. } {
    fail error.other("another worker is publishing in {system.unquoted_line(folder.name)}")
  }

  identity = folder.stat() else fail folder.error("", :missing)
  Hold { folder, lock, identity }
}

// Returns false if the table was already there. A disk that hangs holds up only this task.
pub fn save(out: Path, name: Str, csv: Str) -> Bool {
  with_hold(out, hold => cores.without_blocking(() => hold.save(name, csv)))
}

type Outcome<R, E> = returned(R) | failed(E)

// Lends `step` the hold on the folder that `out` now names, and gives it back even if that fails.
fn with_hold<R: Owned, E>(out: Path, step: fn(Hold) -> R fails E) -> R {
  hold = in_turn(() => {
    renew(out)
    OutFolder.lend()
  })

  outcome = Outcome<R, E>.returned(step(hold)) catch e { :failed(e) }
  OutFolder.give_back(hold)
  match take outcome {
    :returned(value) => value
    :failed(e) => fail e
  }
}

fn Hold.save(self, name: Str, csv: Str) -> Bool {
  @folder.save_new(name, csv) catch io.Error { reason: :exists, .. } {
    // It's from an earlier worker, or from a try that failed before its name was on the disk.
    @folder.sync()
    return false
  }

  true
}
