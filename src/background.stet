// Runs a background task beside some work, and lets it find out when that work has ended.
import tasks

const ended = tasks.Notify.new()

// Provide a new one around each call of `run_beside`.
pub shared port Work = Progress

pub port type Progress { is_over: Bool = false }

pub fn Progress.new() -> Progress { Progress {} }

internal fn Progress.end(edit self) {
  @is_over = true
  ended.wake_all()
}

internal fn Progress.has_ended(self) -> Bool { @is_over }

// Dropping this ends the work, so it ends even if it fails.
unique type Running {} cleanup Work.end()

// Returns once both have ended. A cancel only reaches `work`, which may need the task while it's
// stopping. So the task has to end by itself, with the help of `until_work_ends`.
pub fn run_beside<R, E>(work: fn() -> R fails E, task: concurrent fn()) -> R {
  (outcome, _) = tasks.all(
    () => {
      _running = Running {}
      work()
    },
    () => tasks.uncanceled(forever, task),
  )

  outcome
}

// Cancels the step once the work has ended, and the step has had `grace` more.
pub fn until_work_ends<R>(grace: Duration = 0s, step: fn() -> R) -> R {
  tasks.cancel_when(step, () => {
    if ended.wait_until(() => Work.has_ended()) and grace > 0s { _ = tasks.sleep(grace) }
  })
}
