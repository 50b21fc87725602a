// Logs when something stops working and when it's back, and not at every try in between.
import system
import tasks

pub shared port Faults = FaultList { set }

pub type FaultList { failing: Set<Text> }

pub fn FaultList.new() -> FaultList { FaultList { failing: Set() } }

// Returns whether that's news.
pub fn FaultList.set(edit self, subject: Str, is_failing: Bool) -> Bool {
  if @failing.has(subject) == is_failing { return false }
  if is_failing { @failing.add(subject) } else { @failing.swap_remove(subject) }
  true
}

// `problem` is none if the subject is working.
pub fn note(subject: Str, problem: LogLine?) {
  if not Faults.set(subject, problem is not none) { return }
  Log.line("{system.unquoted_line(subject)}: {problem else "working again"}")
}

// Returns none if the call fails.
pub fn attempt<T: Owned, E: Shown>(subject: Str, call: fn() -> T fails E) -> T? {
  answer = call() catch e {
    if not tasks.is_canceled() { note(subject, "{e}") }
    return none
  }

  note(subject, none)
  answer
}
