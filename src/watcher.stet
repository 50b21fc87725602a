// Reads the bookings in a task of its own, so that a slow or hung disk holds up nothing else.
import cores
import tasks
import ./diary { Diary }
import ./faults
import ./store

// With the wait for the next round, these come to a minute.
const poll_interval = 10s
const longest_read = 20s

const subject = "reading the bookings"

pub shared port Diaries = Inbox { post, pick_up }

// Only the latest reading matters, so it replaces any that's still waiting.
pub type Inbox { waiting: Diary? = none }

pub fn Inbox.new() -> Inbox { Inbox {} }

fn Inbox.post(edit self, take latest: Diary) { @waiting = latest }

pub fn Inbox.pick_up(edit self) -> Diary? { @waiting.take() }

// Runs until it's canceled. Bookings that can't be read aren't posted, so the last ones still hold.
pub fn run(folder: Path) {
  loop {
    (found, _) = tasks.race(
      () => faults.attempt(subject, () => cores.without_blocking(() => store.read_diary(folder))),
      () => report_if_late(),
    )
    if found is some(latest) { Diaries.post(latest) }
    if tasks.sleep(poll_interval) is not :woke { return }
  }
}

// It never ends the race, since each read that's given up would keep a thread until the disk is
// back.
fn report_if_late() {
  if tasks.sleep(longest_read) is not :woke { return }
  faults.note(subject, "it's taking over {longest_read}")
  _ = tasks.sleep(forever)
}
