// Saves in a task of its own, so that a slow or hung disk holds up nothing else.
import tasks
import ./faults
import ./ledger { Ledger }
import ./store { Learned, Store }

// With the devices' calls, this has to fit inside the life of a valve's confirmation.
const longest_wait = 5s

data Records { ledger: Ledger, learned: Learned }

pub shared port Saves = Outbox { post, pick_up, finish, is_done, changes }

// Only the latest records are worth saving, so they replace any that are still waiting.
pub type Outbox { waiting: Records? = none, is_saving: Bool = false, changed: tasks.Notify }

pub fn Outbox.new() -> Outbox { Outbox { changed: tasks.Notify.new() } }

fn Outbox.post(edit self, take records: Records) {
  @waiting = records
  @changed.wake_all()
}

fn Outbox.pick_up(edit self) -> Records? {
  @is_saving = @waiting is not none
  @waiting.take()
}

fn Outbox.finish(edit self) {
  @is_saving = false
  @changed.wake_all()
}

fn Outbox.is_done(self) -> Bool { @waiting is none and not @is_saving }

fn Outbox.changes(self) -> tasks.Notify { @changed }

// Waits a little for the save, which goes on afterward if it takes longer.
pub fn save(ledger: Ledger, learned: Learned) {
  Saves.post(Records { ledger, learned })
  is_done = Saves.changes().wait_until(longest_wait, () => Saves.is_done())
  if tasks.is_canceled() { return }
  faults.note("the disk", if is_done { none } else { "a save is taking over {longest_wait}" })
}

// Runs until it's canceled, and then gives the store back.
pub fn run(take store: Store) -> Store {
  while Saves.changes().wait_for_item(() => Saves.pick_up()) is :ok(records) {
    store.save(records.ledger, records.learned)
    Saves.finish()
  }

  store
}
