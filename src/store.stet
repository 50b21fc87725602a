// The files in the data folder. Each is replaced whole, so it can be read at any time.
import cores
import error
import io
import json { Json }
import ./apartment { Habits }
import ./config { Name }
import ./diary { Diary }
import ./faults
import ./ledger { Ledger }

pub data Learned { apartments: Map<Name, Habits> = Map() }
pub Learned is Json { is_saved = true }

// Keeps what each file holds, so that it's only written when it has changed.
pub type Store {
  pub readonly folder: Path,
  pub readonly ledger: Ledger,
  pub readonly learned: Learned,
}

pub fn Store.open(folder: Path) -> Store {
  learned = load<Learned>("{folder}/learned.json") else Learned {}
  Store { folder, ledger: read_ledger(folder) else Ledger.new(), learned }
}

pub fn read_ledger(folder: Path) -> Ledger? { load<Ledger>("{folder}/ledger.json") }

pub fn read_diary(folder: Path) -> Diary { load<Diary>("{folder}/bookings.json") else Diary.new() }

// The commands take turns at this, and the minder only reads. The change is on the disk for good
// when this returns.
pub fn change_diary<T: Owned, E>(folder: Path, change: fn(edit Diary) -> T fails E) -> T {
  claim if succeeds { io.save returned _ }

  // Bookings that can't be read are never written over.
  claim before save_diary(_, _, _) { read_diary returned _ }

  _lock = io.lock("{folder}/bookings.lock")
  var diary = read_diary(folder)
  before = json.encode(diary)
  outcome = change(edit diary)
  save_diary(folder, before, json.encode(diary))
  outcome
}

// A save can fail in its last sync, when the file has already been replaced. A disk that's failing
// couldn't save the old text again, so that's made ready first, and only has to be renamed.
fn save_diary(folder: Path, before: Str, after: Str) {
  file: Path = "{folder}/bookings.json"
  spare: Path = "{folder}/bookings.undo"
  io.remove(spare, durable: false)
  io.stage(file, before, at: spare)
  io.save(file, after) catch e {
    io.rename(spare, file, durable: false) catch _ {
      fail error.other("{e}, and the change couldn't be undone, so see what `bookings` lists")
    }

    fail e
  }

  // The change is made, so this mustn't fail it. The next one removes what's left.
  io.remove(spare, durable: false) catch _ {}
}

// Returns none if the file is missing. A damaged one is a failure, or the next save would erase it.
fn load<T: Json + Owned>(file: Path) -> T? {
  contents = io.read(file) catch io.Error { reason: :missing, .. } { return none }
  json.decode_saved<T>(contents) catch e { fail error.other("{file.display()} is damaged: {e}") }
}

// A failure is logged, and the next call tries again. The heating doesn't depend on the disk.
pub fn Store.save(edit self, latest: Ledger, learned: Learned) {
  if latest.is_worth_saving(@ledger)
      and write("the ledger", "{@folder}/ledger.json", json.encode(latest)) {
    @ledger = latest
  }

  if learned != @learned
      and write("what's learned", "{@folder}/learned.json", json.encode(learned)) {
    @learned = learned
  }
}

fn write(subject: Str, file: Path, text: Str) -> Bool {
  faults.attempt("saving {subject}", () => cores.without_blocking(() => io.save(file, text)))
    is not none
}
