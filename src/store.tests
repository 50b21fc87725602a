import system { FakeDisk }
import ./faults { FaultList, Faults }

with Fs, Disk, FileInfo, FileControl = FakeDisk.new(), Faults = FaultList.new()

const learned = Learned { apartments: Map.of_pairs([("Ada", Habits { pace: 600 })]) }

fn ledger_with_payer() -> Ledger {
  var latest = Ledger.new()
  latest.set_payers(["Ada"])
  latest
}

fn empty_store() -> Store {
  io.make_folders("data")
  Store.open("data")
}

test "a save that fails is tried again, though nothing more has changed" {
  var store = empty_store()
  Fs.free_bytes = 0
  store.save(ledger_with_payer(), learned)
  expect not io.exists("data/ledger.json") and not io.exists("data/learned.json")

  Fs.free_bytes = 1_000_000
  store.save(ledger_with_payer(), learned)
  reopened = Store.open("data")
  expect reopened.ledger == ledger_with_payer() and reopened.learned == learned
}

test "what hasn't changed isn't written again" {
  var store = empty_store()
  store.save(ledger_with_payer(), learned)
  io.remove("data/ledger.json")
  io.remove("data/learned.json")
  store.save(ledger_with_payer(), learned)
  expect io.list_names("data").is_empty()
}

test "a file that can't be read isn't taken for a missing one" {
  var store = empty_store()
  store.save(ledger_with_payer(), learned)
  Fs.denied = [each("data/ledger.json", "data/learned.json")]
  expect Store.open("data") fails _
}
