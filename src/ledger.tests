const march = YearMonth { year: 2027, month: 3 }
const april = YearMonth { year: 2027, month: 4 }

fn Ledger.read(edit self, fired_seconds: Size, after: Duration, month: YearMonth = march) -> Bool {
  @record(Reading { fired_seconds, at: Moment.epoch() + after }, month, ["Ada", "Bo", "Cy"])
}

fn Ledger.seconds(self, month: YearMonth = march) -> List<Int> {
  charged = @months.get(month) else return []
  charged.ticks.values().map(ticks => ticks / 60)
}

test "firing is charged to the payers, in the month of the reading" {
  var ledger = Ledger.new()
  expect ledger.read(5000, 0s) and ledger.seconds() == [0, 0, 0]

  ledger.set_payers(["Ada", "Cy"])
  expect ledger.read(5030, 30s)
  ledger.set_payers(["Cy"])
  expect ledger.read(5060, 60s) and ledger.read(5090, 90s, april)
  expect ledger.seconds() == [15, 0, 45] and ledger.seconds(april) == [0, 0, 30]
}

test "firing that the minder didn't order is shared by everyone" {
  var ledger = Ledger.new()
  expect ledger.read(0, 0s) and ledger.read(30, 30s) and ledger.seconds() == [10, 10, 10]

  ledger.set_payers(["Bo"])
  expect ledger.read(3330, 24h) and ledger.seconds() == [1010, 1310, 1010]
}

test "the payers' five minutes only begin again when they're chosen again" {
  var ledger = Ledger.new()
  ledger.set_payers(["Bo"])
  expect ledger.read(0, 0s) and ledger.read(240, 4m) and ledger.seconds() == [0, 240, 0]

  ledger = json.decode_saved<Ledger>(json.encode(ledger))
  expect ledger.read(330, 6m) and ledger.read(360, 7m) and ledger.seconds() == [20, 320, 20]

  ledger.set_payers(["Bo"])
  expect ledger.read(390, 8m) and ledger.seconds() == [20, 350, 20]
}

test "a ledger from before the payers' time was kept opens with its charges and its payers" {
  var ledger = json.decode_saved<Ledger>("""
    \{"months":\{"2027-03":\{"fired_seconds":60,"ticks":\{"Ada":3600,"Bo":0,"Cy":0}}},
     "last_reading":\{"fired_seconds":60,"at":"1970-01-01T00:00:00.000Z"},"payers":["Bo"]}
    """)
  expect ledger.read(390, 6m) and ledger.seconds() == [70, 310, 10]
}

test "a counter that jumps is charged to nobody" {
  jumped = each(0, 9000, 1 << 32)
  var ledger = Ledger.new()
  ledger.set_payers(["Bo"])
  expect ledger.read(5000, 0s) and not ledger.read(jumped, 30s)
  expect ledger.read(jumped + 30, 60s) and ledger.seconds() == [0, 30, 0]
}

test "the counter may run five minutes ahead of the time, and no more" {
  (gain, is_charged) = each((330, true), (331, false))
  var ledger = Ledger.new()
  expect ledger.read(0, 0s) and ledger.read(gain, 30s) == is_charged
}

test "an idle boiler's ledger is saved only hourly, and any other change at once" {
  var ledger = Ledger.new()
  expect ledger.read(0, 0s)
  first = ledger
  expect ledger.read(0, 59m) and not ledger.is_worth_saving(first)
  match each(0..4) {
    0 => expect ledger.read(0, 1h)
    1 => expect ledger.read(1, 59m)
    2 => expect ledger.read(0, 59m, april)
    else => ledger.set_payers(["Ada"])
  }

  expect ledger.is_worth_saving(first)
}

test "setting the date back loses no firing" {
  var ledger = Ledger.new()
  expect ledger.read(0, 0s) and ledger.read(30, -24h) and ledger.seconds() == [10, 10, 10]
}

test "a ledger whose charges don't add up can't be read" {
  var ledger = Ledger.new()
  expect ledger.read(0, 0s) and ledger.read(30, 30s)
  saved = json.encode(ledger)
  expect json.decode_saved<Ledger>(saved) == ledger
  expect json.decode_saved<Ledger>(saved.replace(`"Bo":600`, `"Bo":0`)) fails _
}
