import ./usage { Payers }

fn minutes_for(shares: List<Size>) -> List<Int> { whole_minutes(shares) }

test minutes_for {
  []                       => []
  [3599]                   => [0]
  [1200, 1200, 1200]       => [1, 0, 0]
  [0, 1000, 2600]          => [0, 0, 1]
  [7200, 3000, 6600, 1200] => [2, 1, 2, 0]
}

test "a statement lines up its names and minutes" {
  var month = Usage.new()
  month.charge(6000, ["Zoë", "Bo", "Cy"])
  month.charge(59, ["Bo"])
  month.charge(0, ["Di"])
  expect divide(month).text(time.YearMonth { year: 2027, month: 3 }) == """
    Boiler minutes for 2027-03
    Zoë           33
    Bo            34
    Cy            33
    Di             0
    Total fired  100

    """
}

test "each charge is within a minute of an equal division" (firings: List<(u16, [Bool; 6])>) {
  var month = Usage.new(), exact = Map<Text, F64>(), total = 0
  for (seconds, is_open) in firings {
    payers = Payers.of([0, 1, 2, 3, 4, 5].filter(i => is_open[i]).map(i => "{i}")) else continue
    month.charge(seconds, payers)
    total += seconds
    for name in payers {
      exact.get_or_insert(name, 0.0) += F64(seconds) / 60.0 / F64(payers.size)
    }
  }

  statement = divide(month)
  expect statement.minutes.sum() == total / 60 and statement.names == exact.keys()
  for index, share in exact.values() { expect (F64(statement.minutes[index]) - share).abs() < 1.0 }
}
