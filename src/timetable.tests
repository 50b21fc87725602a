fn periods(text: Str) -> List<Period> { json.decode<List<Period>>(text) }

fn at(text: Str) -> Moment { time.parse(text) else panic("that's a time") }

fn london() -> zone.Zone {
  zone.parse_posix("GMT0BST,M3.5.0/1,M10.5.0") else panic("that's a zone")
}

// 2027-03-01 is a Monday.
test "a period counts on its own days, from the day before until it ends" {
  mondays = periods(`[{"days": ["mon"], "from": "06:30", "to": "08:00", "celsius": 20.5}]`)
  span = Span { start: at("2027-03-01T06:30:00Z"), end: at("2027-03-01T08:00:00Z"), target: 20.5 }
  expect upcoming(mondays, london(), at("2027-02-27T23:59:59Z")).is_empty()
  expect upcoming(mondays, london(), at("2027-02-28T00:00:00Z")) == [span]
  expect upcoming(mondays, london(), at("2027-03-01T07:59:59Z")) == [span]
  expect upcoming(mondays, london(), at("2027-03-01T08:00:00Z")).is_empty()
}

test "a period can run past midnight into the next week" {
  sundays = periods(`[{"days": ["sun"], "from": "22:00", "to": "02:00", "celsius": 19}]`)
  expect upcoming(sundays, london(), at("2027-03-01T01:00:00Z"))
    == [Span { start: at("2027-02-28T22:00:00Z"), end: at("2027-03-01T02:00:00Z"), target: 19 }]
}

test "a period that ends when it starts lasts all day" {
  mondays = periods(`[{"days": ["mon"], "from": "00:00", "to": "00:00", "celsius": 19}]`)
  expect upcoming(mondays, london(), at("2027-03-01T12:00:00Z"))
    == [Span { start: at("2027-03-01T00:00:00Z"), end: at("2027-03-02T00:00:00Z"), target: 19 }]
}

test "periods follow the clocks when they change" {
  sundays = periods(`[{"days": ["sun"], "from": "01:30", "to": "07:00", "celsius": 19}]`)
  expect upcoming(sundays, london(), at("2027-03-27T12:00:00Z"))
    == [Span { start: at("2027-03-28T01:30:00Z"), end: at("2027-03-28T06:00:00Z"), target: 19 }]
  expect upcoming(sundays, london(), at("2027-10-30T12:00:00Z"))
    == [Span { start: at("2027-10-31T00:30:00Z"), end: at("2027-10-31T07:00:00Z"), target: 19 }]
}

fn turn_in_london(day: Weekday, time_of_day: Str, now: Str) -> Text? {
  weekly = json.decode<WeeklyTime>("\{\"day\": \"{day.name}\", \"at\": \"{time_of_day}\"}")
  weekly.in_last_minute(london(), at(now)).map(turn => time.format(turn))
}

test turn_in_london {
  :wed, "11:00", "2027-03-03T10:59:59Z"    => none
  :wed, "11:00", "2027-03-03T11:00:00Z"    => "2027-03-03T11:00:00.000Z"
  :wed, "11:00", "2027-03-03T11:00:59Z"    => "2027-03-03T11:00:00.000Z"
  :wed, "11:00", "2027-03-03T11:01:00Z"    => none
  :wed, "11:00", "2027-03-04T11:00:00Z"    => none
  :sun, "00:00", "2027-07-03T23:00:10Z"    => "2027-07-03T23:00:00.000Z"
  :sun, "23:59:50", "2027-03-08T00:00:10Z" => "2027-03-07T23:59:50.000Z"

  // The clocks skip this time in March, and repeat it in October.
  :sun, "01:30", "2027-03-28T00:30:10Z"    => none
  :sun, "01:30", "2027-03-28T01:30:10Z"    => "2027-03-28T01:30:00.000Z"
  :sun, "01:30", "2027-10-31T00:30:10Z"    => "2027-10-31T00:30:00.000Z"
  :sun, "01:30", "2027-10-31T01:30:10Z"    => none
}
