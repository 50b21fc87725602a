import time

// Day 0 is a Monday.
fn hour(day: Int, of_day: Int) -> Hour {
  Hour { start: Moment.epoch() + 24h * day + 1h * of_day, of_week: day % 7 * 24 + of_day }
}

fn Pattern.heat_in(self, day: Int, of_day: Int) -> Duration? {
  @usual_heat(hour(day, of_day), hour(day, of_day).start)
}

test "hours are counted in local time" {
  india = zone.parse_posix("IST-5:30") else panic("that's a zone")
  sunday_evening = time.parse("2027-02-28T18:45:10.500Z") else panic("that's a time")
  monday = hour_at(india, sunday_evening)
  expect monday.of_week == 0 and monday.start == time.parse("2027-02-28T18:30:00Z")
  expect hour_at(india, monday.start - 1s).of_week == 167
}

test "the same weekday is preferred, and then the nearest day before" {
  var pattern = Pattern {}
  expect pattern.heat_in(0, 7) is none

  pattern.record(hour(0, 7), 25m)
  pattern.record(hour(5, 7), 0s)
  expect pattern.heat_in(7, 7) == 25m and pattern.heat_in(8, 7) == 25m
  expect pattern.heat_in(6, 7) == 0s and pattern.heat_in(7, 8) is none

  // Monday's record is now too old, so Saturday's is the nearest.
  expect pattern.heat_in(9, 7) == 0s and pattern.heat_in(14, 7) is none
}

test "a record is used for eight days from the end of its hour, and not before it" {
  (age, heat) = each<(Duration, Duration?)>((-1s, none), (0s, 25m), (192h, 25m), (192h + 1s, none))
  var pattern = Pattern {}
  pattern.record(hour(0, 7), 25m)
  expect pattern.usual_heat(hour(4, 7), hour(0, 8).start + age) == heat
}
