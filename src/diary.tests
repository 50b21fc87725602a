fn hour(count: Int) -> Moment { Moment.epoch() + 1h * count }

// Each is time away, between two hours.
fn diary_of(stays: [(Int, Int)]) -> Diary {
  var diary = Diary.new()
  for (from, until) in stays {
    _ = diary.add(Request { name: "Ada", kind: :away, start: hour(from), end: hour(until) })
  }

  diary
}

fn Diary.listed(self, now: Moment) -> List<Int> { @standing(now).map(each => each.number) }

test "bookings are listed by start and then by number, until they end" {
  diary = diary_of([(5, 9), (2, 4), (5, 6), (1, 20)])
  expect diary.listed(hour(4) - 1ms) == [4, 2, 1, 3]
  expect diary.listed(hour(4)) == [4, 1, 3]
  expect diary.listed(hour(20)).is_empty()
}

test "a saved diary that has lost a booking isn't read, since its next number would be a repeat" {
  saved = json.encode(diary_of([(1, 2), (3, 4)]))
  expect json.decode_saved<Diary>(saved).listed(hour(0)) == [1, 2]
  expect json.decode_saved<Diary>(saved.replace(`"number":2`, `"number":3`)) fails _
  expect json.decode_saved<Diary>("\{}") fails _
}
