import time
import ./diary { Diary }

fn at(text: Str) -> Moment { time.parse(text) else panic("that's a time") }

const london = "GMT0BST,M3.5.0/1,M10.5.0"

// Returns the line that's printed for it, or why it's refused.
fn booked(words: Wording, time_zone: Str = london, now: Str = "2027-03-01T09:00:30Z") -> Text {
  local = zone.parse_posix(time_zone) else panic("that's a zone")
  ada = config.Apartment { name: "Ada", thermostat: "t", valve: "v", timetable: [] }
  request = words.request(Config { boiler: "b", apartments: [ada] }, local, at(now)) catch e {
    return "{e}"
  }

  var bookings = Diary.new()
  bookings.add(request).text(local)
}

fn away(from: Text?, until: Str) -> Wording { Wording { name: "Ada", celsius: none, from, until } }

test "a booking begins in the current minute, unless it says otherwise" {
  expect booked(away(none, "2027-03-01T09:01"))
    == "1 Ada: away from 2027-03-01T09:00 until 2027-03-01T09:01"
  expect booked(away("2020-07-01T00:00", "2027-07-01T18:30"))
    == "1 Ada: away from 2020-07-01T00:00 until 2027-07-01T18:30"
}

test "the end has to be after both the start and now" {
  expect booked(away("2027-03-01T08:00", "2027-03-01T09:00"), now: "2027-03-01T09:00:00Z")
    == "--until has to be in the future"
  expect booked(away(each<Str>("2099-01-10T08:00", "2099-01-10T08:01"), "2099-01-10T08:00"))
    == "--until has to be after --from"
}

test "a time in any other form is refused" {
  text = each<Str>(
    "",
    "2099-01-10",
    "2099-01-10 08:00",
    "2099-1-10T08:00",
    "2099-01-10T08:0",
    "2099-01-10T08:00:00",
    "2099-01-10T08:00Z",
    "2099-01-10T24:00",
    "2099-02-29T08:00",
  )
  words = each(away(text, "2100-01-01T00:00"), away(none, text))
  expect booked(words).ends_with(" isn't a time such as 2099-01-10T08:00")
}

test "a time that the clocks skip comes an hour later, and one that they repeat is its first turn" {
  expect booked(away("2027-03-28T01:30", "2027-03-28T03:00"))
    == "1 Ada: away from 2027-03-28T02:30 until 2027-03-28T03:00"
  expect booked(away("2027-03-28T01:30", "2027-03-28T02:15")) == "--until has to be after --from"
  expect booked(away(none, "2027-10-31T01:30"), now: "2027-10-31T01:10:00Z")
    == "--until has to be in the future"
}

test "the first and last times that can be written are kept in any zone" {
  expect booked(away("0000-01-01T00:00", "9999-12-31T23:59"), each("EST5", "JST-9", london))
    == "1 Ada: away from 0000-01-01T00:00 until 9999-12-31T23:59"
}

fn warmth(text: Str) -> Warmth? {
  read_warmth(text) catch _ { none }
}

test warmth {
  "5"     => 5
  "21.5"  => 21.5
  "30.0"  => 30
  "4.9"   => none
  "30.1"  => none
  "-19"   => none
  "19.55" => none
  "19.50" => none
  "1e1"   => none
  "warm"  => none
  ""      => none
}

test "a warm booking is printed with one decimal" {
  expect booked(Wording { ..away(none, "2027-03-01T12:00"), celsius: "19" })
    == "1 Ada: warm to 19.0 from 2027-03-01T09:00 until 2027-03-01T12:00"
}

test "a name has to be the config's, exactly" {
  name = each<Str>("Bo", "ada", "Ada ", "")
  expect booked(Wording { ..away(none, "2099-01-10T08:00"), name })
    .starts_with("the config has no apartment named ")
}
