// Reads a booking from the words of its command.
import error
import zone
import ./config { Config }
import ./diary { Kind, Request, Warmth }
import ./timetable { Degrees }

// Each failure says what's wrong with the words. `celsius` is none for time away.
pub data Wording { name: Text, celsius: Text?, from: Text?, until: Text }

pub fn Wording.request(self, building: Config, local: zone.Zone, now: Moment) -> Request {
  tenant = building.apartments.first_where(each => each.name == @name)
    else fail error.other("the config has no apartment named {@name}")
  kind: Kind = if @celsius is some(text) { :warm(read_warmth(text)) } else { :away }
  start = if @from is some(text) { read_time(text, local) } else { now.round_down(1m) }
  end = read_time(@until, local)
  if end <= now { fail error.other("--until has to be in the future") }
  if end <= start { fail error.other("--until has to be after --from") }
  Request { name: tenant.name, kind, start, end }
}

fn read_warmth(text: Str) -> Warmth {
  // A Decimal alone would also take 19.50 and 1e1.
  if Degrees.read(text) is some(degrees) and ("{degrees}" == text or "{degrees}" == "{text}.0") {
    if Warmth.of(degrees) is some(warmth) { return warmth }
  }

  fail error.other("{text} isn't a temperature from 5 to 30, with one decimal at most")
}

fn read_time(text: Str, local: zone.Zone) -> Moment {
  // The parser alone would take a time that has lost a digit.
  if zone.parse(diary.time_format, text) is some(parsed) and text.size == "2099-01-10T08:00".size {
    wall = parsed.local_time()
    return timetable.moment_at(local, wall.date, wall.time)
  }

  fail error.other("{text} isn't a time such as 2099-01-10T08:00")
}
