// The landlord's description of the building.
import json { Json }
import settings
import system { Setting }
import ./plant { Timing }
import ./timetable { Celsius, Period, WeeklyTime }

pub const max_apartments = 6

pub type Name = Text where is_name(it), "must be one line of text, and not blank"

fn is_name(text: Str) -> Bool {
  not text.is_blank() and not text.char_list().any(c => c.is_unsafe_to_print() or c is '\n' | '\t')
}

type Minutes = Int where 1 <= it <= 24 * 60

pub data Apartment is Json {
  name: Name,
  thermostat: Setting,
  valve: Setting,
  setback_celsius: Celsius = 12,  // the target outside the timetable
  timetable: List<Period>,
}

pub data Config is Json {
  boiler: Setting,
  min_rest_minutes: Minutes = 10,
  pump_overrun_minutes: Minutes = 3,
  valve_wait_minutes: Minutes = 5,
  exercise: WeeklyTime? = none,
  apartments: List<Apartment>,
}
  where 1 <= apartments.size <= max_apartments, "there must be one to six apartments",
    are_distinct(apartments), "two apartments have the same name, thermostat or valve"

fn are_distinct(apartments: [Apartment]) -> Bool {
  every i in 0..apartments.size {
    apartments[..i].all(other => {
      other.name != apartments[i].name
        and plain_spelling(other.thermostat) != plain_spelling(apartments[i].thermostat)
        and plain_spelling(other.valve) != plain_spelling(apartments[i].valve)
    })
  }
}

// URLs that differ only in the case of the scheme or host, a default port or a slash at the end of
// the path get the same spelling. What isn't a URL is left as it is, for `devices` to refuse.
fn plain_spelling(address: Setting) -> Text {
  url = settings.parse_url(address) else return copy Str(address)
  parts = Url.raw_parts(url) else return copy Str(address)
  (some(scheme), some(host)) = (parts.scheme, parts.host) else return copy Str(address)
  port = parts.port else if scheme.equals_no_case_ascii("https") { 443 } else { 80 }
  var path = parts.path
  while path.strip_suffix("/") is some(shorter) { path = shorter }
  query = if parts.query is some(text) { "?{text}" } else { "" }
  "{scheme.lower_ascii()}://{host.lower_ascii()}:{port}{path}{query}"
}

pub fn Config.timing(self) -> Timing {
  claim result.min_rest == 1m * @min_rest_minutes
  claim result.pump_overrun == 1m * @pump_overrun_minutes
  claim result.valve_wait == 1m * @valve_wait_minutes

  Timing {
    min_rest: 1m * @min_rest_minutes,
    pump_overrun: 1m * @pump_overrun_minutes,
    valve_wait: 1m * @valve_wait_minutes,
  }
}
