// What a scene writes in building.json.

// `devices` is the name in the URLs of its thermostat and its valve.
pub data Entry { name: Text, devices: Text }

// Every apartment has the same timetable, of 20 degrees between `from` and `to` on each day. A
// field that's none is left out of the file.
pub data ConfigFile {
  site: Text,
  apartments: List<Entry>,
  from: Text,
  to: Text,
  rest: Int,
  overrun: Int,
  valve_wait: Int? = none,
  setback: Int? = none,
  exercise: Text? = none,  // as JSON
}

pub fn ConfigFile.text(self) -> Text {
  days = `["mon", "tue", "wed", "thu", "fri", "sat", "sun"]`
  setback = optional_field("setback_celsius", @setback.map(celsius => "{celsius}"))
  valve_wait = optional_field("valve_wait_minutes", @valve_wait.map(minutes => "{minutes}"))
  apartments = @apartments.map(each => """
    \{"name": "{each.name}", "thermostat": "{@site}/thermostat/{each.devices}",
     "valve": "{@site}/valve/{each.devices}", {setback}
     "timetable": [\{"days": {days}, "from": "{@from}", "to": "{@to}", "celsius": 20}]}
    """)
  """
    \{"boiler": "{@site}/boiler", "min_rest_minutes": {@rest}, "pump_overrun_minutes": {@overrun},
     {valve_wait} {optional_field("exercise", @exercise)} "apartments": [{apartments.join(", ")}]}
    """
}

fn optional_field(name: Str, value: Text?) -> Text {
  if value is some(text) { "\"{name}\": {text}," } else { "" }
}
