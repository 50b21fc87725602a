// One apartment's side of the heating: what it needs now.
import zone
import ./config
import ./demand { Need, Room }
import ./thermostats { Sensor }
import ./timetable { Span }

pub fn need(
  settings: config.Apartment,
  sensor: Sensor,
  is_calling: Bool,
  local: zone.Zone,
  now: Moment,
) -> Need {
  :reads(temperature) = sensor else return :satisfied
  var spans = timetable.upcoming(settings.timetable, local, now)
  spans.push(Span { start: now, end: now + 24h, target: settings.setback_celsius })
  demand.need(Room { temperature, is_calling }, spans, now, _ => 0s)
}
