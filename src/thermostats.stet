// Polls each thermostat in a task of its own, so that a slow one holds up nothing else.
import tasks
import ./devices
import ./faults
import ./timetable { Celsius }

const poll_interval = 1m

// A thermostat is silent once it has given no usable reading for this long.
const silence = 5m

// `awaited` is a thermostat that hasn't answered yet, early in a run.
pub type Sensor = reads(Celsius) | awaited | silent

data Reading { temperature: Celsius?, at: MonotonicTime }

pub shared port Readings = Board { post, sensor }

pub type Board { latest: List<Reading> }

pub fn Board.new(count: Size, started: MonotonicTime) -> Board {
  Board { latest: List.filled(count, Reading { temperature: none, at: started }) }
}

pub fn Board.post(edit self, index: Size, temperature: Celsius, now: MonotonicTime) {
  @latest[index] = Reading { temperature, at: now }
}

pub fn Board.sensor(self, index: Size, now: MonotonicTime) -> Sensor {
  require index < @latest.size
  claim (result is :silent) == (now - @latest[index].at >= 5m)

  reading = @latest[index]
  if now - reading.at >= silence { return :silent }
  if reading.temperature is some(temperature) { :reads(temperature) } else { :awaited }
}

// Runs until it's canceled.
pub fn poll(index: Size, name: Str, thermostat: devices.Thermostat) {
  loop {
    if faults.attempt("{name}'s thermostat", () => thermostat.read()) is some(temperature) {
      Readings.post(index, temperature, Clock.monotonic())
    }

    if tasks.sleep(poll_interval) is not :woke { return }
  }
}
