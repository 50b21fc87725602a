// The control loop. Each round chooses the apartments to heat, calls every valve and the boiler at
// once, and then gives the boiler its order.
import system
import tasks
import zone
import ./apartment { Apartment, Habits, Observation }
import ./config { Config }
import ./demand { Demand }
import ./devices
import ./faults { FaultList, Faults }
import ./pattern
import ./plant { Plant }
import ./thermostats { Board, Readings }
import ./valve { Call }

const round_interval = 30s

// How long stopping may take: one order that's in doubt has to expire, and then one more is sent.
pub const shutdown_time = valve.order_lifetime + 20s

type Minder {
  apartments: List<Apartment>,
  local: zone.Zone,
  plant: Plant,
  boiler: devices.Boiler,
  valves: List<devices.Valve>,
  wanted: List<Bool>,
}

// Minds the building until it's canceled, and then stops the boiler.
pub fn run(building: Config, local: zone.Zone) {
  sensors = building.apartments.map(each => devices.Thermostat.new(each.thermostat))
  valves = building.apartments.map(each => devices.Valve.new(each.valve))
  count = building.apartments.size
  started = Clock.monotonic()
  timing = building.timing()
  var minder = Minder {
    apartments: building.apartments.map(each => Apartment.new(each, Habits {}, timing.valve_wait)),
    local,
    plant: Plant.new(timing, count, started),
    boiler: devices.Boiler.new(building.boiler, timing.pump_overrun),
    valves,
    wanted: List.filled(count, false),
  }

  Log.line("started, and resting the boiler for {building.min_rest_minutes} minutes")
  with Readings = Board.new(count, started), Faults = FaultList.new() {
    tasks.cancel_when(
      () => minder.run_rounds(),
      () => tasks.each_index(count, index => {
        thermostats.poll(index, building.apartments[index].name, sensors[index])
      }),
    )
    tasks.uncanceled(shutdown_time, () => minder.shut_down())
  }
}

fn Minder.run_rounds(edit self) {
  loop {
    began = Clock.monotonic()
    @learn()
    @choose_apartments()
    @call_devices()
    if tasks.is_canceled() { return }
    @order_boiler()
    if tasks.sleep(began + round_interval - Clock.monotonic()) is not :woke { return }
  }
}

fn Minder.learn(edit self) {
  now = Clock.monotonic()
  hour = pattern.hour_at(@local, Clock.now())
  is_firing = @plant.burner.phase is :firing(_)
  for index, edit each in @apartments {
    was_heated = is_firing and @plant.valves[index].confirmed_at is not none
    each.observe(Observation { at: now, hour, sensor: Readings.sensor(index, now), was_heated })
  }
}

fn Minder.choose_apartments(edit self) {
  now = Clock.monotonic()
  var demands = List<Demand>()
  for index, each in @apartments {
    need = each.need(Readings.sensor(index, now), @wanted[index], @local, Clock.now())
    is_valve_stuck = @plant.valves[index].is_stuck(@plant.timing.valve_wait, now)
    faults.note(
      "{each.settings.name}'s heating",
      if is_valve_stuck { "the valve hasn't opened" } else { none },
    )
    demands.push(Demand { need, is_valve_stuck })
  }

  @wanted = demand.combine(demands)
}

fn Minder.call_devices(edit self) {
  began = Clock.monotonic()
  orders = List.filled_by(@valves.size, index => @plant.valve_order(index, @wanted, began))
  (report, says_open) = tasks.all(
    () => faults.attempt("the boiler", () => @boiler.read()),
    () => tasks.map_index(orders.size, index => @drive_valve(index, orders[index])),
  )

  call = Call { began, ended: Clock.monotonic() }
  for index, order in orders { @plant.record_valve(index, order, says_open[index], call) }
  if report is some(heard) { @plant.observe_boiler(heard, call) }
}

// Returns whether the valve says that it's open.
fn Minder.drive_valve(self, index: Size, order: valve.Order) -> Bool {
  if order is :leave { return false }
  subject = "{@apartments[index].settings.name}'s valve"
  faults.attempt(subject, () => @valves[index].drive(order is :open)) == true
}

// Nothing slow may come between choosing an order and sending it.
fn Minder.order_boiler(edit self) {
  was_firing = @plant.burner.phase is :firing(_)
  began = Clock.monotonic()
  order = @plant.boiler_order(@wanted, began) else return
  is_confirmed = faults.attempt("orders to the boiler", () => @boiler.send(order)) is not none
  @plant.record_boiler(order, is_confirmed, Call { began, ended: Clock.monotonic() })

  if order is :fire and not was_firing { Log.line("firing for {@calling_names()}") }
  if order is :stop and is_confirmed { Log.line("the boiler has stopped") }
}

fn Minder.calling_names(self) -> LogLine {
  var names = List<Text>()
  for index, each in @apartments {
    if @wanted[index] { names.push(each.settings.name) }
  }

  system.unquoted_line(names.join(", "))
}

// The valves are left as they are, for the pump. If the order is lost, the lease ends the firing.
fn Minder.shut_down(edit self) {
  if @plant.burner.phase is :resting(_) | :settling { return }
  @wanted = List.filled(@wanted.size, false)
  _ = tasks.sleep(@plant.burner.last_doubt + valve.order_lifetime - Clock.monotonic())
  @order_boiler()
}
