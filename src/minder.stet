// The control loop. Each round takes up the latest bookings, chooses the apartments to heat, calls
// every valve and the boiler at once, saves the accounts, and then gives the boiler its order. An
// exercise only has the valves and the pump while no apartment is chosen.
import system
import tasks
import zone
import ./apartment { Apartment, Habits, Observation }
import ./burner { Report }
import ./calls { Call, order_lifetime }
import ./config { Config }
import ./demand { Demand, Need }
import ./devices
import ./diary { Diary }
import ./exercise { Exercise, Schedule }
import ./faults { FaultList, Faults }
import ./ledger { Ledger, Reading }
import ./monitor { Monitor }
import ./pattern
import ./plant { Plant }
import ./pump
import ./saver { Outbox, Saves }
import ./store { Learned, Store }
import ./thermostats { Board, Readings }
import ./usage { Payers }
import ./valve { Position }
import ./watcher { Diaries, Inbox }

const round_interval = 30s

// How long stopping may take: an order that's in doubt has to expire before the last calls.
pub const shutdown_time = order_lifetime + 20s

type Minder {
  apartments: List<Apartment>,
  local: zone.Zone,
  plant: Plant,
  boiler: devices.Boiler,
  valves: List<devices.Valve>,
  needs: List<Need>,
  wanted: List<Bool>,  // the apartments to heat
  monitor: Monitor,
  ledger: Ledger,
  diary: Diary? = none,  // as it was last read
  schedule: Schedule,
  exercise: Exercise? = none,
}
  claim @apartments.size <= 6
  claim @valves.size == @apartments.size
    and @plant.valves.size == @apartments.size
    and @needs.size == @apartments.size
    and @wanted.size == @apartments.size
    and @monitor.is_stuck_open.size == @apartments.size

// Minds the building until it's canceled, and then stops the boiler.
pub fn run(building: Config, local: zone.Zone, saved: Store) {
  // The interlock gets the config's times, and counts its first rest from this start.
  claim before Plant.new(timing, _, started) {
    timing == building.timing() and Clock.monotonic returned started
  }

  sensors = building.apartments.map(each => devices.Thermostat.new(each.thermostat))
  valves = building.apartments.map(each => devices.Valve.new(each.valve))
  count = building.apartments.size
  started = Clock.monotonic()
  timing = building.timing()
  apartments = building.apartments.map(each => {
    // The store keeps what the file holds, so the first round saves any dates that are filled in.
    var habits = copy (saved.learned.apartments.get(each.name) else Habits {})
    habits.pattern.fill_in_dates(Clock.now())
    Apartment.new(each, habits, timing)
  })

  var minder = Minder {
    apartments,
    local,
    plant: Plant.new(timing, count, started),
    boiler: devices.Boiler.new(building.boiler, timing.pump_overrun),
    valves,
    needs: List.filled(count, Need.satisfied),
    wanted: List.filled(count, false),
    monitor: Monitor.new(count),
    ledger: saved.ledger,
    schedule: Schedule.new(building.exercise, started),
  }

  folder = saved.folder
  Log.line("started, and giving the boiler its {building.min_rest_minutes}-minute rest")
  with Readings = Board.new(count, started),
      Faults = FaultList.new(),
      Saves = Outbox.new(),
      Diaries = Inbox.new() {
    (_, _, _, last_saved) = tasks.race(
      () => minder.run_rounds(),
      () => tasks.each_index(count, index => {
        thermostats.poll(index, building.apartments[index].name, sensors[index])
      }),
      () => watcher.run(folder),
      () => saver.run(saved),
    )
    tasks.uncanceled(shutdown_time, () => minder.shut_down(last_saved))
  }
}

fn Minder.run_rounds(edit self) {
  // The payers go to the disk before the firing that they pay for.
  claim before Minder.order_boiler(_) {
    after Minder.call_devices returned _ { saver.save called }
  }

  // The boiler isn't lit on a choice from before the calls and the save.
  claim before Minder.order_boiler(_) {
    after saver.save returned _ { Minder.drop_lapsed_choices called }
  }

  // Heating comes first, so an exercise has neither the valves nor the pump while it's wanted.
  claim before Minder.call_devices(minder) {
    minder.exercise is none or not minder.wanted.has(true)
  }

  claim before Minder.order_pump(minder) { minder.exercise is none or not minder.wanted.has(true) }

  loop {
    began = Clock.monotonic()
    @learn()
    @take_up_bookings()
    @choose_apartments()
    @begin_or_drop_exercise(began)
    @call_devices()
    @finish_or_drop_exercise(began)
    saver.save(@ledger, @learned())
    if tasks.is_canceled() { return }
    @drop_lapsed_choices()
    @order_boiler()
    @order_pump()
    if tasks.sleep(began + round_interval - Clock.monotonic()) is not :woke { return }
  }
}

fn Minder.learn(edit self) {
  // An apartment learns from the firings that reach it, and not from its neighbors' or an exercise.
  claim every index, each in @apartments {
    each.previous is some(seen)
      and seen.was_heated
        == (@plant.burner.phase is :firing(_)
          and @wanted[index]
          and @plant.valves[index].confirmed_at is not none)
  }

  now = Clock.monotonic()
  date = Clock.now()
  hour = pattern.hour_at(@local, date)
  was_firing = @plant.burner.phase is :firing(_)
  for index, edit each in @apartments {
    opened = @plant.confirmed_for_heat_at(index, @wanted)

    // Only a report from the same round will do, since a boiler that's out of reach may be out.
    was_seen_alight = @monitor.was_alight and opened is not none and opened == @plant.burner.seen_at
    latest = Observation {
      at: now,
      date,
      hour,
      sensor: Readings.sensor(index, now),
      is_stuck_open: @monitor.is_stuck_open[index],
      last_need: @needs[index],
      was_heated: was_firing and opened is not none,
      was_firing,
      had_unordered_heat: was_seen_alight and not was_firing,
    }

    each.observe(latest, @local)
  }
}

fn Minder.take_up_bookings(edit self) {
  // Bookings only reach the boiler through the apartments' needs, so its rest and its firing go on.
  claim identical(self, Minder { ..old self, apartments: @apartments, diary: @diary })

  latest = Diaries.pick_up() else return
  for line in latest.news(@diary, @local, Clock.now()) { Log.line("{system.unquoted_line(line)}") }
  for edit each in @apartments { each.take_up(latest) }
  @diary = latest
}

fn Minder.choose_apartments(edit self) {
  claim before demand.combine(demands) { Minder.demands returned demands }
  claim last demand.combine returned chosen and @wanted == chosen

  demands = @demands()
  @needs = demands.map(each => each.need)
  @wanted = demand.combine(demands)
}

// The boiler is only lit for those who'd still be chosen. The calls and the save may have run into
// a period's last five minutes, or found the valve stuck that small needs were waiting for.
fn Minder.drop_lapsed_choices(edit self) {
  claim identical(self, Minder { ..old self, wanted: @wanted })
  claim before demand.combine(demands) { Minder.demands returned demands }
  claim if @plant.burner.phase is :resting(_) and (old @wanted).has(true) {
    last demand.combine returned chosen
      and chosen.size == @wanted.size
      and every index, is_wanted in @wanted {
        is_wanted == ((old @wanted)[index] and chosen[index])
      }
  } else {
    @wanted == old @wanted
  }

  if @plant.burner.phase is not :resting(_) or not @wanted.has(true) { return }
  chosen = demand.combine(@demands())
  @wanted = List.filled_by(@wanted.size, index => @wanted[index] and chosen[index])
}

fn Minder.demands(self) -> List<Demand> {
  claim result.size == @apartments.size

  // A valve counts as stuck just if it didn't confirm when it was asked after its time was up.
  claim every index, valve in @plant.valves {
    result[index].is_valve_stuck
      == (valve.opening_since is some(told) and valve.asked_at - told >= @plant.timing.valve_wait)
  }

  // Each apartment's own need is the one that's weighed.
  claim every index, each in @apartments {
    any Apartment.need(asked, _, _, _, _) returned need {
      asked.settings.name == each.settings.name and result[index].need == need
    }
  }

  // Its records and its neighbors' are judged by the date as it is now.
  claim before Apartment.need(_, _, neighbors_heat, _, date) {
    Clock.now returned date and apartment.average_heat(_, _, date) returned neighbors_heat
  }

  now = Clock.monotonic()
  date = Clock.now()
  neighbors_heat = apartment.average_heat(@apartments, @local, date)
  var demands = List<Demand>()
  for index, each in @apartments {
    need = each.need(Readings.sensor(index, now), neighbors_heat, @local, date)
    is_valve_stuck = @plant.valves[index].is_stuck(@plant.timing.valve_wait)
    demands.push(Demand { need, is_valve_stuck })
  }

  demands
}

fn Minder.begin_or_drop_exercise(edit self, began: MonotonicTime) {
  // An exercise has no say in who's heated or charged, or in the boiler's rest.
  claim identical(self, Minder { ..old self, schedule: @schedule, exercise: @exercise })

  if @schedule.take_turn(@local, Clock.now(), began) { @exercise = Exercise.new(began) }
  if @exercise is not none and (@wanted.has(true) or @monitor.is_running_away) {
    @exercise = none
    Log.line("exercise dropped")
  }
}

fn Minder.finish_or_drop_exercise(edit self, began: MonotonicTime) {
  claim identical(self, Minder { ..old self, exercise: @exercise })

  under_way = @exercise else return
  if under_way.is_hopeless(@plant, began) {
    @exercise = none
    Log.line("exercise dropped")
  } else if under_way.is_done(@plant) {
    @exercise = none
    Log.line("exercise done")
  }
}

fn Minder.valves_to_open(self, now: MonotonicTime) -> List<Bool> {
  claim result.size == @wanted.size
  claim if @exercise is none { result == @wanted }

  is_exercising = @exercise is some(under_way) and under_way.holds_valves_open(@plant, now)
  if is_exercising { List.filled(@wanted.size, true) } else { @wanted }
}

fn Minder.call_devices(edit self) {
  // A valve gets no order but the one that the interlock has chosen for it in this round.
  claim before Minder.drive_valve(minder, index, order) {
    identical(minder, old self)
      and any Clock.monotonic returned now {
        order == (old @plant).valve_order(index, (old self).valves_to_open(now), now)
      }
  }

  claim never uses devices.Valve.drive except [Minder.drive_valve]

  // The interlock is told what each valve was sent, and what it answered.
  claim before Plant.record_valve(_, index, order, answer, _) {
    Minder.drive_valve(_, index, order) returned answer
  }

  // What it's told of the boiler is the boiler's own report.
  claim before Plant.observe_boiler(_, report, _) { devices.Boiler.read returned report }

  // The monitor has the report first, while the burner still shows what was expected of it.
  claim before Plant.observe_boiler(_, report, _) { Monitor.check_boiler(_, report, _) called }

  // The payers only change once the firing so far has been charged to the old ones.
  claim before Minder.choose_payers(_) {
    any devices.Boiler.read returned report { Minder.charge(_, report) called }
  }

  // No valve is left out, so none goes on counting as open on an earlier round's word.
  claim every index, each in @plant.valves {
    if each.confirmed_at is some(at) {
      (@wanted[index] or @exercise is not none) and Clock.monotonic returned at
    }
  }

  began = Clock.monotonic()
  to_open = @valves_to_open(began)
  orders = List.filled_by(@valves.size, index => @plant.valve_order(index, to_open, began))
  (report, answers) = tasks.all(
    () => @read_boiler(),
    () => tasks.map_index(orders.size, index => @drive_valve(index, orders[index])),
  )

  call = Call { began, ended: Clock.monotonic() }
  for index, order in orders { @plant.record_valve(index, order, answers[index], call) }
  for index, answer in answers {
    name = @apartments[index].settings.name
    @monitor.check_valve(index, name, @plant.valves[index], answer, @plant.timing.valve_wait)
  }

  if report is some(heard) {
    @monitor.check_boiler(heard, @plant.burner)
    @plant.observe_boiler(heard, call)
    @charge(heard)
    @choose_payers()
  }
}

fn Minder.charge(edit self, report: Report) {
  reading = Reading { fired_seconds: report.fired_seconds, at: Clock.now() }
  month = @local.to_local(reading.at).date.year_month()
  if not @ledger.record(reading, month, Payers(@names_where(_ => true))) {
    Log.line("the boiler's counter jumped to {report.fired_seconds}, which is charged to nobody")
  }
}

// Those who had a firing stay its payers until it has ended, even if their valves have gone silent.
// The ledger limits what they pay meanwhile.
fn Minder.choose_payers(edit self) {
  // Nobody starts paying without a valve confirmed open for heating, and not just for an exercise.
  claim if @ledger.payers != old @ledger.payers and @ledger.payers is some(payers) {
    every name in payers {
      any index, each in @apartments { each.settings.name == name and @is_open_for_heat(index) }
    }
  }

  // Nor do the last payers' five minutes begin again without one.
  claim if every index in 0..@valves.size { not @is_open_for_heat(index) } {
    @ledger.payers is none or identical(@ledger, old @ledger)
  }

  // Everybody who has one pays.
  claim every index, each in @apartments {
    if @is_open_for_heat(index) {
      @ledger.payers is some(payers)
        and payers.has(each.settings.name)
        and @ledger.paid_seconds == 0
    }
  }

  // Once the boiler is out, nobody goes on paying without one.
  claim if @plant.burner.phase is :resting(_)
      and every index in 0..@valves.size { not @is_open_for_heat(index) } {
    @ledger.payers is none
  }

  payers =
    Payers.of(@names_where(index => @plant.confirmed_for_heat_at(index, @wanted) is not none))
  if payers is not none or @plant.burner.phase is :resting(_) { @ledger.set_payers(payers) }
}

spec fn Minder.is_open_for_heat(self, index: Int) -> Bool {
  0 <= index < @wanted.size and @wanted[index] and @plant.valves[index].confirmed_at is not none
}

fn Minder.learned(self) -> Learned {
  Learned { apartments: Map.of(@apartments, each => (each.settings.name, each.habits)) }
}

fn Minder.read_boiler(self) -> Report? { faults.attempt("the boiler", () => @boiler.read()) }

// Returns none if the valve wasn't called, or didn't answer.
fn Minder.drive_valve(self, index: Size, order: valve.Order) -> Position? {
  claim before devices.Valve.drive(device, to_open) {
    index < @valves.size
      and identical(device, @valves[index])
      and order == if to_open { :open } else { :close }
  }

  claim if result is some(position) { devices.Valve.drive returned position }
  claim if order is not :leave { devices.Valve.drive called }

  if order is :leave { return none }
  subject = "{@apartments[index].settings.name}'s valve"
  faults.attempt(subject, () => @valves[index].drive(order is :open))
}

// Nothing slow may come between choosing an order and sending it.
fn Minder.order_boiler(edit self) {
  // The interlock is asked with the time as it is now, and its order is sent once.
  claim before Plant.boiler_order(_, wanted, now) {
    wanted == old @wanted and Clock.monotonic returned now
  }

  claim after Plant.boiler_order returned some(order) { devices.Boiler.send(_, order) called }
  claim devices.Boiler.send.calls.size <= 1

  // An order that got no answer is recorded as being in doubt, from the end of its call.
  claim after devices.Boiler.send(_, order) failed _ {
    Plant.record_boiler(_, order, false) called
      and any Clock.monotonic returned ended { @plant.burner.last_doubt == ended }
  }

  was_firing = @plant.burner.phase is :firing(_)
  began = Clock.monotonic()
  order = @plant.boiler_order(@wanted, began) else return
  is_confirmed = faults.attempt("orders to the boiler", () => @boiler.send(order)) is not none
  @plant.record_boiler(order, is_confirmed, Call { began, ended: Clock.monotonic() })

  if order is :fire and not was_firing {
    @monitor.record_lighting(is_confirmed)
    Log.line("firing for {system.unquoted_line(@names_where(index => @wanted[index]).join(", "))}")
  }
}

fn Minder.order_pump(edit self) {
  claim identical(self, Minder { ..old self, plant: @plant, exercise: @exercise })
  claim @plant.burner == (old @plant).burner

  // Outside an exercise, it's only told to stop what an earlier run may have left running.
  claim before devices.Boiler.send_to_pump(_, order) {
    old @exercise is not none or (order is :stop and not (old @plant).pump.has_been_set)
  }

  // The interlock is asked with the time as it is now, and is told how its order went.
  claim before Plant.pump_order(_, _, now) { Clock.monotonic returned now }
  claim after devices.Boiler.send_to_pump(_, order) returned _ {
    Plant.record_pump(_, order, true) called
  }

  claim after devices.Boiler.send_to_pump(_, order) failed _ {
    Plant.record_pump(_, order, false) called
      and any Clock.monotonic returned ended { @plant.pump.last_doubt == ended }
  }

  began = Clock.monotonic()
  needed = @pump_needed(began) else return
  order = @plant.pump_order(needed, began) else return
  is_confirmed =
    faults.attempt("orders to the boiler", () => @boiler.send_to_pump(order)) is not none
  @plant.record_pump(order, is_confirmed, Call { began, ended: Clock.monotonic() })
  edit under_way = @exercise else return
  if is_confirmed { under_way.record_pump(order.time(), began) }
}

fn Minder.pump_needed(self, now: MonotonicTime) -> pump.Order? {
  if @exercise is some(under_way) { return :run(try under_way.pump_needed(@plant, now)) }
  if @plant.needs_pump_stopped(now) { :stop } else { none }
}

fn Minder.names_where(self, test: fn(Int) -> Bool) -> List<Text> {
  var names = List<Text>()
  for index, each in @apartments {
    if test(index) { names.push(each.settings.name) }
  }

  names
}

// The valves are left as they are, for the pump. If the order is lost, the lease ends the firing.
fn Minder.shut_down(edit self, take store: Store) {
  if @plant.burner.phase is :firing(_) | :stopping {
    @wanted = List.filled(@wanted.size, false)
    _ = tasks.sleep(@plant.burner.last_doubt + order_lifetime - Clock.monotonic())

    // A firing of under a second might not show on the counter, as if it had never lit.
    if @monitor.is_lighting { _ = tasks.sleep(1s) }
    @order_boiler()
    if @read_boiler() is some(report) {
      @monitor.check_boiler(report, @plant.burner)
      @charge(report)
    }
  }

  store.save(@ledger, @learned())
}
