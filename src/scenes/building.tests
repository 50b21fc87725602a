// A building of six apartments for the scenario tests. It checks the safety rules at every order,
// from what its own boiler and valves are really doing.
import json
import server/scenarios { FakeResponse, PeerRequest, Peers }
import ./config_file { ConfigFile }

pub const min_rest = 4m
pub const pump_overrun = 2m
pub const names: List<Text> = ["Ada", "Bo", "Cy", "Di", "Ed", "Flo"]

pub data Flat {
  celsius: F64 = 20.5,
  minutes_per_degree: F64 = 10.0,
  degrees_lost_per_hour: F64 = 0.0,
  lead_lost_per_hour: F64 = 0.0,  // the part of its lead over 2 degrees outdoors
  reading_step: F64? = none,      // what its thermostat rounds to
  is_silent: Bool = false,
  valve_travel: Duration = 1m,
  opened_at: MonotonicTime? = none,  // when its valve was told to open
  jammed_at: Text? = none,           // its valve's position, whatever it's told
  heated: Duration = 0s,
  fair_share: Duration = 0s,  // of the firing, divided among the valves that were really open
}

pub fn Flat.is_open(self, now: MonotonicTime) -> Bool {
  if @jammed_at is some(position) { return position == "open" }
  @opened_at is some(at) and now - at >= @valve_travel
}

fn Flat.reading(self) -> F64 {
  if @reading_step is some(step) { (@celsius / step).round() * step } else { @celsius }
}

pub data ValveCall { flat: Int, at: MonotonicTime, to_open: Bool, answer: Text }

pub shared data Building {
  config: ConfigFile? = none,  // as the scene last wrote it
  flats: List<Flat> = List.filled(6, Flat {}),
  now: MonotonicTime? = none,
  burner_until: MonotonicTime = MonotonicTime.distant_past(),
  pump_until: MonotonicTime = MonotonicTime.distant_past(),
  fired: Duration = 0s,
  pumped: Duration = 0s,
  firings: Int = 0,
  lit_at: Moment? = none,  // when the latest one began
  valve_calls: List<ValveCall> = [],
  ignores_orders: Bool = false,  // as a relay does that has been switched to manual
  order_to_refuse: Int? = none,  // the boiler refuses the next order with these `burner_seconds`
}

pub Building is Peers {
  fn respond(edit self, request: PeerRequest) -> FakeResponse {
    now = @advance()
    match request.route {
      ["GET", "boiler"] => {
        state =
          json.object().put("firing", now < @burner_until).put("fired_seconds", @fired.seconds())
        FakeResponse { body: state.finish() }
      }
      ["PUT", "boiler"] if @order_to_refuse == request.int_at("burner_seconds") => {
        @order_to_refuse = none
        FakeResponse { status: 500 }
      }
      ["PUT", "boiler"] if @ignores_orders => FakeResponse {}
      ["PUT", "boiler"] => {
        @set_timers(1s * request.int_at("burner_seconds"), 1s * request.int_at("pump_seconds"), now)
        FakeResponse {}
      }
      ["GET", "thermostat", name] => {
        flat = @flats[index_of(name)]
        if flat.is_silent { return FakeResponse { status: 0 } }
        FakeResponse { body: json.object().put("celsius", flat.reading()).finish() }
      }
      ["PUT", "valve", name] => {
        (flat, to_open) = (index_of(name), request.body == `{"open":true}`)
        position = @drive_valve(flat, to_open, now)
        @valve_calls.push(ValveCall { flat, at: now, to_open, answer: position })
        FakeResponse { body: json.object().put("position", position).finish() }
      }
      else => FakeResponse { status: 404 }
    }
  }
}

fn index_of(name: Str) -> Int {
  names.find_where(each => each == name) else panic("no apartment has that name")
}

// Brings the temperatures and the boiler's total up to date.
pub fn Building.advance(edit self) -> MonotonicTime {
  now = Clock.monotonic()
  since = @now else now
  burned = max(min(now, @burner_until) - since, 0s)
  @fired += burned
  @pumped += max(min(now, @pump_until) - since, 0s)
  open_count = @flats.count(flat => flat.is_open(since))
  for edit flat in @flats {
    loss = flat.degrees_lost_per_hour + flat.lead_lost_per_hour * (flat.celsius - 2.0)
    flat.celsius -= loss * (now - since).float_seconds() / 3600.0
    if flat.is_open(since) {
      flat.celsius += burned.float_seconds() / 60.0 / flat.minutes_per_degree
      flat.heated += burned
      flat.fair_share += burned / open_count
    }
  }

  @now = now
  now
}

fn Building.set_timers(edit self, burner: Duration, pump: Duration, now: MonotonicTime) {
  if burner > 0s {
    expect @flats.any(flat => flat.is_open(now))
    if now >= @burner_until {
      expect now - @burner_until >= min_rest
      @firings += 1
      @lit_at = Clock.now()
    }
  }

  if burner > 0s or now < @burner_until { @burner_until = now + burner }
  @pump_until = now + pump
  expect @pump_until - @burner_until >= pump_overrun
}

fn Building.drive_valve(edit self, index: Int, to_open: Bool, now: MonotonicTime) -> Text {
  was_open = @flats[index].is_open(now)
  @flats[index].opened_at = if to_open { @flats[index].opened_at else now } else { none }
  if was_open and now < @pump_until { expect @flats.any(flat => flat.is_open(now)) }
  if @flats[index].jammed_at is some(position) { return position }
  if @flats[index].is_open(now) { "open" } else if to_open { "moving" } else { "closed" }
}
