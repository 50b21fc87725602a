// The calls to the thermostats, the valves and the boiler's relay. README.md describes their HTTP.
import error
import json { Json }
import settings
import system { Setting }
import web
import ./burner { Report }
import ./pump
import ./timetable { Celsius }
import ./valve { Position }

// Two attempts have to fit well inside the life of a valve's confirmation.
const timeout = 4s
const one_retry = web.Retry { max_attempts: 2, time_limit: 9s, budget: false }

fn client(address: Setting, retry: web.Retry?) -> web.Client {
  url = settings.parse_url(address) else fail refusal(address)
  web.Client { site: web.site(url), timeout, retry }
}

// Fails as making a device at this address would.
pub fn check_address(address: Setting) { _ = client(address, none) }

// A mistyped URL may not split where it was meant to, so nothing before its last @ is shown.
fn refusal(address: Str) -> error.Error {
  (_, rest) = address.cut_last('@')
  shown: Text = if rest is some(end) { "...@{end}" } else { address }
  if may_have_sign_in(address) {
    error.other("{shown} is refused: a URL can't have a name or password")
  } else {
    error.other("{shown} isn't an http or https URL")
  }
}

fn may_have_sign_in(address: Str) -> Bool {
  if Url.raw_parts(address) is some(parts) and parts.host is not none {
    parts.userinfo is not none or parts.may_be_split_inside_password()
  } else {
    address.has('@')
  }
}

pub type Thermostat { api: web.Client }
data Temperature is Json { celsius: F64 }

pub fn Thermostat.new(address: Setting) -> Thermostat { Thermostat { api: client(address, none) } }

pub fn Thermostat.read(self) -> Celsius {
  celsius = @api.get_json<Temperature>("/").celsius
  tenths = (celsius * 10.0).round().to_int(-400, 600)
    else fail error.other("no room is at {celsius} degrees")
  Celsius.units(tenths)
}

pub type Valve { api: web.Client }
data ValveState is Json { position: Position }

pub fn Valve.new(address: Setting) -> Valve { Valve { api: client(address, one_retry) } }

// Tells the valve which way to go, and returns where it says that it is.
pub fn Valve.drive(self, to_open: Bool) -> Position {
  body = json.object().put("open", to_open).finish()
  state =
    @api.request("/", web.Request { method: "PUT", body: :json(body) }).parse_json<ValveState>()
  state.position
}

// An order is never retried here, since a lost attempt has to be waited out even if the next one
// gets through.
pub type Boiler { reports: web.Client, orders: web.Client, pump_overrun: Duration }
data BoilerState is Json { firing: Bool, fired_seconds: Size }

pub fn Boiler.new(address: Setting, pump_overrun: Duration) -> Boiler {
  Boiler { reports: client(address, one_retry), orders: client(address, none), pump_overrun }
}

pub fn Boiler.read(self) -> Report {
  state = @reports.get_json<BoilerState>("/")
  Report { is_firing: state.firing, fired_seconds: state.fired_seconds }
}

// Sets the relay's two timers. The pump's outlasts the burner's, so the pump runs on after a firing
// even if the minder has died.
pub fn Boiler.send(self, order: burner.Order) {
  burn = if order is :fire { burner.lease } else { 0s }
  @set_timers(burn, burn + @pump_overrun)
}

pub fn Boiler.send_to_pump(self, order: pump.Order) {
  claim before Boiler.set_timers(_, burn, pumping) {
    burn == 0s and pumping == if order is :run(time) { time } else { 0s }
  }

  @set_timers(0s, order.time())
}

fn Boiler.set_timers(self, burn: Duration, pumping: Duration) {
  body = json.object()
    .put("burner_seconds", burn.seconds())
    .put("pump_seconds", pumping.seconds())
    .finish()
  _ = @orders.request("/", web.Request { method: "PUT", body: :json(body), effect: :once })
}
