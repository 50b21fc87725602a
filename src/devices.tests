fn read_thermostat(body: Str) -> Celsius? {
  with Http = web.FakeHttp { replies: [web.reply(200, body)] } {
    Thermostat.new("http://flat/thermostat").read() catch _ { none }
  }
}

test read_thermostat {
  `{"celsius": 19.54, "battery": 80}` => 19.5
  `{"celsius": -3}`                   => -3
  `{"celsius": 85}`                   => none
  `{"celsius": 1e300}`                => none
  `{"celsius": null}`                 => none
  `<html>`                            => none
}

fn position_after(status: u16, body: Str) -> Position? {
  with Http = web.FakeHttp { replies: [web.reply(status, body)] } {
    Valve.new("http://flat/valve").drive(true) catch _ { none }
  }
}

test position_after {
  200, `{"position": "open"}`   => :open
  200, `{"position": "moving"}` => :moving
  200, `{"position": "closed"}` => :closed
  200, `{}`                     => none
  500, `{"position": "open"}`   => none
}

test "a valve is told which way to go" {
  (to_open, body) = each((true, `{"open":true}`), (false, `{"open":false}`))
  var http = web.FakeHttp { replies: [web.reply(200, `{"position": "moving"}`)] }
  with Http = edit http { _ = Valve.new("http://flat/valve").drive(to_open) }
  expect http.sent.map(request => request.body.utf8_lossy()) == [body]
}

test "the pump's timer outlasts the burner's, and an order is sent only once" {
  var http = web.FakeHttp { replies: [web.reply(204), web.reply(503)] }
  boiler = Boiler.new("http://boiler", 3m)
  with Http = edit http {
    boiler.send(:fire)
    expect boiler.send(:stop) fails _
  }

  expect http.sent.map(request => request.body.utf8_lossy())
    == [`{"burner_seconds":120,"pump_seconds":300}`, `{"burner_seconds":0,"pump_seconds":180}`]
}

test "the pump can be run without the burner" {
  var http = web.FakeHttp { replies: [web.reply(204)] }
  with Http = edit http { Boiler.new("http://boiler", 3m).send_to_pump(:run(150s)) }
  expect http.sent.map(request => request.body.utf8_lossy())
    == [`{"burner_seconds":0,"pump_seconds":150}`]
}

fn refusal_of(address: Str) -> Text? {
  _ = Valve.new(system.any_setting(address)) catch e { return "{e}" }
  none
}

// A password that's typed as it is can have any of the marks that divide a URL.
test "however a URL is mistyped, its refusal shows no part of its password" {
  starts = ["http://", "HTTPS://", "ftp://", "http:/", "http//", "//", " http://", ""]
  marks = ["", "@", ":", "/", "?", "#", "/@", "/?", "://", " ", "\\", "%", "é"]
  ends = ["flat", "flat:9/valve", "flat:99999", "flat/a@b", "flat/..", "flat#top", "a b", ""]
  for start in starts {
    for mark in marks {
      for end in ends {
        expect refusal_of("{start}admin:hunter{mark}gatherer@{end}") is some(message)
          and not message.contains("hunter")
          and not message.contains("gatherer")
      }
    }
  }
}

test refusal_of {
  "http://flat/@home"          => none
  "ftp://flat/valve"           => `"ftp://flat/valve" isn't an http or https URL`
  "ftp://flat/@home"           => `"...@home" isn't an http or https URL`
  "http://admin@flat/valve"    => `"...@flat/valve" is refused: a URL can't have a name or password`
  "http://admin:a/b@flat/door" => `"...@flat/door" is refused: a URL can't have a name or password`
}
