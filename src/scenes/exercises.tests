// The weekly exercise of the pump and the valves.
import server/scenarios {
  Behavior, Peers, becomes_true, move_clock, run_command, set_peer_behavior, wait,
}
import ./building { Building }
import ./helpers {
  FewMinutes, Percent, are_valves_closed, book_ok, edit_config, habits_of, hang, is_firing,
  is_pumping, listing, log_lines, mend_network, nine_on, pass_minutes, printed, recorded,
  run_arguments, run_away_for, set_exercise, start_bookable, start_firing, start_minder,
  try_booking, with_building, with_exercise, with_ledger,
}

with scenarios, Peers = Building {}

fn has_pumped(time: Duration) -> Bool { time <= Peers.pumped + 100ms and Peers.pumped <= time + 2s }

test "an exercise opens every valve, whatever is booked, then runs the pump, then closes them" {
  overrun = each(2, 5, 8)
  with_exercise(count: 6, () => {
    edit_config((edit file) => file.overrun = overrun)
    Peers.flats[4].valve_travel = 3m
    minder = start_bookable()
    book_ok("away Bo --until 2027-03-02T09:00")
    pass_minutes(9)
    wait(50s)
    expect are_valves_closed()
    wait(1m)
    expect Peers.flats.all(flat => flat.opened_at is not none)

    expect becomes_true(4m, is_pumping)
    while is_pumping() {
      expect Peers.flats.all(flat => flat.is_open(Clock.monotonic()))
      expect log_lines(minder, "exercise").is_empty()
      wait(10s)
    }

    wait(31s)
    expect are_valves_closed() and log_lines(minder, "exercise") == ["exercise done"]
    pass_minutes(45)
    expect has_pumped(5m)
      and Peers.fired == 0s
      and log_lines(minder, "exercise") == ["exercise done"]
    expect recorded(3).fired_seconds == 0 and habits_of("Ada").pattern.seconds[9] == 0
  })
}

// ## Its config

test "a config with an exercise takes bookings" {
  field = each(`{"day": "wed", "at": "11:00"}`, `{"day": "sun", "at": "00:00"}`)
  with_ledger(() => {
    set_exercise(field)
    expect try_booking("away 'Flat 2' --from 2099-07-04T08:00 --until 2099-07-18T18:00")
      == printed(["1 Flat 2: away from 2099-07-04T08:00 until 2099-07-18T18:00"])
    expect try_booking("warm 'Flat 1' 19.5 --from 2099-07-01T09:00 --until 2099-07-01T10:00")
      == printed(["2 Flat 1: warm to 19.5 from 2099-07-01T09:00 until 2099-07-01T10:00"])
  })
}

test "a mistake in the exercise is refused as in any bad config" {
  (field, message) = each(
    (`{"at": "11:00"}`, "day is needed"),
    (`{"day": "wed"}`, "at is needed"),
    (`{"day": "wednesday", "at": "11:00"}`, "day"),
    (`{"day": "wed", "at": "25:00"}`, "at"),
    (`{"day": "wed", "at": "11:00", "minutes": 5}`, "isn't allowed here"),
    (`"wed"`, "exercise"),
  )
  with_ledger(() => {
    set_exercise(field)
    refused = run_command(run_arguments)
    expect refused.exit_code == 2 and refused.stdout == "" and Peers.now is none
    expect refused.stderr.contains("building.json") and refused.stderr.contains(message)
    expect try_booking("warm 'Flat 2' 19 --from 2099-01-15T09:00 --until 2099-01-15T12:00")
      == refused
    expect listing() == printed(["No bookings"])
  })
}

test "without the field there's no exercise" {
  with_building(count: 2, () => {
    minder = start_minder()
    pass_minutes(20)
    expect Peers.pumped == 0s and log_lines(minder, "exercise").is_empty()
    expect Peers.valve_calls.all(call => not call.to_open)
  })
}

// ## When it comes

test "it comes each week, on its day and by local time, and only once if the date is set back" {
  // The scene begins at 08:00 in the Azores.
  with_exercise(time_zone: "AZO1", () => {
    minder = start_minder()
    for (day, hours, count) in [(0, 0, 0), (0, 1, 1), (0, 1, 1), (1, 1, 1), (7, 1, 2)] {
      move_clock(nine_on(day) + 1h * hours + 9m - Clock.now())
      pass_minutes(10)
      expect log_lines(minder, "exercise") == List.filled<Text>(count, "exercise done")
        and has_pumped(5m * count)
    }
  })
}

test "a minder that starts after the time skips the week" {
  (start, news) = each<(Duration, List<Text>)>((599s, ["exercise done"]), (601s, []))
  with_exercise(() => {
    move_clock(start)
    minder = start_minder()
    pass_minutes(12)
    expect log_lines(minder, "exercise") == news and has_pumped(5m * news.size)
  })
}

// ## Heating comes first

test "an exercise is dropped if an apartment is to be heated at its time" {
  with_exercise(() => {
    minder = start_firing()
    pass_minutes(15)
    expect log_lines(minder, "exercise") == ["exercise dropped"]
      and is_firing()
      and Peers.firings == 1
    expect Peers.valve_calls.all(call => call.flat == 0 or not call.to_open)
  })
}

type ExerciseSecond = Int where 0 <= it <= 320

test "heating takes over from an exercise with no rest, and only its own tenant has it or pays" (
  second: ExerciseSecond,
) {
  set_time_limit(120s)
  with_exercise(() => {
    Peers.flats[1].celsius = 19.8  // A small need alone doesn't drop it.
    minder = start_minder()
    pass_minutes(10)
    for _ in 0..second / 30 { wait(30s) }
    wait(1s * (second % 30))
    expect log_lines(minder, "exercise").is_empty()

    Peers.flats[1].celsius = 19.0
    expect becomes_true(125s, is_firing)
    pass_minutes(20)
    expect log_lines(minder, "exercise") == ["exercise dropped"]
      and Peers.firings == 1
      and are_valves_closed()
    expect Peers.flats[0].heated == 0s
    expect recorded(3).ticks.values() == [0, Peers.fired.seconds() * 60]
  })
}

test "an exercise that's due as a firing ends goes ahead, and is neither charged nor recorded" {
  with_building(to: "09:20", count: 2, () => {
    set_exercise(`{"day": "mon", "at": "09:20"}`)
    Peers.flats[0].celsius = 15.0
    minder = start_minder()
    pass_minutes(19)
    expect is_firing()
    pass_minutes(42)
    expect log_lines(minder, "exercise") == ["exercise done"] and Peers.flats[1].heated == 0s
    expect recorded(3).ticks.values() == [Peers.fired.seconds() * 60, 0]
    expect habits_of("Ada").pattern.seconds[9] is some(had)
      and (had - Peers.fired.seconds()).abs() <= 1
    expect habits_of("Bo").pattern.seconds[9] == 0 and habits_of("Bo").pace == 20 * 60
  })
}

// ## Faults and restarts

test "a stuck valve is logged and isn't waited for, but with none open the pump isn't run" {
  (count, news, pumped) =
    each<(Int, Text, Duration)>((2, "exercise done", 5m), (1, "exercise dropped", 0s))
  with_exercise(count: count, () => {
    Peers.flats[0].valve_travel = forever
    minder = start_minder()
    pass_minutes(14)
    wait(59s)
    expect Peers.pumped == 0s and log_lines(minder, "exercise").is_empty()
    wait(62s)
    expect is_pumping() == (count == 2)
    expect minder.stderr().count("Ada's heating: the valve hasn't opened") == 1

    pass_minutes(6)
    expect log_lines(minder, "exercise") == [news] and has_pumped(pumped) and are_valves_closed()
  })
}

test "valves that open in 280 seconds aren't called stuck, and have their exercise" {
  with_exercise(() => {
    for edit flat in Peers.flats { flat.valve_travel = 280s }
    minder = start_minder()
    pass_minutes(22)
    expect not minder.stderr().contains("hasn't opened")
    expect log_lines(minder, "exercise") == ["exercise done"] and has_pumped(5m)
  })
}

test "a valve that won't close doesn't keep an exercise from being done" {
  with_exercise(() => {
    Peers.flats[0].jammed_at = "open"
    minder = start_minder()
    pass_minutes(18)
    expect log_lines(minder, "exercise") == ["exercise done"]
      and minder.stderr().count("hasn't closed") == 1
  })
}

test "the pump has its five minutes after an outage, and a long one drops the exercise" {
  (outage, news, pumped) =
    each<(Int, Text, Duration)>((4, "exercise done", 5m), (20, "exercise dropped", 2m))
  with_exercise(() => {
    minder = start_minder()
    pass_minutes(10)
    expect becomes_true(3m, is_pumping)
    hang("/boiler")
    pass_minutes(outage)
    mend_network()
    pass_minutes(6)
    expect log_lines(minder, "exercise") == [news] and has_pumped(pumped) and are_valves_closed()
  })
}

// The building fails the test if the last valve is closed under the pump.
test "wherever a stop or a restart falls, the pump is left an open valve, and nothing is resumed" (
  second: ExerciseSecond,
  is_killed: Bool,
) {
  set_time_limit(120s)
  with_exercise(() => {
    first = start_minder()
    pass_minutes(10)
    for _ in 0..second / 30 { wait(30s) }
    wait(1s + 1s * (second % 30))
    first.signal(if is_killed { :kill } else { :term })
    if not is_killed { expect first.wait_for_exit(5s) == 0 }

    wait(1s)
    pump_left = max(Peers.pump_until - Peers.advance(), 0s)
    (calls, pumped) = (Peers.valve_calls.size, Peers.pumped + pump_left)
    minder = start_minder()
    pass_minutes(8)
    expect log_lines(minder, "exercise").is_empty() and Peers.pumped == pumped and not is_pumping()
    expect are_valves_closed() and Peers.valve_calls[calls..].all(call => not call.to_open)
  })
}

test "a boiler that's running away isn't given every valve" {
  with_exercise(() => {
    minder = start_minder()
    pass_minutes(8)
    run_away_for(1h)
    pass_minutes(4)
    expect log_lines(minder, "exercise") == ["exercise dropped"] and are_valves_closed()
  })
}

test "a firing by hand is shared by everyone, and not just by those whose valves were exercised" {
  (lasts, news) = each<(Duration, Text)>((10s, "exercise done"), (40s, "exercise dropped"))
  with_exercise(() => {
    Peers.flats[0].valve_travel = forever
    minder = start_minder()
    pass_minutes(12)
    wait(5s)
    Peers.burner_until = Peers.advance() + lasts
    pass_minutes(50)
    share = Peers.fired.seconds() * 30
    expect share > 0 and recorded(3).ticks.values() == [share, share]
    expect log_lines(minder, "exercise") == [news] and habits_of("Bo").pattern.seconds[9] == 0
  })
}

// Calls are lost, refused, or carried out up to 30 s late. The building checks every order.
test "on a bad network, an exercise ends, breaks no safety rule, and fires nothing by itself" (
  loss: Percent,
  is_boilers: Bool,
  chilled_after: FewMinutes?,
) {
  set_time_limit(120s)
  with_exercise(() => {
    minder = start_minder()
    pass_minutes(9)
    path = if is_boilers { "/boiler" } else { "/valve" }
    set_peer_behavior("building", Behavior { response: :flaky(loss), path }, optional: true)
    for minute in 0..20 {
      if chilled_after == minute { Peers.flats[0].celsius = 10.0 }
      wait(1m)
    }

    expect log_lines(minder, "exercise").size == 1
    mend_network()
    pass_minutes(8)
    expect is_firing() == (chilled_after is not none) and Peers.flats[1].opened_at is none
    expect recorded(3).ticks.values()[1] == 0
    if chilled_after is none { expect Peers.fired == 0s and are_valves_closed() }
  })
}
