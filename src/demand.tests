// The need of a room that takes an hour to warm up, for a span from minute 120 to minute 240.
fn need_at(minute: Int, temperature: Celsius, is_calling: Bool) -> Need {
  span = Span { start: Moment.epoch() + 2h, end: Moment.epoch() + 4h, target: 20 }
  need(
    Room { temperature, is_calling, is_firing: is_calling },
    [span],
    Moment.epoch() + 1m * minute,
    _ => 1h,
  )
}

test need_at {
  // Before the span.
  39, 16, false    => :satisfied
  40, 16, false    => :small
  59, 16, false    => :small
  60, 16, false    => :pressing
  19, 16, true     => :satisfied
  20, 16, true     => :pressing
  // During it.
  150, 19.5, false => :pressing
  150, 19.6, false => :small
  150, 20, false   => :satisfied
  150, 20.2, true  => :pressing
  150, 20.3, true  => :satisfied
  // Near its end.
  235, 16, false   => :pressing
  236, 16, false   => :satisfied
  239, 16, true    => :pressing
}

test "a call that's still waiting lapses in a span's last five minutes, unless another makes it" {
  now = Moment.epoch()
  waiting = Room { temperature: 18, is_calling: true, is_firing: false }
  ending = Span { start: now - 1h, end: now + 299s, target: 20 }
  expect need(waiting, [Span { ..ending, end: now + 5m }], now, _ => 0s) == :pressing
  (target, expected) = each<(Celsius, Need)>((18, :satisfied), (18.4, :small), (18.5, :pressing))
  cooler = Span { start: now, end: now + 1h, target }
  expect need(waiting, [cooler], now, _ => 0s) == :pressing
  expect need(waiting, [cooler, ending], now, _ => 0s) == expected
}

test "the warmest of two spans counts, in either order" {
  now = Moment.epoch()
  cool = Span { start: now, end: now + 1h, target: 18.2 }
  warm = Span { ..cool, target: 21 }
  room = Room { temperature: 18, is_calling: false, is_firing: false }
  expect need(room, [cool, warm], now, _ => 0s) == :pressing
  expect need(room, [warm, cool], now, _ => 0s) == :pressing
  expect need(room, [], now, _ => 0s) == :satisfied
}

test "small needs share a firing, but don't start one" {
  small = Demand { need: :small, is_valve_stuck: false }
  pressing = Demand { ..small, need: :pressing }
  expect combine([small, small]) == [false, false]
  expect combine([small, pressing, Demand { ..small, need: :satisfied }]) == [true, true, false]
  expect combine([small, Demand { ..pressing, is_valve_stuck: true }]) == [false, true]
}
