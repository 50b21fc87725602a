test "a thermostat is silent five minutes after the start, or after its own last reading" {
  start = Clock.monotonic()
  var board = Board.new(2, start)
  board.post(1, 19.5, start + 1m)
  expect board.sensor(0, start + 299s) == :awaited and board.sensor(0, start + 5m) == :silent
  expect board.sensor(1, start + 359s) == :reads(19.5) and board.sensor(1, start + 6m) == :silent

  board.post(0, 18, start + 1h)
  expect board.sensor(0, start + 1h) == :reads(18)
}
