// The need of an apartment with no record and no `warm`, which a period gives 20 minutes.
fn need_after(periods: Cover, had: Duration, is_under_way: Bool) -> Need {
  Guess { recorded: none, periods, warmth: :absent, had }.need(is_under_way)
}

test need_after {
  :lasting, 20m, true  => :satisfied
  :lasting, 19m, true  => :pressing
  :lasting, 16m, false => :small
  :lasting, 15m, false => :pressing
  :ending, 0s, true    => :pressing
  :ending, 0s, false   => :small
}
