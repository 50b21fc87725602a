test time_to_reach {
  1200, 17, 20.5 => 70m
  1200, 20, 20   => 0s
  1200, 22, 20   => 0s
}

test learn {
  1200, 16, 20, 0.1, 40m    => 900
  1200, 16, 20, 0.1, 120m   => 1500
  1200, 16, 17, 0.1, 9h     => 2400
  1200, 19.4, 20.3, 0.1, 1h => 1200
  1200, 19.5, 20.3, 0.1, 9m => 1200
  1200, 19.5, 20.3, 0.1, 8m => 900
  1200, 19.6, 20.3, 0.1, 1m => 1200
  1200, 20, 16, 0.1, 1h     => 1200
  1, 16, 20, 0.1, 0s        => 1

  // A coarse thermostat's rise counts for one step less.
  1200, 16, 20.5, 0.5, 40m  => 900
  1200, 19, 21, 1, 40m      => 1800
  1200, 19.5, 20.5, 0.5, 6m => 1200
  1200, 19.5, 20.5, 0.5, 5m => 900
  1200, 19, 20, 1, 1m       => 1200
}
