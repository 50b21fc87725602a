test time_to_reach {
  1200, 17, 20.5 => 70m
  1200, 20, 20   => 0s
  1200, 22, 20   => 0s
}

test learn {
  1200, 16, 20, 40m    => 900
  1200, 16, 20, 120m   => 1500
  1200, 16, 17, 9h     => 2400
  1200, 19.4, 20.3, 1h => 1200
  1200, 19.5, 20.3, 9m => 1200
  1200, 19.5, 20.3, 8m => 900
  1200, 19.6, 20.3, 1m => 1200
  1200, 20, 16, 1h     => 1200
  1, 16, 20, 0s        => 1
}
