import ./vector { xy }

test knock {
  200.0, 0.0   => 0
  330.0, 0.0   => 260
  430.0, 330.0 => 260
  330.0, 345.0 => 0
  700.0, 0.0   => 1000
}

test "each blob is exposed to the place that it's in" {
  // Two blobs lead in the cold, and there are lumps in the cold, by the kettle and in the flame.
  places = [
    xy(500.0, 710.0), xy(510.0, 710.0), xy(900.0, 710.0), xy(2250.0, 710.0), xy(2400.0, 710.0),
  ]
  scattered = Dough(places, 500)
  expect exposures(scattered, scattered.shape.bodies).map(it => (it.gas, it.thirst))
    == [(0, -12), (0, -12), (0, 1), (3, 1), (0, 75)]
}
