import ./vector { xy }

test knock {
  200.0, 0.0   => 0
  330.0, 0.0   => 260
  430.0, 330.0 => 260
  330.0, 345.0 => 0
  700.0, 0.0   => 1000
}

test "each blob is exposed to the place that it's in" {
  // Two blobs lead in the cold, and there are lumps in the cold, by the kettle and in the flame.
  places = [
    xy(500.0, 710.0), xy(510.0, 710.0), xy(900.0, 710.0), xy(2250.0, 710.0), xy(2400.0, 710.0),
  ]
  scattered = Dough(places, 500)
  expect exposures(:monday, scattered, scattered.shape.bodies).map(it => (it.gas, it.thirst))
    == [(0, -12), (0, -12), (0, 1), (3, 1), (0, 75)]
}

test "only Wednesday's kettle is cold, and only Thursday's air is drier, though not its flame" {
  // Two blobs lead, and there are lumps by the kettle, in the flame, by the pot and by the toaster.
  places = [500.0, 510.0, 2250.0, 2400.0, 2600.0, 3480.0].map(x => xy(x, 710.0))
  scattered = Dough(places, 500)
  for day in Day.all {
    found = exposures(day, scattered, scattered.shape.bodies)
    expect found.map(it => it.gas) == [0, 0, if day == :wednesday { 0 } else { 3 }, 0, 3, 3]
    air = if day == :thursday { 2 } else { 1 }
    expect found.map(it => it.thirst) == [-12, -12, air, 75, air, air]
  }
}
