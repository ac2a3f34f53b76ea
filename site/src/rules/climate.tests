import ./night { night_with }
import ./support/play { draw_to, heap_at, rest, seconds }
import ./vector { xy }

test knock {
  200.0, 0.0   => 0
  330.0, 0.0   => 260
  430.0, 330.0 => 260
  330.0, 345.0 => 0
  700.0, 0.0   => 1000
}

test "each blob is exposed to the place that it's in" {
  // Two blobs lead in the cold, and there are lumps in the cold, by the kettle and in the flame.
  places = [
    xy(500.0, 710.0), xy(510.0, 710.0), xy(900.0, 710.0), xy(2250.0, 710.0), xy(2400.0, 710.0),
  ]
  scattered = Dough(places, 500)
  expect exposures(:monday, scattered, scattered.shape.bodies).map(it => (it.gas, it.thirst))
    == [(0, -12), (0, -12), (0, 1), (3, 1), (0, 75)]
}

test "only Wednesday's kettle is cold, and only Thursday's air is drier, though not its flame" {
  // Two blobs lead, and there are lumps by the kettle, in the flame, by the pot and by the toaster.
  places = [500.0, 510.0, 2250.0, 2400.0, 2600.0, 3480.0].map(x => xy(x, 710.0))
  scattered = Dough(places, 500)
  for day in Day.all {
    found = exposures(day, scattered, scattered.shape.bodies)
    expect found.map(it => it.gas) == [0, 0, if day == :wednesday { 0 } else { 3 }, 0, 3, 3]
    air = if day == :thursday { 2 } else { 1 }
    expect found.map(it => it.thirst) == [-12, -12, air, 75, air, air]
  }
}

test "dough rises by the kettle, and not on the cold counter" {
  var warm = night_with(heap_at(xy(2260.0, 720.0))), cold = night_with(heap_at(xy(420.0, 720.0)))
  rest(edit warm, seconds(6.0))
  rest(edit cold, seconds(6.0))
  expect warm.dough.lead().rise() > 0.95 and cold.dough.lead().gas == 0
  expect warm.dough.lead().height > cold.dough.lead().height * 1.5
}

test "on Wednesday dough stays flat by the kettle and rises by the pot, and Thursday's kettle is hot" {
  var by_kettle = night_with(heap_at(xy(2260.0, 720.0)), day: :wednesday)
  rest(edit by_kettle, seconds(6.0))
  expect by_kettle.dough.lead().gas == 0 and by_kettle.dough.lead().size == 40

  (x, day) = each((2590.0, Day.wednesday), (2260.0, Day.thursday))
  var warm = night_with(heap_at(xy(x, 720.0)), day: day)
  rest(edit warm, seconds(6.0))
  expect warm.dough.lead().rise() > 0.95
}

// How risen full dough is after it's dropped from a height.
fn rise_after_fall(height: F64) -> F64 {
  var night = night_with(heap_at(xy(590.0, 720.0 - height)), gas: 1000)
  rest(edit night, seconds(2.0))
  F64(night.dough.lead().gas) / 40000.0
}

test "the longer the fall, the more gas it knocks out" {
  expect rise_after_fall(10.0) > 0.99
  expect 0.6 < rise_after_fall(120.0) < 0.85
  expect rise_after_fall(400.0) < 0.2
}

test "a lump keeps for half a minute and then dries, while the player's piece stays moist" {
  var night = night_with(heap_at(xy(420.0, 720.0), size: 16) + heap_at(xy(1800.0, 720.0), size: 8))
  rest(edit night, seconds(29.0))
  expect night.dough.blobs.size == 24
  rest(edit night, seconds(122.0))
  expect night.dough.blobs.size == 16 and night.dough.lead().size == 16
  expect night.crusts.size == 8 and night.crusts.all(crust => crust.x > 1400.0 and crust.y == 720.0)
}

test "on Thursday a lump keeps for 14 seconds and is all crust by 76, and the player's piece is moist" {
  set_time_limit(120s)

  // The lump has the least hardy blob there can be, which is the first, and the hardiest, the 29th.
  lump = heap_at(xy(1820.0, 720.0), size: 29)
  var night = night_with(lump + heap_at(xy(90.0, 720.0), size: 30), day: :thursday)
  rest(edit night, seconds(14.0))
  expect night.dough.dried == 0
  rest(edit night, seconds(2.0))
  expect night.dough.dried > 0
  rest(edit night, seconds(60.0))
  expect night.dough.shape.lumps().is_empty() and night.crusts.size == 29
  expect night.dough.lead().size == 30 and night.dough.blobs.all(blob => blob.thirst == 0)
}

test "on Friday the window is shut again, and a lump is whole after 29 seconds" {
  lump = heap_at(xy(1820.0, 720.0), size: 8)
  var night = night_with(lump + heap_at(xy(90.0, 720.0), size: 16), day: :friday)
  rest(edit night, seconds(29.0))
  expect night.dough.dried == 0 and night.dough.blobs.size - night.dough.lead().size == 8
}

test "a dash through the flame costs some blobs, but not most" {
  var night = night_with(heap_at(xy(2260.0, 720.0)))
  draw_to(edit night, 2620.0, 700.0, seconds(4.0))
  expect 2 <= night.dough.dried <= 12 and night.dough.lead().center.x > 2560.0
}
