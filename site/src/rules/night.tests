import ./vector { xy }

// Draws the dough toward a point for some seconds.
fn Night.draw_to(edit self, x: F64, y: F64, seconds: F64) {
  for _ in 0..(seconds * 60.0).to_int_clamped() { _ = @step(xy(x, y)) }
}

// Blobs that stand on one point.
fn heap_at(x: F64, y: F64, size: Size = 40) -> List<Vector> {
  List.filled_by(size, i => xy(x - 45.0 + F64(i % 8) * 13.0, y - 8.0 - F64(i / 8) * 13.0))
}

// A night that begins somewhere other than the jar.
fn night_with(places: [Vector], gas: dough.Gas = 0) -> Night {
  Night { dough: Dough(places, gas), heaps: flour.spills }
}

fn Night.rest(edit self, seconds: F64) {
  for _ in 0..(seconds * 60.0).to_int_clamped() { _ = @step(none) }
}

test "the starter stays in its jar until it's drawn out" {
  var night = Night()
  night.rest(3.0)
  expect night.dough.shape.bodies.all(body => kitchen.jar_inside.has(body.at))
  night.draw_to(520.0, 450.0, 6.0)
  expect night.dough.lead().center.distance_to(xy(520.0, 700.0)) < 30.0
  expect night.dough.shape.lumps().is_empty()
}

test "the flour on the way down from the jar adds its eight blobs" {
  var night = Night()
  night.draw_to(520.0, 450.0, 6.0)
  expect night.dough.lead().size == 36 + 3 + 5
}

test "dough rises by the kettle, and not on the cold counter" {
  var warm = night_with(heap_at(2260.0, 720.0)), cold = night_with(heap_at(420.0, 720.0))
  warm.rest(6.0)
  cold.rest(6.0)
  expect warm.dough.lead().rise() > 0.95 and cold.dough.lead().gas == 0
  expect warm.dough.lead().height > cold.dough.lead().height * 1.5
}

// How risen full dough is after it's dropped from a height.
fn rise_after_fall(height: F64) -> F64 {
  var night = night_with(heap_at(590.0, 720.0 - height), gas: 1000)
  night.rest(2.0)
  F64(night.dough.lead().gas) / 40000.0
}

test "the longer the fall, the more gas it knocks out" {
  expect rise_after_fall(10.0) > 0.99
  expect 0.6 < rise_after_fall(120.0) < 0.85
  expect rise_after_fall(400.0) < 0.2
}

test "a lump keeps for half a minute and then dries, while the player's piece stays moist" {
  var night = night_with(heap_at(420.0, 720.0, size: 16) + heap_at(1800.0, 720.0, size: 8))
  night.rest(29.0)
  expect night.dough.blobs.size == 24
  night.rest(122.0)
  expect night.dough.blobs.size == 16 and night.dough.lead().size == 16
  expect night.crusts.size == 8 and night.crusts.all(crust => crust.x > 1400.0)
}

test "a dash through the flame costs some blobs, but not most" {
  var night = night_with(heap_at(2260.0, 720.0))
  night.draw_to(2620.0, 700.0, 4.0)
  expect 2 <= night.dough.dried <= 12 and night.dough.lead().center.x > 2560.0
}

test "a lump is left where it's planted, and can be collected again" {
  var night = night_with(heap_at(400.0, 720.0))
  night.rest(1.0)
  night.leave_lump()
  night.draw_to(640.0, 700.0, 3.0)
  [lump] = night.dough.shape.lumps() else panic("there should be one lump")
  expect 10 <= night.dough.piece(lump).size <= 12 and night.dough.piece(lump).center.x < 400.0
  night.draw_to(370.0, 700.0, 3.0)
  expect night.dough.lead().size == 40 + 5 + 4
}

test "planted blobs let go again if the dough never pulls away" {
  var night = night_with(heap_at(400.0, 720.0))
  night.leave_lump()
  night.rest(7.0)
  expect night.is_tearing()
  night.rest(1.1)
  expect not night.is_tearing() and night.dough.lead().size == 40
}

test "the gate drops before the dough can run to it from the spoon" {
  var night = night_with(heap_at(1690.0, 694.0, size: 96), gas: each(0, 1000))
  night.rest(1.5)
  expect night.spoons[0].lift == 1.0
  night.draw_to(2200.0, 700.0, 5.0)
  expect night.dough.shape.bodies.all(body => body.at.x < 1960.0)
}

test "a lump holds the spoon down while the rest goes through the gate" {
  start = 1690.0 + each(-40.0, 0.0, 40.0)
  var night = night_with(heap_at(start, 694.0, size: each(32, 72)), gas: each(0, 800))
  night.rest(1.0)
  night.leave_lump()
  night.draw_to(2080.0, 700.0, 5.0)
  expect night.spoons[0].is_down() and night.dough.lead().center.x > 2000.0
}
