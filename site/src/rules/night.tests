import ./vector { xy }

// Draws the dough toward a point for some seconds.
fn Night.draw_to(edit self, x: F64, y: F64, seconds: F64) {
  for _ in 0..(seconds * 60.0).to_int_clamped() { _ = @step(xy(x, y)) }
}

fn Night.rest(edit self, seconds: F64) {
  for _ in 0..(seconds * 60.0).to_int_clamped() { _ = @step(none) }
}

test "the starter stays in its jar until it's drawn out" {
  var night = Night()
  night.rest(3.0)
  expect night.dough.shape.bodies.all(body => kitchen.jar_inside.has(body.at))
  night.draw_to(520.0, 450.0, 6.0)
  expect night.dough.lead().center.distance_to(xy(520.0, 700.0)) < 30.0
  expect night.dough.shape.lumps().is_empty()
}

test "the flour on the way down from the jar adds its eight blobs" {
  var night = Night()
  night.draw_to(520.0, 450.0, 6.0)
  expect night.dough.lead().size == 36 + 3 + 5
}
