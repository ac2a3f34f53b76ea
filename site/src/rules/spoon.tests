import ./night { night_with, raise_gate }
import ./shape { Body }
import ./support/play { draw_to, first_bowl, heap_at, left, rest, right, second_bowl, seconds }

fn blobs_at(at: Vector, count: Size) -> List<Body> { List.filled(count, Body { at, radius: 6.0 }) }

fn Spoon.bear(edit self, bodies: [Body]) {
  for _ in 0..60 { @weigh(Shape(bodies)) }
}

const in_bowl = first_bowl - xy(0.0, 4.0)

test "the gate lifts for twelve blobs, but not for eleven, and drops when they go" {
  var spoon = spoons(:monday)[0]
  spoon.bear(blobs_at(in_bowl, 11) + blobs_at(xy(1800.0, 710.0), 30))
  expect spoon.load == 11 and spoon.lift == 0.0
  spoon.bear(blobs_at(in_bowl, 12))
  expect spoon.lift == 1.0
  spoon.bear([])
  expect spoon.lift == 0.0
}

test "the ring holds the gate open for good" {
  var spoon = spoons(:monday)[0]
  spoon.bear(blobs_at(spoon.ring, 1))
  spoon.bear([])
  expect spoon.is_latched and spoon.lift == 1.0
}

test "a dropping gate stops on dough" {
  var spoon = Spoon { ..spoons(:monday)[0], lift: 1.0 }
  spoon.bear(blobs_at(xy(spoon.gate_x, 680.0), 1))
  expect 660.0 < spoon.gate().bottom < 674.0
}

test "dough under a spoon's shelf doesn't weigh on it" {
  var spoon = spoons(:monday)[1]
  spoon.bear(blobs_at(xy(spoon.base.x, 510.0), 40))
  expect spoon.load == 0
}

test "a bowl takes in dough that bulges a little over its rim, up to the height of a tall heap" {
  spoon = spoons(:monday)[each(0, 1)]
  for side in [-1.0, 1.0] {
    expect spoon.holds(spoon.base + xy(side * 73.0, -109.0))
    expect not spoon.holds(spoon.base + xy(side * 75.0, -30.0))
    expect not spoon.holds(spoon.base + xy(side * 30.0, -111.0))
  }
}

test "on Tuesday alone, the gates lift for 18 and 28 blobs, and not for one fewer" {
  for day in Day.all {
    for which, enough in if day == :tuesday { [18, 28] } else { [12, 20] } {
      var spoon = spoons(day)[which]
      spoon.bear(blobs_at(spoon.base - xy(0.0, 30.0), enough - 1))
      expect spoon.lift == 0.0
      spoon.bear(blobs_at(spoon.base - xy(0.0, 30.0), enough))
      expect spoon.lift == 1.0
    }
  }
}

test "the gate drops before the dough can run to it from the spoon" {
  var night = night_with(heap_at(first_bowl, size: 96), gas: each(0, 1000))
  rest(edit night, seconds(1.5))
  expect night.spoons[0].lift == 1.0
  draw_to(edit night, 2200.0, 700.0, seconds(5.0))
  expect night.dough.shape.bodies.all(body => body.at.x < 1960.0)
}

test "a gate that drops on the dough doesn't crush it, and it can crawl out" {
  var night = night_with(heap_at(xy(1960.0, 720.0), size: 48), gas: each(0, 1000))
  raise_gate(edit night, 0)
  rest(edit night, seconds(2.0))
  expect night.spoons[0].lift > 0.0
  draw_to(edit night, 2080.0, 700.0, seconds(3.0))
  expect night.dough.lead().size >= 48 and night.dough.lead().center.x > 2030.0
  expect night.spoons[0].lift == 0.0
}

test "a lump holds the spoon down while the rest goes through the gate" {
  start = first_bowl + right * each(-40.0, 0.0, 40.0)
  var night = night_with(heap_at(start, size: each(32, 72)), gas: each(0, 800))
  rest(edit night, seconds(1.0))
  night.leave_lump()
  draw_to(edit night, 2080.0, 700.0, seconds(5.0))
  expect night.spoons[0].is_down() and night.dough.lead().center.x > 2000.0
}

test "a lump that's left at the edge of a spoon stays on it" {
  var night = night_with(heap_at(second_bowl + left * 40.0, size: 64), gas: 600)
  rest(edit night, seconds(1.0))
  night.leave_lump()
  draw_to(edit night, 3400.0, 580.0, seconds(3.0))
  rest(edit night, seconds(25.0))
  expect night.spoons[1].is_down()

  // The bowl moves, so a smear on it would be left hanging in the air.
  expect not night.trail.smears.any(smear => night.spoons[1].holds(smear.at) and smear.at.y < 475.0)
}

test "dough leaves a spoon even when it's drawn down as well as along" {
  var night = night_with(heap_at(second_bowl, size: 64))
  rest(edit night, seconds(1.0))
  night.leave_lump()
  draw_to(edit night, 3400.0, 580.0, seconds(3.0))
  expect night.dough.lead().center.x > 3300.0
}
