import ./shape { Body }
import ./support/play { first_bowl }

fn blobs_at(at: Vector, count: Size) -> List<Body> { List.filled(count, Body { at, radius: 6.0 }) }

fn Spoon.bear(edit self, bodies: [Body]) {
  for _ in 0..60 { @weigh(Shape(bodies)) }
}

const in_bowl = first_bowl - xy(0.0, 4.0)

test "the gate lifts for twelve blobs, but not for eleven, and drops when they go" {
  var spoon = spoons(:monday)[0]
  spoon.bear(blobs_at(in_bowl, 11) + blobs_at(xy(1800.0, 710.0), 30))
  expect spoon.load == 11 and spoon.lift == 0.0
  spoon.bear(blobs_at(in_bowl, 12))
  expect spoon.lift == 1.0
  spoon.bear([])
  expect spoon.lift == 0.0
}

test "the ring holds the gate open for good" {
  var spoon = spoons(:monday)[0]
  spoon.bear(blobs_at(spoon.ring, 1))
  spoon.bear([])
  expect spoon.is_latched and spoon.lift == 1.0
}

test "a dropping gate stops on dough" {
  var spoon = Spoon { ..spoons(:monday)[0], lift: 1.0 }
  spoon.bear(blobs_at(xy(spoon.gate_x, 680.0), 1))
  expect 660.0 < spoon.gate().bottom < 674.0
}

test "dough under a spoon's shelf doesn't weigh on it" {
  var spoon = spoons(:monday)[1]
  spoon.bear(blobs_at(xy(spoon.base.x, 510.0), 40))
  expect spoon.load == 0
}

test "a bowl takes in dough that bulges a little over its rim, up to the height of a tall heap" {
  spoon = spoons(:monday)[each(0, 1)]
  for side in [-1.0, 1.0] {
    expect spoon.holds(spoon.base + xy(side * 73.0, -109.0))
    expect not spoon.holds(spoon.base + xy(side * 75.0, -30.0))
    expect not spoon.holds(spoon.base + xy(side * 30.0, -111.0))
  }
}

test "on Tuesday alone, the gates lift for 18 and 28 blobs, and not for one fewer" {
  for day in Day.all {
    for which, enough in if day == :tuesday { [18, 28] } else { [12, 20] } {
      var spoon = spoons(day)[which]
      spoon.bear(blobs_at(spoon.base - xy(0.0, 30.0), enough - 1))
      expect spoon.lift == 0.0
      spoon.bear(blobs_at(spoon.base - xy(0.0, 30.0), enough))
      expect spoon.lift == 1.0
    }
  }
}
