// What the rules' tests share, to set dough down and play it. Every length of time is in ticks.
// `night_with` and its like are in night.tests, since no other tests may write to a Night.
import ../night { Night }
import ../vector { Vector, xy }

// The middle of the top of each spoon's bowl, before it dips.
pub const first_bowl = xy(1690.0, 694.0)
pub const second_bowl = xy(3190.0, 454.0)
pub const bowls = [first_bowl, second_bowl]

// The way that each arrow key draws the dough.
pub const left = xy(-1.0, 0.0)
pub const right = xy(1.0, 0.0)
pub const up = xy(0.0, -1.0)
pub const down = xy(0.0, 1.0)

pub fn seconds(count: F64) -> Int { (count * 60.0).to_int_clamped() }

// Blobs that stand on one point.
pub fn heap_at(at: Vector, size: Size = 40) -> List<Vector> {
  List.filled_by(size, i => xy(at.x - 45.0 + F64(i % 8) * 13.0, at.y - 8.0 - F64(i / 8) * 13.0))
}

pub fn rest(edit night: Night, ticks: Int) {
  for _ in 0..ticks { _ = night.step(none) }
}

pub fn rest_until_morning(edit night: Night) {
  while night.ending is none { rest(edit night, 1) }
}

// Draws the dough toward a point, as the pointer does.
pub fn draw_to(edit night: Night, x: F64, y: F64, ticks: Int) {
  for _ in 0..ticks { _ = night.step(xy(x, y)) }
}

// Draws the dough one way, as the keys do.
pub fn push(edit night: Night, way: Vector, ticks: Int) {
  for _ in 0..ticks {
    _ = night.step(night.dough.lead().center + way.unit() * 150.0)
  }
}

// Holds the pointer on the dough's middle, which keeps it from settling into a spoon's bowl.
pub fn hold_still(edit night: Night, ticks: Int) { push(edit night, Vector {}, ticks) }

// Climbs the bread bin, and leaps back off it into the basket.
pub fn leap_off_the_bread_bin(edit night: Night) {
  while night.dough.lead().center.x < 4290.0 and night.ending is none {
    push(edit night, up + right, 1)
  }

  while night.dough.lead().center.x > 4090.0 and night.ending is none {
    push(edit night, up + left, 1)
  }
}
