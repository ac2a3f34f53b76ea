// What keeps dough in a spoon's bowl. To the physics a bowl is a flat step with a rounded rim,
// which dough would creep off. So it has three holds, each on its own blobs:
//
// - A planted blob is held straight up, even on the rim, by `way_out`.
// - A lump's blobs slide toward the middle, by `slide`.
// - The player's free blobs gather about the middle while they aren't steered, by `seated`.
//
// The first two act as a blob meets the bowl, in flow.collide. The third takes the place of the
// player's steering, in muscle.led, whenever the piece's footing has a `seat`.
import ./dough { Dough, Piece }
import ./muscle
import ./shape { Body }
import ./solid { Area }
import ./spoon { Spoon, spoon_under }
import ./vector { Vector, ramp, xy }

// The speed that a lump's blob gains toward the middle, for each unit that it's away from it.
const slope = 0.2

// A seated blob is drawn up this hard once it has slopped over the rim. That comes on gradually,
// from `rim_band` above the bowl's top to as far below it.
const rim_lift = 3000.0
const rim_band = 6.0

// The way that a bowl pushes out a blob that's in it. Its own normal would edge a planted blob over
// the rim.
pub fn way_out(normal: Vector, is_planted: Bool) -> Vector {
  if is_planted and normal.y < 0.0 { xy(0.0, -1.0) } else { normal }
}

// This is for a blob that rests on the bowl.
pub fn slide(edit body: Body, bowl: Area, is_led: Bool) {
  if not is_led { body.velocity.x += (bowl.center().x - body.at.x) * slope }
}

// The bowl that the player's piece has been left alone in, if any.
pub fn seat(dough: Dough, spoons: [Spoon], is_steered: Bool) -> Area? {
  if is_steered { none } else { spoon_under(dough, spoons)?.bowl() }
}

// The force on a free blob of that piece, which takes the bowl's middle for its own.
pub fn seated(body: Body, piece: Piece, bowl: Area) -> Vector {
  lift = ramp(body.at.y, bowl.top - rim_band, bowl.top + rim_band) * rim_lift
  muscle.crawling(body, Piece { ..piece, center: bowl.center() }, Vector {}) - xy(0.0, lift)
}
