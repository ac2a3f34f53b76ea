// The forces on each blob from gravity and from the dough's own will. They're accelerations, in
// kitchen units a second squared.
import ./dough { Blob, Dough, Piece }
import ./footing { Footing }
import ./shape { Body }
import ./vector { Vector, mix, ramp, xy }

const crawl_speed = 125.0

// How quickly dough takes up the speed that it wants, per second.
const eagerness = 9.0

// Gas makes dough light.
fn gravity(rise: F64) -> F64 { mix(900.0, 480.0, rise) }

// How tall dough can stand when it's drawn upward.
fn reach(rise: F64) -> F64 { mix(90.0, 185.0, rise) }

fn climb_speed(rise: F64) -> F64 { mix(80.0, 125.0, rise) }

// The heading is where the player is drawing the dough, at a length of at most one.
pub fn forces(dough: Dough, heading: Vector, footing: Footing) -> List<Vector> {
  var forces = List.filled(dough.blobs.size, Vector {})
  for number in dough.shape.lumps() + [dough.shape.lead] {
    members = dough.shape.members(number)

    // The free blobs gather about their own middle, or they could never leave the planted ones.
    piece = dough.total(members.filter(i => not dough.blobs[i].is_planted))
    for i in members {
      (blob, body) = (dough.blobs[i], dough.shape.bodies[i])
      forces[i] = if blob.is_planted {
        xy(0.0, gravity(blob.rise()))
      } else if number != dough.shape.lead {
        at_rest(body, piece, 0.0)
      } else if footing.hold is some(hold) {
        clinging(body, piece, heading, hold)
      } else {
        crawling(body, piece, heading, footing.is_standing)
      }
    }
  }

  forces
}

// Dough draws in its sides, which heaps it up instead of letting it spread into a puddle. The
// harder it strains, the taller it stands.
fn at_rest(body: Body, piece: Piece, strain: F64) -> Vector {
  firmness = mix(17.0, 24.0, piece.rise()) * (1.0 + 4.0 * strain) * 100.0 / F64(piece.size + 40)
  squeeze = (piece.center.x - body.at.x).clamp(-90.0, 90.0) * firmness
  stretch = ((body.at.y - piece.center.y) / (piece.height + 1.0) * 2.0) * 1300.0 * strain
  xy(squeeze, gravity(piece.rise()) * (1.0 - 0.3 * strain) + stretch)
}

fn crawling(body: Body, piece: Piece, heading: Vector, is_standing: Bool) -> Vector {
  if not is_standing {
    return at_rest(body, piece, 0.0) + xy((heading.x * 40.0 - body.velocity.x) * 3.0, 0.0)
  }

  // The top runs ahead of the bottom, so that the dough leans and rolls over itself.
  height = ((piece.center.y - body.at.y) / 50.0).clamp(-1.0, 1.0)
  wanted = heading.x * crawl_speed * (1.15 + 0.35 * height)
  tallest = reach(piece.rise())
  strain = ramp(heading.y, -0.15, -0.8) * ramp(piece.height, tallest, tallest * 0.7)
  at_rest(body, piece, strain) + xy((wanted - body.velocity.x) * eagerness, 0.0)
}

fn clinging(body: Body, piece: Piece, heading: Vector, hold: Vector) -> Vector {
  // Dough that's drawn straight into a wall goes up it, and so pours over whatever is in the way.
  into_wall = max(heading.x * hold.x, 0.0) * (1.0 - 2.0 * heading.y).clamp(0.0, 1.0)
  along_surface = heading - hold * min(heading.along(hold), 0.0)
  course = (along_surface - xy(0.0, into_wall * 1.5)).limited_to(1.0)
  wanted = xy(course.x * crawl_speed, course.y * climb_speed(piece.rise()))
  gather = (piece.center - body.at).limited_to(90.0) * 18.0
  (wanted - body.velocity) * eagerness + gather + hold * 330.0
}
