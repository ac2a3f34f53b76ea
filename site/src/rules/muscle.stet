// The forces on each blob from gravity and from the dough's own will. They're accelerations, in
// kitchen units a second squared.
import ./bowl
import ./dough { Blob, Dough, Piece }
import ./footing { Footing }
import ./shape { Body }
import ./vector { Vector, mix, ramp, xy }

const crawl_speed = 125.0
const pour_speed = 170.0

// How quickly dough takes up the speed that it wants, per second.
const eagerness = 9.0

// Gas makes dough light.
fn gravity(rise: F64) -> F64 { mix(900.0, 480.0, rise) }

// How tall dough can stand when it's drawn upward.
fn reach(rise: F64) -> F64 { mix(90.0, 185.0, rise) }

fn climb_speed(rise: F64) -> F64 { mix(72.0, 125.0, rise) }

// The heading is where the player is drawing the dough, at a length of at most one.
pub fn forces(dough: Dough, heading: Vector, footing: Footing) -> List<Vector> {
  claim result.size == dough.blobs.size
  claim every i, force in result { identical(force, force_on(dough, i, heading, footing)) }

  var forces = List.filled(dough.blobs.size, Vector {})
  numbers = dough.shape.lumps() + [dough.shape.lead]
  prove every piece in dough.shape.pieces { numbers.has(piece) }
  for done, number in numbers {
    invariant forces.size == dough.blobs.size
    invariant every i, force in forces {
      not numbers[..done].has(dough.shape.pieces[i])
        or identical(force, force_on(dough, i, heading, footing))
    }

    (members, piece) = (dough.shape.members(number), free_part(dough, number))
    prove every i, its_piece in dough.shape.pieces { its_piece != number or members.has(i) }
    for at, i in members {
      invariant forces.size == dough.blobs.size
      invariant every j, force in forces {
        is_done = numbers[..done].has(dough.shape.pieces[j]) or members[..at].has(j)
        not is_done or identical(force, force_on(dough, j, heading, footing))
      }

      (blob, body) = (dough.blobs[i], dough.shape.bodies[i])
      forces[i] = if blob.is_planted {
        xy(0.0, gravity(blob.rise()))
      } else if number != dough.shape.lead {
        at_rest(body, piece, 0.0)
      } else {
        led(body, piece, heading, footing)
      }
    }
  }

  forces
}

// Steering acts on every free blob of the player's piece, and on no other.
pub spec fn force_on(dough: Dough, i: Int, heading: Vector, footing: Footing) -> Vector {
  require 0 <= i < dough.blobs.size

  if dough.shape.leads(i) and not dough.blobs[i].is_planted {
    led(dough.shape.bodies[i], free_part(dough, dough.shape.lead), heading, footing)
  } else {
    unsteered_force_on(dough, i)
  }
}

// This isn't given the heading, or the footing that depends on it.
spec fn unsteered_force_on(dough: Dough, i: Int) -> Vector {
  require 0 <= i < dough.blobs.size

  if dough.blobs[i].is_planted { return xy(0.0, gravity(dough.blobs[i].rise())) }
  at_rest(dough.shape.bodies[i], free_part(dough, dough.shape.pieces[i]), 0.0)
}

// The free blobs gather about their own middle, or they could never leave the planted ones.
fn free_part(dough: Dough, number: Int) -> Piece {
  dough.total(dough.shape.members(number).filter(i => not dough.blobs[i].is_planted))
}

fn led(body: Body, piece: Piece, heading: Vector, footing: Footing) -> Vector {
  if footing.seat is some(seat) { return bowl.seated(body, piece, seat) }

  span = footing.span else return falling(body, piece, heading)
  effort = if footing.hold is some(hold) {
    // Dough under a shelf has nothing to pour over.
    if hold.y < -0.5 { return clinging(body, piece, heading, hold) }
    is_over_the_top = body.at.y < span.top - 12.0 and heading.y > -0.75
    if is_over_the_top {
      crawling(body, piece, xy(heading.x, 0.0))
    } else {
      clinging(body, piece, heading, hold)
    }
  } else if footing.is_standing {
    crawling(body, piece, heading)
  } else {
    return falling(body, piece, heading)
  }

  // Whatever has got out past an edge stops pushing on, and pours.
  overhang = if heading.x > 0.0 { body.at.x - span.right } else { span.left - body.at.x }
  pouring = (xy(0.0, pour_speed) - body.velocity) * eagerness * 1.6
  effort.toward(
    pouring,
    ramp(overhang, 8.0, 30.0) * ramp(heading.y, -0.6, -0.3) * ramp(heading.x.abs(), 0.1, 0.4),
  )
}

// Dough draws in its sides, which heaps it up instead of letting it spread into a puddle. The
// harder it strains, the taller it stands.
fn at_rest(body: Body, piece: Piece, strain: F64) -> Vector {
  firmness = mix(17.0, 24.0, piece.rise()) * (1.0 + 4.0 * strain) * 100.0 / F64(piece.size + 40)
  squeeze = (piece.center.x - body.at.x).clamp(-90.0, 90.0) * firmness
  stretch = ((body.at.y - piece.center.y) / (piece.height + 1.0) * 2.0) * 1300.0 * strain
  xy(squeeze, gravity(piece.rise()) * (1.0 - 0.3 * strain) + stretch)
}

fn falling(body: Body, piece: Piece, heading: Vector) -> Vector {
  at_rest(body, piece, 0.0) + xy((heading.x * 40.0 - body.velocity.x) * 3.0, 0.0)
}

pub fn crawling(body: Body, piece: Piece, heading: Vector) -> Vector {
  // The top and the front run ahead, so that the dough stretches out and rolls over itself.
  height = ((piece.center.y - body.at.y) / 50.0).clamp(-1.0, 1.0)
  wanted = heading.x * crawl_speed * (1.15 + 0.3 * height + 0.6 * frontness(body, piece, heading))
  tallest = reach(piece.rise())
  strain = ramp(heading.y, -0.15, -0.8) * ramp(piece.height, tallest, tallest * 0.7)
  at_rest(body, piece, strain) + xy((wanted - body.velocity.x) * eagerness, 0.0)
}

fn clinging(body: Body, piece: Piece, heading: Vector, hold: Vector) -> Vector {
  // Dough that's drawn straight into a wall goes up it, and so pours over whatever is in the way.
  into_wall = max(heading.x * hold.x, 0.0) * (1.0 - 2.0 * heading.y).clamp(0.0, 1.0)
  along_surface =
    (heading - hold * heading.along(hold)) * 1.5 + hold * max(heading.along(hold), 0.0) * 0.3
  course = (along_surface - xy(0.0, into_wall * 1.5)).limited_to(1.0)
  wanted = xy(course.x * crawl_speed, course.y * climb_speed(piece.rise()))
  eager = wanted * (1.0 + 0.6 * frontness(body, piece, course))

  // It hangs from a shelf in a drop, which is flatter the more there is of it.
  roundness = if hold.y < -0.5 { 1700.0 / F64(piece.size + 40) } else { 9.0 }
  gather = (piece.center - body.at).limited_to(90.0) * roundness
  (eager - body.velocity) * eagerness + gather + hold * 330.0
}

// This is 1 for a blob at the front of its piece, and -1 for one at the back.
fn frontness(body: Body, piece: Piece, way: Vector) -> F64 {
  ((body.at - piece.center).along(way) / 50.0).clamp(-1.0, 1.0)
}
