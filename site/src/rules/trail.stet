// Where the dough has been.
import ./footing { Contact }
import ./vector { Vector }

const stride = 16.0
const smear_spacing = 11.0

// The middle of the dough never moves this far in a tick, unless another piece has taken the lead.
const leap = 120.0

// A dab of dough on a surface. The normal points away from the surface.
pub data Smear { at: Vector, normal: Vector }

pub type Trail {
  // The path of the dough's middle. A new leg starts when the player moves to another piece.
  pub readonly legs: List<List<Vector>> = [],
  pub readonly smears: List<Smear> = [],
  // How long all the legs are. A kitchen unit is a millimeter.
  pub readonly length: F64 = 0.0,
  smeared: Set<(Int, Int)> = Set(),
}

pub fn Trail.new() -> Trail { Trail {} }

pub fn Trail.pass_through(edit self, center: Vector) {
  step = @legs.last()?.last()?.distance_to(center) else leap
  if step >= leap {
    @legs.push([center])
  } else if step >= stride {
    @legs[@legs.size - 1].push(center)
    @length += step
  }
}

pub fn Trail.points(self) -> List<Vector> { @legs.flat_map(leg => leg) }

// The legs as they were when this share of their points had been passed.
pub fn Trail.first_part(self, share: F64) -> List<List<Vector>> {
  var left = (F64(@legs.sum(leg => Int(leg.size))) * share).to_int_clamped()
  var part = List<List<Vector>>()
  for leg in @legs {
    if left <= 0 { break }
    part.push(leg[..min(left, leg.size)])
    left -= leg.size
  }

  part
}

// Each spot is smeared only once, so the trail can't outgrow the kitchen.
pub fn Trail.smear(edit self, contacts: [Contact]) {
  for contact in contacts {
    spot = contact.at / smear_spacing
    key = (spot.x.to_int_clamped(), spot.y.to_int_clamped())
    if @smeared.has(key) { continue }
    @smeared.add(key)
    @smears.push(Smear { at: contact.at, normal: contact.normal })
  }
}

test "the trail measures what was crawled, but not jiggling or a change of piece" {
  var trail = Trail()
  for x in [0.0, 5.0, -5.0, 20.0, 50.0, 500.0, 480.0] { trail.pass_through(Vector { x }) }
  expect trail.legs.map(leg => leg.map(point => point.x)) == [[0.0, 20.0, 50.0], [500.0, 480.0]]
  expect trail.length == 70.0 and trail.points().size == 5
  expect trail.first_part(0.8).map(leg => leg.size) == [3, 1] and trail.first_part(0.0).is_empty()
}

test "a spot that's crossed twice has one smear" {
  var trail = Trail()
  trail.smear([1.0, 2.0, 30.0, 3.0].map(x => Contact {
    at: Vector { x },
    normal: Vector {},
    is_slick: false,
  }))

  expect trail.smears.map(smear => smear.at.x) == [1.0, 30.0]
}
