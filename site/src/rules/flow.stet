// How blobs push, pull and slide on one another and on the kitchen. This only proposes where they
// go next. It's given the dough to read, so it can't make or lose any.
import ./bowl
import ./dough { Blob, Dough }
import ./shape { Body, skin }
import ./solid { Solid }
import ./vector { Vector, xy }

part proofs/flow

pub const ticks_a_second = 60
pub const tick = 1.0 / 60.0

// Stiff springs need shorter steps than a tick.
const substeps = 3
const substep = tick / 3.0

const stiffness = 10000.0
const stickiness = 650.0
const viscosity = 0.045

// At this speed a blob moves less in a substep than it would need to pass through anything.
const top_speed = 700.0

// No blob comes from farther than this to meet something within one tick.
const margin = 12.0

// Two blobs that are near enough to act on each other. If just one is planted, their bond is
// weak, so that the other can ooze past it and away.
data Neighbors { a: Int, b: Int, bond: F64 }

pub fn next_bodies(dough: Dough, forces: [Vector], solids: [Solid], ticks: Int) -> List<Body> {
  claim result.size == dough.blobs.size

  var bodies = copy dough.shape.bodies
  pairs = neighbors(dough)
  obstacles = nearby_solids(bodies, solids)
  for _ in 0..substeps {
    bodies = after_interacting(bodies, pairs)
    bodies = after_gliding(bodies, dough.blobs, forces, ticks)
    bodies = after_colliding(bodies, obstacles, solids, dough)
  }

  bodies
}

fn after_interacting(take bodies: List<Body>, pairs: [Neighbors]) -> List<Body> {
  for pair in pairs { interact(edit bodies, pair) }
  bodies
}

fn after_gliding(
  take bodies: List<Body>,
  blobs: [Blob],
  forces: [Vector],
  ticks: Int,
) -> List<Body> {
  for i in 0..bodies.size {
    edit body = bodies[i]
    body.velocity = (body.velocity + forces[i] * substep).limited_to(top_speed)
    if blobs[i].is_planted { body.velocity.x = 0.0 }
    body.at += body.velocity * substep
    body.radius += (breathing_radius(blobs[i], ticks) - body.radius) * 0.04
  }

  bodies
}

fn after_colliding(
  take bodies: List<Body>,
  obstacles: [(Int, Int)],
  solids: [Solid],
  dough: Dough,
) -> List<Body> {
  for (i, solid) in obstacles {
    collide(edit bodies[i], solids[solid], dough.shape.leads(i), dough.blobs[i].is_planted)
  }

  bodies
}

// Each blob swells and shrinks at its own pace. Besides looking alive, that keeps the blobs from
// locking into a crystal that wouldn't flow.
fn breathing_radius(blob: Blob, ticks: Int) -> F64 {
  period = 34 + blob.serial % 7 * 5
  is_swelling = (ticks + blob.serial * 13) % period * 2 < period
  blob.full_radius() * if is_swelling { 1.2 } else { 0.9 }
}

fn neighbors(dough: Dough) -> List<Neighbors> {
  claim every pair in result {
    0 <= pair.a < pair.b < dough.blobs.size
      and not is_far(dough.shape.bodies[pair.a], dough.shape.bodies[pair.b])
  }

  var pairs = List<Neighbors>()
  bodies = dough.shape.bodies
  for b, second in bodies {
    for a in 0..b {
      reach = (bodies[a].radius + second.radius) * skin + 3.0
      if (bodies[a].at.x - second.at.x).abs() > reach { continue }
      if (bodies[a].at.y - second.at.y).abs() > reach { continue }
      is_tearing = dough.blobs[a].is_planted != dough.blobs[b].is_planted
      pairs.push(Neighbors { a, b, bond: if is_tearing { 0.2 } else { 1.0 } })
    }
  }

  pairs
}

// The position of a blob and of a solid, for each two that could meet in this tick.
fn nearby_solids(bodies: [Body], solids: [Solid]) -> List<(Int, Int)> {
  claim every (i, solid) in result { 0 <= i < bodies.size and 0 <= solid < solids.size }

  var found = List<(Int, Int)>()
  for s, solid in solids {
    for i, body in bodies {
      if solid.bounds.has(body.at, margin: body.radius + margin) { found.push((i, s)) }
    }
  }

  found
}

// Cores push each other apart, and skins pull together. A neck has few skins across it, so it's
// where stretched dough gives way.
fn interact(edit bodies: [Body], pair: Neighbors) {
  (a, b) = (pair.a, pair.b)
  (dx, dy) = (bodies[b].at.x - bodies[a].at.x, bodies[b].at.y - bodies[a].at.y)
  distance = (dx * dx + dy * dy).sqrt()
  stretch = distance / (bodies[a].radius + bodies[b].radius)
  if stretch >= skin { return }

  slack = (stretch - 1.0) / (skin - 1.0)
  pull = if stretch < 1.0 {
    (stretch - 1.0) * stiffness
  } else {
    4.0 * slack * (1.0 - slack) * stickiness
  }

  direction = if distance > 0.0 { xy(dx / distance, dy / distance) } else { xy(1.0, 0.0) }
  drag = viscosity * pair.bond * min(1.0 - slack, 1.0)
  kick = direction * (pull * pair.bond * substep) + (bodies[b].velocity - bodies[a].velocity) * drag
  bodies[a].velocity += kick
  bodies[b].velocity -= kick
}

// Dough doesn't bounce. It loses all its speed into a surface. The player's piece slides easily
// along a floor, and a lump hardly at all.
fn collide(edit body: Body, solid: Solid, is_led: Bool, is_planted: Bool) {
  clearance = solid.clearance(body.at)
  if clearance.distance >= body.radius { return }
  way_out = if solid.is_bowl {
    bowl.way_out(clearance.normal, is_planted)
  } else {
    clearance.normal
  }

  body.at += way_out * (body.radius - clearance.distance)
  body.velocity -= way_out * min(body.velocity.along(way_out), 0.0)
  if clearance.normal.y >= -0.7 { return }
  body.velocity *= if is_led { 0.98 } else { 0.5 }
  if solid.is_bowl { bowl.slide(edit body, solid.bounds, is_led) }
}

// Whether two lists have just the same items for the blobs in a group.
pub spec fn agree_on<T>(group: [Bool], a: [T], b: [T]) -> Bool {
  a.size == group.size
    and b.size == group.size
    and every i in 0..group.size { not group[i] or identical(a[i], b[i]) }
}

// Whether every blob in a group is at least a little way from touching any that's outside it.
pub spec fn is_out_of_reach(group: [Bool], bodies: [Body]) -> Bool {
  group.size == bodies.size and every b in 0..bodies.size {
    every a in 0..b { group[a] == group[b] or is_far(bodies[a], bodies[b]) }
  }
}

spec fn is_far(a: Body, b: Body) -> Bool {
  reach = (a.radius + b.radius) * skin + 3.0
  (a.at.x - b.at.x).abs() > reach or (a.at.y - b.at.y).abs() > reach
}
