// The proof that a force is only felt by blobs that are near the one it acts on. It follows two
// runs of the physics, which differ only in the forces outside a group, through each stage of a
// substep.
part of flow

pub proof fn far_forces_are_not_felt(
  group: [Bool],
  dough: Dough,
  forces: [Vector],
  other_forces: [Vector],
  solids: [Solid],
  ticks: Int,
) {
  require is_out_of_reach(group, dough.shape.bodies), agree_on(group, forces, other_forces)
  require next_bodies(dough, forces, solids, ticks) returns _
  require next_bodies(dough, other_forces, solids, ticks) returns _
  claim agree_on(
    group,
    next_bodies(dough, forces, solids, ticks),
    next_bodies(dough, other_forces, solids, ticks),
  )

  substeps_agree(group, dough, forces, other_forces, solids, ticks, substeps)
}

proof fn substeps_agree(
  group: [Bool],
  dough: Dough,
  forces: [Vector],
  other_forces: [Vector],
  solids: [Solid],
  ticks: Int,
  done: Int,
) {
  require is_out_of_reach(group, dough.shape.bodies), agree_on(group, forces, other_forces)
  require 0 <= done <= substeps
  require next_bodies.given(dough, forces, solids, ticks).reaches(done)
  require next_bodies.given(dough, other_forces, solids, ticks).reaches(done)
  claim agree_on(
    group,
    next_bodies.given(dough, forces, solids, ticks).after(done).bodies,
    next_bodies.given(dough, other_forces, solids, ticks).after(done).bodies,
  )

  if done == 0 { return }
  substeps_agree(group, dough, forces, other_forces, solids, ticks, done - 1)
  bodies = next_bodies.given(dough, forces, solids, ticks).after(done - 1).bodies
  others = next_bodies.given(dough, other_forces, solids, ticks).after(done - 1).bodies

  pairs = neighbors(dough)
  interacting_agrees(group, bodies, others, pairs)
  (pushed, others_pushed) = (after_interacting(bodies, pairs), after_interacting(others, pairs))

  gliding_agrees(group, pushed, others_pushed, dough.blobs, forces, other_forces, ticks)
  moved = after_gliding(pushed, dough.blobs, forces, ticks)
  others_moved = after_gliding(others_pushed, dough.blobs, other_forces, ticks)

  obstacles = nearby_solids(dough.shape.bodies, solids)
  colliding_agrees(group, moved, others_moved, obstacles, solids, dough)
}

proof fn interacting_agrees(group: [Bool], a: List<Body>, b: List<Body>, pairs: [Neighbors]) {
  require agree_on(group, a, b)
  require every pair in pairs {
    0 <= pair.a < pair.b < group.size and group[pair.a] == group[pair.b]
  }

  claim agree_on(group, after_interacting(a, pairs), after_interacting(b, pairs))

  prove every n in 0..pairs.size + 1 {
    agree_on(
      group,
      after_interacting.given(a, pairs).after(n).bodies,
      after_interacting.given(b, pairs).after(n).bodies,
    )
  }
}

proof fn gliding_agrees(
  group: [Bool],
  a: List<Body>,
  b: List<Body>,
  blobs: [Blob],
  forces: [Vector],
  other_forces: [Vector],
  ticks: Int,
) {
  require agree_on(group, a, b), agree_on(group, forces, other_forces), blobs.size == group.size
  claim if after_gliding(a, blobs, forces, ticks) returns x
      and after_gliding(b, blobs, other_forces, ticks) returns y {
    agree_on(group, x, y)
  }
}

proof fn colliding_agrees(
  group: [Bool],
  a: List<Body>,
  b: List<Body>,
  obstacles: [(Int, Int)],
  solids: [Solid],
  dough: Dough,
) {
  require agree_on(group, a, b), dough.blobs.size == group.size
  require every (i, solid) in obstacles { 0 <= i < group.size and 0 <= solid < solids.size }
  claim agree_on(
    group,
    after_colliding(a, obstacles, solids, dough),
    after_colliding(b, obstacles, solids, dough),
  )

  prove every n in 0..obstacles.size + 1 {
    agree_on(
      group,
      after_colliding.given(a, obstacles, solids, dough).after(n).bodies,
      after_colliding.given(b, obstacles, solids, dough).after(n).bodies,
    )
  }
}
