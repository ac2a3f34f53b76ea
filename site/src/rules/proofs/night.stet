// The proof that steering moves no piece but the player's.
part of night

// Runs one tick twice, with different aims. Any lumps that are out of reach of the rest end up in
// just the same places, at the same speeds. A tick that removes a crust is left out, since that
// renumbers the blobs. Nothing calls this.
pub fn lumps_ignore_the_aim(
  night: Night,
  lumps: [Bool],
  aim: Vector?,
  other_aim: Vector?,
) -> ProofOnly<Bool> {
  claim result

  var one = copy night, other = copy night
  _ = one.step(aim)
  _ = other.step(other_aim)

  spec before = night.dough
  spec are_lumps = flow.is_out_of_reach(lumps, before.shape.bodies)
    and every i in 0..lumps.size { not lumps[i] or not before.shape.leads(i) }
  spec is_covered =
    are_lumps and one.dough.dried == before.dried and other.dough.dried == before.dried
  proof if is_covered and night.ending is none {
    forces = muscle.forces(before, night.heading(aim), one.hold.footing)
    other_forces = muscle.forces(before, night.heading(other_aim), other.hold.footing)
    flow.far_forces_are_not_felt(lumps, before, forces, other_forces, night.solids(), night.ticks)
  }

  proof_only(
    not is_covered
      or flow.agree_on(
        lumps,
        one.dough.shape.bodies[..lumps.size],
        other.dough.shape.bodies[..lumps.size],
      )
  )
}
