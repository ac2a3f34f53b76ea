// One tick of the dough's movement, and the grip that it spends on clinging.
import ./dough { Dough }
import ./flow { tick }
import ./footing { Contact, Footing }
import ./muscle
import ./shape { Body }
import ./solid { Area, Solid }
import ./vector { Vector, mix }

// How long dough can hang from a wall or a shelf. Light dough holds on for longer.
pub fn cling_seconds(rise: F64) -> F64 { mix(2.8, 4.4, rise) }

const recovery_seconds = 0.6

pub data Hold {
  // The share of its grip that the dough has left.
  grip: F64 = 1.0,
  footing: Footing = Footing {},
  contacts: List<Contact> = [],
}

// Moves the dough on by one tick, drawn along a heading whose length is at most one.
pub fn advance(
  edit dough: Dough,
  edit hold: Hold,
  heading: Vector,
  solids: [Solid],
  ticks: Int,
  seat: Area? = none,
) {
  claim dough.blobs == old dough.blobs and dough.tally() == old dough.tally()
  claim dough.shape.follows(old dough.shape.led())
  claim is_moved_to(old dough, dough.shape.bodies, heading, hold.footing, solids, ticks)

  hold.contacts = footing.contacts(dough.shape, solids)
  hold.footing = Footing(hold.contacts, heading, hold.grip > 0.0, seat)
  if hold.footing.is_standing {
    hold.grip = min(hold.grip + tick / recovery_seconds, 1.0)
  } else if hold.footing.hold is not none {
    hold.grip = max(hold.grip - tick / cling_seconds(dough.lead().rise()), 0.0)
  }

  dough.move(flow.next_bodies(dough, muscle.forces(dough, heading, hold.footing), solids, ticks))
}

// Whether these are the places that the physics takes the blobs to.
pub spec fn is_moved_to(
  dough: Dough,
  bodies: [Body],
  heading: Vector,
  footing: Footing,
  solids: [Solid],
  ticks: Int,
) -> Bool {
  muscle.forces(dough, heading, footing) returns _
    and flow.next_bodies(dough, muscle.forces(dough, heading, footing), solids, ticks) returns _
    and identical(
      bodies,
      flow.next_bodies(dough, muscle.forces(dough, heading, footing), solids, ticks)[..],
    )
}
