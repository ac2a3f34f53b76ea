// Leaving a lump on purpose. Some blobs plant themselves, and the neck tears when the rest moves
// on.
import ./dough { Dough }
import ./shape { touches }
import ./spoon { Spoon }
import ./vector { Vector, xy }

// A lump on a spoon has some blobs to spare, since it'll start to dry.
const spare_blobs = 4

const blobs_a_further_press = 4

// How many blobs of a piece to plant, when it's on a spoon that needs so many or on none.
pub fn lump_size(piece: Size, needs: u8?) -> Size {
  // What's left free is the larger part, so the player goes with it if it tears off in one piece.
  claim result == 0 or result < piece - result

  // A piece that's large enough leaves all that the spoon needs.
  claim if needs is some(least) and piece > 2 * least { result >= least }

  wanted = if needs is some(least) { Int(least) + spare_blobs } else { piece / 4 }
  min(wanted, max(piece - 1, 0) / 2)
}

// How many blobs the player's piece would plant where it is.
pub fn size_for(dough: Dough, spoons: [Spoon]) -> Size {
  claim result == 0 or 2 * result < dough.shape.lead_size()

  lump_size(dough.shape.lead_size(), spoon_under(dough, spoons)?.needs)
}

fn spoon_under(dough: Dough, spoons: [Spoon]) -> Spoon? {
  center = dough.lead().center
  spoons.first_where(spoon => spoon.holds(center))
}

// The blobs to plant: those in a spoon's bowl, or else those at the back. Facing is 1 if the dough
// last went right, and -1 if it went left.
pub fn choose(dough: Dough, spoons: [Spoon], facing: F64) -> List<Int> {
  claim result.size == size_for(dough, spoons)
  claim every blob in result { 0 <= blob < dough.blobs.size and dough.shape.leads(blob) }

  // On a spoon, nothing is planted outside the bowl while a blob in the bowl is left free.
  claim if spoon_under(dough, spoons) is some(spoon) {
    every chosen in result {
      every other in dough.shape.members(dough.shape.lead) {
        spoon.holds(dough.shape.bodies[chosen].at)
          or result.has(other)
          or not spoon.holds(dough.shape.bodies[other].at)
      }
    }
  }

  (lead, bodies) = (dough.lead(), dough.shape.bodies)
  under = spoon_under(dough, spoons)
  anchor = if under is some(spoon) {
    spoon.base - xy(facing * 20.0, 0.0)
  } else {
    lead.center + xy(facing * -90.0, 40.0)
  }

  var nearest = dough.shape.members(dough.shape.lead)
  nearest.sort_by(i => bodies[i].at.distance_to(anchor))
  if under is some(spoon) { nearest.sort_by(i => not spoon.holds(bodies[i].at)) }
  nearest.truncate(size_for(dough, spoons))
  nearest
}

// The planted blobs of the player's piece.
pub fn planted(dough: Dough) -> List<Int> {
  dough.shape.members(dough.shape.lead).filter(i => dough.blobs[i].is_planted)
}

// How many blobs a further press would plant. What's left free has to stay the larger part.
pub fn growth(dough: Dough) -> Size {
  room = max(dough.shape.lead_size() - 1, 0) / 2 - planted(dough).size
  room.clamp(0, blobs_a_further_press)
}

// Plants more blobs. They're chosen one at a time, so that each can lie beside the last.
pub fn enlarge(edit dough: Dough, spoons: [Spoon]) {
  under = spoon_under_lump(dough, spoons)
  for _ in 0..growth(dough) { dough.plant_also(next_blob(dough, under)) }
}

// The player's middle may have left the bowl by now, so this goes by the planted blobs.
fn spoon_under_lump(dough: Dough, spoons: [Spoon]) -> Spoon? {
  spoons.first_where(spoon => planted(dough).any(i => spoon.holds(dough.shape.bodies[i].at)))
}

// Being in the bowl comes first, and then touching the lump. After that it's the side that's away
// from the rest, since a free blob that was stranded there would tear off with the lump.
fn next_blob(dough: Dough, under: Spoon?) -> Int {
  (lump, bodies) = (planted(dough), dough.shape.bodies)
  free = dough.shape.members(dough.shape.lead).filter(i => not dough.blobs[i].is_planted)
  middle = dough.total(lump).center
  far_side = middle + (middle - dough.total(free).center).unit() * 60.0
  best = free.min_by(
    i => (
      under is some(spoon) and not spoon.holds(bodies[i].at),
      not lump.any(other => touches(bodies[other], bodies[i])),
      bodies[i].at.distance_to(far_side),
    )
  )

  best else panic("most of the piece is free")
}

test lump_size {
  40, none => 10
  3, none  => 0
  40, 12   => 16
  26, 12   => 12
  0, 12    => 0
}
