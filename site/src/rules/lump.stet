// Which blobs a press of the lump button plants. They hold their ground, so the neck tears when the
// rest moves on. planting.stet has the stages that they go through.
import ./dough { Blob, Dough }
import ./shape { touches }
import ./spoon { Spoon, spoon_under }
import ./vector { Vector, xy }

// A lump on a spoon has some blobs to spare, since it'll start to dry.
const spare_blobs = 4

const blobs_a_further_press = 4

// The most blobs of a piece that may be planted, since what's left free has to be the larger part.
fn under_half(piece: Size) -> Size { max(piece - 1, 0) / 2 }

// How many blobs of a piece to plant, when it's on a spoon that needs so many or on none.
pub fn lump_size(piece: Size, needs: u8?) -> Size {
  // What's left free is the larger part, so the player goes with it if it tears off in one piece.
  claim result == 0 or result < piece - result

  // A piece that's large enough leaves all that the spoon needs.
  claim if needs is some(least) and piece > 2 * least { result >= least }

  wanted = if needs is some(least) { Int(least) + spare_blobs } else { piece / 4 }
  min(wanted, under_half(piece))
}

// How many blobs the player's piece would plant where it is.
pub fn size_for(dough: Dough, spoons: [Spoon]) -> Size {
  claim result == 0 or 2 * result < dough.shape.lead_size()

  lump_size(dough.shape.lead_size(), spoon_under(dough, spoons)?.needs)
}

// The blobs to plant: those in a spoon's bowl, or else those at the back. Facing is 1 if the dough
// last went right, and -1 if it went left.
pub fn choose(dough: Dough, spoons: [Spoon], facing: F64) -> List<Int> {
  claim result.size == size_for(dough, spoons)
  claim every blob in result { 0 <= blob < dough.blobs.size and dough.shape.leads(blob) }

  // On a spoon, nothing is planted outside the bowl while a blob in the bowl is left free.
  claim if spoon_under(dough, spoons) is some(spoon) {
    every chosen in result {
      every other in dough.shape.members(dough.shape.lead) {
        spoon.holds(dough.shape.bodies[chosen].at)
          or result.has(other)
          or not spoon.holds(dough.shape.bodies[other].at)
      }
    }
  }

  (lead, bodies) = (dough.lead(), dough.shape.bodies)
  under = spoon_under(dough, spoons)
  anchor = if under is some(spoon) {
    spoon.base - xy(facing * 20.0, 0.0)
  } else {
    lead.center + xy(facing * -90.0, 40.0)
  }

  var nearest = dough.shape.members(dough.shape.lead)
  nearest.sort_by(i => bodies[i].at.distance_to(anchor))
  if under is some(spoon) { nearest.sort_by(i => not spoon.holds(bodies[i].at)) }
  nearest.truncate(size_for(dough, spoons))
  nearest
}

// The planted blobs of the player's piece.
pub fn planted(dough: Dough) -> List<Int> {
  claim result.size == planted_among(dough, dough.blobs.size)
  claim result.size <= dough.blobs.count(blob => blob.is_planted)
  claim every i: Int {
    result.has(i) == (0 <= i < dough.blobs.size and is_in_lump(dough, i))
  }

  prove every n in 0..dough.blobs.size + 1 {
    range_list(0, n)
        .filter(i => dough.shape.pieces[i] == dough.shape.lead)
        .filter(i => dough.blobs[i].is_planted).size
      == planted_among(dough, n)
  }

  prove every n in 0..dough.blobs.size + 1 {
    planted_among(dough, n) <= dough.blobs[..n].count(blob => blob.is_planted)
  }

  dough.shape.members(dough.shape.lead).filter(i => dough.blobs[i].is_planted)
}

// How many of the first `count` blobs are the player's, and planted.
spec fn planted_among(dough: Dough, count: Int) -> Int {
  require 0 <= count <= dough.blobs.size

  range_list(0, count).count(i => is_in_lump(dough, i))
}

spec fn is_in_lump(dough: Dough, i: Int) -> Bool {
  0 <= i < dough.blobs.size and dough.shape.leads(i) and dough.blobs[i].is_planted
}

spec fn is_free(dough: Dough, i: Int) -> Bool {
  0 <= i < dough.blobs.size and dough.shape.leads(i) and not dough.blobs[i].is_planted
}

// How many blobs a further press would plant.
pub fn growth(dough: Dough) -> Size {
  room = under_half(dough.shape.lead_size()) - planted(dough).size
  room.clamp(0, blobs_a_further_press)
}

// Plants more blobs. They're chosen one at a time, so that each can lie beside the last.
pub fn enlarge(edit dough: Dough, spoons: [Spoon]) {
  claim identical(dough.shape, old dough.shape) and dough.tally() == old dough.tally()
  claim is_added_to(old dough, dough)
  claim planted(dough).size == planted(old dough).size + growth(old dough)
  claim is_bowl_first(old dough, dough, spoons)

  under = spoon_under_lump(dough, spoons)
  for done in 0..growth(dough) {
    invariant planted_among(dough, dough.blobs.size) == planted(old dough).size + done
    invariant if under is some(spoon) { is_taken_from(spoon, old dough, dough) }

    chosen = next_blob(dough, under)
    spec before = dough
    dough.plant_also(chosen)
    prove every n in 0..dough.blobs.size + 1 {
      planted_among(dough, n) == planted_among(before, n) + if chosen < n { 1 } else { 0 }
    }
  }
}

// Whether the blobs are as they were, except that more of the player's may be planted.
pub spec fn is_added_to(before: Dough, after: Dough) -> Bool {
  after.blobs.size == before.blobs.size and every i, was in before.blobs {
    after.blobs[i] == was
      or (before.shape.leads(i) and after.blobs[i] == Blob { ..was, is_planted: true })
  }
}

// Whether a lump that's on a spoon has grown outside the bowl only once all that's in it is
// planted.
pub spec fn is_bowl_first(before: Dough, after: Dough, spoons: [Spoon]) -> Bool {
  spoon = spoon_under_lump(before, spoons) else return true
  is_taken_from(spoon, before, after)
}

spec fn is_taken_from(spoon: Spoon, before: Dough, after: Dough) -> Bool {
  every i, body in after.shape.bodies {
    is_new = is_free(before, i) and is_in_lump(after, i)
    not is_new or spoon.holds(body.at) or not has_free_blob_in(spoon, after)
  }
}

spec fn has_free_blob_in(spoon: Spoon, dough: Dough) -> Bool {
  any i, body in dough.shape.bodies { is_free(dough, i) and spoon.holds(body.at) }
}

// The player's middle may have left the bowl by now, so this goes by the planted blobs.
fn spoon_under_lump(dough: Dough, spoons: [Spoon]) -> Spoon? {
  spoons.first_where(spoon => planted(dough).any(i => spoon.holds(dough.shape.bodies[i].at)))
}

// Being in the bowl comes first, and then touching the lump. After that it's the side that's away
// from the rest, since a free blob that was stranded there would tear off with the lump.
fn next_blob(dough: Dough, under: Spoon?) -> Int {
  claim is_free(dough, result)
  claim if under is some(spoon) and has_free_blob_in(spoon, dough) {
    spoon.holds(dough.shape.bodies[result].at)
  }

  (lump, bodies) = (planted(dough), dough.shape.bodies)
  free = dough.shape.members(dough.shape.lead).filter(i => not dough.blobs[i].is_planted)
  prove every i: Int { free.has(i) == is_free(dough, i) }
  in_bowl = preferring(free, i => under is some(spoon) and spoon.holds(bodies[i].at))
  prove every i in in_bowl { is_free(dough, i) }
  prove if under is some(spoon) and has_free_blob_in(spoon, dough) {
    every i in in_bowl { spoon.holds(bodies[i].at) }
  }

  beside = preferring(in_bowl, i => lump.any(other => touches(bodies[other], bodies[i])))
  prove every i in beside { in_bowl.has(i) }
  middle = dough.total(lump).center
  far_side = middle + (middle - dough.total(free).center).unit() * 60.0
  beside.min_by(i => bodies[i].at.distance_to(far_side)) else panic("most of the piece is free")
}

// The blobs that pass a test, or all of them if none does.
fn preferring(blobs: [Int], is_better: fn(Int) -> Bool) -> List<Int> {
  claim every i in result { blobs.has(i) }
  claim if blobs.any(is_better) { result.all(is_better) } else { result == blobs }

  better = blobs.filter(is_better)
  if better.is_empty() { blobs } else { better }
}

test lump_size {
  40, none => 10
  3, none  => 0
  40, 12   => 16
  26, 12   => 12
  0, 12    => 0
}
