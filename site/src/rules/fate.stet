// What one whole tick may do to each blob. Night.step claims this, and none of it ever runs.
import ./climate
import ./day { Day }
import ./dough { Blob, Dough, full_gas }
import ./shape { Body }

// Whether every blob has come through a tick, in order, except the one at `gone`. That's past the
// end if none has gone. Any blob that follows them is fresh dough.
pub spec fn is_accounted_for(day: Day, before: Dough, after: Dough, gone: Int) -> Bool {
  kept = if gone < before.blobs.size { before.blobs.size - 1 } else { before.blobs.size }
  0 <= gone <= before.blobs.size
    and after.dried - before.dried == before.blobs.size - kept
    and kept <= after.blobs.size
    and (gone == before.blobs.size or is_nearly_dry(before.blobs[gone]))
    and (every i in 0..kept {
      has_come_through(day, before, if i < gone { i } else { i + 1 }, after, i)
    })
    and every i in kept..after.blobs.size { after.blobs[i].is_fresh() }
}

// Whether one more tick in the flame would dry a blob out.
spec fn is_nearly_dry(blob: Blob) -> Bool { blob.thirst + climate.flame_thirst >= blob.hardiness() }

spec fn has_come_through(day: Day, before: Dough, from: Int, after: Dough, to: Int) -> Bool {
  require 0 <= from < before.blobs.size and 0 <= to < after.blobs.size

  is_weathered(
    day,
    before.blobs[from],
    before.shape.bodies[from],
    after.blobs[to],
    after.shape.bodies[to],
  )
}

// Whether it's the same blob, with its gas changed only by warmth or a fall, and no drier than
// that night's air makes it, unless it's in the flame.
pub spec fn is_weathered(day: Day, was: Blob, from: Body, now: Blob, to: Body) -> Bool {
  warmed = min(was.gas + climate.warmth_at(day, to.at), full_gas)
  drying = if climate.flame.has(to.at) { climate.flame_thirst } else { climate.air_thirst(day) }
  now.serial == was.serial
    and now.grain == was.grain
    and (now.gas == warmed
      or (now.gas < warmed and climate.has_landed(from.velocity.y, to.velocity.y)))
    and now.thirst <= max(was.thirst + drying, 0)
}

// Whether no blob of the player's piece has got drier, unless it's in the flame.
pub spec fn is_lead_kept_moist(before: Dough, after: Dough) -> Bool {
  before.blobs.size == after.blobs.size and every i, was in before.blobs {
    is_sheltered = after.shape.leads(i) and not climate.flame.has(after.shape.bodies[i].at)
    not is_sheltered or after.blobs[i].thirst <= max(was.thirst, 0)
  }
}

// Whether the lead has gone to the right piece at each of a tick's three changes: the move, which
// gives `moved`, then any feeding, which gives `fed`, and then any drying.
pub spec fn is_lead_handed_on(before: Dough, moved: Dough, fed: Dough, after: Dough) -> Bool {
  moved.tally() == before.tally()
    and moved.shape.follows(before.shape.led())
    and fed.tally() == (before.started, after.fed, before.dried)
    and moved.blobs.size <= fed.blobs.size
    and identical(fed.shape.bodies[..moved.blobs.size], moved.shape.bodies[..])
    and fed.follows(moved)
    and if after.dried == fed.dried {
      identical(after.shape, fed.shape)
    } else {
      after.follows(fed)
    }
}
