// The life of a lump that's left on purpose, from the press that plants it until it lets go.
// lump.stet chooses its blobs.
import ./dough { Blob, Dough }
import ./lump
import ./spoon { Spoon }

// Planted blobs wait this long for the rest to tear away.
const waiting_ticks = 480

// They hold on this long once there's no neck left to tear.
pub const lingering_ticks = 45

type Countdown = Int where it > 0

// Any press that plants something leads to `attached`. Both countdowns end in `idle`.
pub type Planting =
  // No blob is planted. A press plants a lump.
  | idle
  // The lump is still part of the player's piece. A press adds to it.
  | attached(ticks_left: Countdown)
  // It has torn off, and stays so whatever touches it. A press lets it go, and plants a new one.
  | torn(ticks_left: Countdown)

// How much longer the planted blobs will hold their ground.
pub fn Planting.ticks_left(self) -> Int {
  match self {
    :idle => 0
    :attached(ticks) | :torn(ticks) => ticks
  }
}

// How many of the player's blobs are planted, in a lump that's still attached.
pub fn Planting.attached_blobs(self, dough: Dough) -> Size {
  if self is :attached(_) { lump.planted(dough).size } else { 0 }
}

// Whether a press would plant anything.
pub fn Planting.has_room(self, dough: Dough, spoons: [Spoon]) -> Bool {
  if @attached_blobs(dough) > 0 { lump.growth(dough) > 0 } else { lump.size_for(dough, spoons) > 0 }
}

pub fn Planting.press(edit self, edit dough: Dough, spoons: [Spoon], facing: F64) {
  proved require @has_room(dough, spoons)
  claim @attached_blobs(dough) > 0

  if @attached_blobs(dough) > 0 {
    lump.enlarge(edit dough, spoons)
  } else {
    chosen = lump.choose(dough, spoons, facing)
    dough.plant(chosen)
    prove lump.planted(dough).has(chosen[0])
  }

  self = :attached(waiting_ticks)
}

// The lump has torn off once most of its blobs have parted from the player's piece, or they've
// become most of it. Its time is cut short in that second case, or once they've all parted.
pub fn Planting.tick(edit self, edit dough: Dough) {
  // Letting go takes nothing from any blob.
  claim identical(dough.shape, old dough.shape) and dough.tally() == old dough.tally()
  claim every i, was in old dough.blobs {
    dough.blobs[i] == Blob { ..was, is_planted: dough.blobs[i].is_planted }
  }

  claim dough.blobs.any(blob => blob.is_dry()) == (old dough.blobs).any(blob => blob.is_dry())

  if self is :idle { return }
  mine = lump.planted(dough).size
  is_mostly_parted = 2 * mine < dough.blobs.count(blob => blob.is_planted)
  is_most_of_the_player = 2 * mine > dough.shape.lead_size()

  var ticks = @ticks_left()
  if mine == 0 or is_most_of_the_player { ticks = min(ticks, lingering_ticks) }
  if ticks == 1 {
    dough.plant([])
    self = :idle
  } else if self is :torn(_) or is_mostly_parted or is_most_of_the_player {
    self = :torn(ticks - 1)
  } else {
    self = :attached(ticks - 1)
  }
}

// Whether most of the player's piece is planted, so that they can't steer it.
pub spec fn is_pinned(dough: Dough) -> Bool {
  2 * lump.planted(dough).size > dough.shape.lead_size()
}

// Whether that's so, or most of the planted blobs are out of the player's piece.
pub spec fn has_torn_off(dough: Dough) -> Bool {
  is_pinned(dough) or 2 * lump.planted(dough).size < dough.blobs.count(blob => blob.is_planted)
}
