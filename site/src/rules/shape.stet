// Where the blobs are, which pieces they make, and which piece the player leads.
//
// Nothing ever splits or merges a piece by hand. The pieces are worked out afresh from what
// touches what, whenever anything moves, so they can't fall out of step with the picture.
import ./vector { Vector }

// A blob's place in the world.
pub data Body { at: Vector, velocity: Vector = Vector {}, radius: F64 }

// A blob is soft, and its skin reaches this many times as far as its firm core does.
pub const skin = 1.9

pub fn touches(a: Body, b: Body) -> Bool {
  (dx, dy) = (a.at.x - b.at.x, a.at.y - b.at.y)
  reach = (a.radius + b.radius) * skin
  dx * dx + dy * dy < reach * reach
}

// Whether a way of sorting the blobs into groups keeps together every two that touch.
spec fn keeps_together(bodies: [Body], groups: [Int]) -> Bool {
  groups.size == bodies.size and every b in 0..bodies.size {
    every a in 0..b {
      if touches(bodies[a], bodies[b]) { groups[a] == groups[b] }
    }
  }
}

// Whether blobs that share a piece always share a group.
spec fn fits_within(pieces: [Int], groups: [Int]) -> Bool {
  every a in 0..pieces.size {
    every b in 0..pieces.size {
      if pieces[a] == pieces[b] { groups[a] == groups[b] }
    }
  }
}

// Whether the pieces are torn wherever they can be: no grouping could part two blobs of one piece
// without also parting two blobs that touch.
spec fn is_torn_at_every_gap(bodies: [Body], pieces: [Int]) -> Bool {
  every groups: List<Int> {
    if keeps_together(bodies, groups) { fits_within(pieces, groups) }
  }
}

pub type Shape {
  pub readonly bodies: List<Body>,
  // Each blob's piece. A piece's number only means something within one Shape.
  pub readonly pieces: List<Int>,
  // The piece that the player controls.
  pub readonly lead: Int,
}
  // Pieces that touch are one piece, and dough that doesn't touch is not.
  claim keeps_together(@bodies, @pieces)
  claim is_torn_at_every_gap(@bodies, @pieces)

// `was_led` says which of the blobs were the player's a moment ago. It can leave off newer ones.
pub fn Shape.new(take bodies: List<Body>, was_led: [Bool] = []) -> Shape {
  require was_led.size <= bodies.size
  claim identical(result.bodies, bodies)
  claim result.follows(was_led)

  pieces = find_pieces(bodies)
  lead = choose_lead(pieces, was_led)
  Shape { bodies, pieces, lead }
}

// Whether the lead has gone to the right piece, given which blobs were the player's.
pub spec fn Shape.follows(self, was_led: [Bool]) -> Bool {
  @stays_with(was_led) and @leads_the_best_of(was_led)
}

// Whether the player still has one of their old blobs, if any is left.
spec fn Shape.stays_with(self, was_led: [Bool]) -> Bool {
  was_led.size <= @pieces.size and every blob in 0..was_led.size {
    if was_led[blob] {
      any kept in 0..was_led.size { was_led[kept] and @pieces[kept] == @lead }
    }
  }
}

// Whether no piece that holds one of the player's old blobs is larger than theirs, or as large with
// more of those blobs. If none of those blobs is left, that goes for every piece.
spec fn Shape.leads_the_best_of(self, was_led: [Bool]) -> Bool {
  was_led.size <= @pieces.size and every piece in @pieces {
    if kept_in(@pieces, piece, was_led) > 0 or not was_led.has(true) {
      is_no_better(@pieces, piece, @lead, was_led)
    }
  }
}

spec fn kept_in(pieces: [Int], piece: Int, was_led: [Bool]) -> Int {
  require was_led.size <= pieces.size

  claim result >= 0
  claim (result > 0) == any blob in 0..was_led.size { was_led[blob] and pieces[blob] == piece }

  range_list(0, was_led.size).count(blob => was_led[blob] and pieces[blob] == piece)
}

pub fn Shape.leads(self, blob: Int) -> Bool { @pieces[blob] == @lead }

// Whether each blob is in the player's piece.
pub fn Shape.led(self) -> List<Bool> {
  claim result.size == @pieces.size
  claim every blob, piece in @pieces { result[blob] == (piece == @lead) }

  @pieces.map(piece => piece == @lead)
}

pub fn Shape.lead_size(self) -> Size {
  claim result == @pieces.count(it => it == @lead)

  size_of(@pieces, @lead)
}

// The positions in `bodies` of one piece's blobs.
pub fn Shape.members(self, piece: Int) -> List<Int> {
  claim result == range_list(0, @pieces.size).filter(blob => @pieces[blob] == piece)
  claim result.size == @pieces.count(it => it == piece)

  var members = List<Int>()
  for blob, its_piece in @pieces {
    if its_piece == piece { members.push(blob) }
  }

  members
}

// The pieces that have been left behind.
pub fn Shape.lumps(self) -> List<Int> {
  claim every piece: Int { result.has(piece) == (piece != @lead and @pieces.has(piece)) }

  var lumps = List<Int>()
  for piece in @pieces {
    if piece != @lead and not lumps.has(piece) { lumps.push(piece) }
  }

  lumps
}

fn size_of(pieces: [Int], piece: Int) -> Size { pieces.count(other => other == piece) }

// Each blob starts as a piece of its own, and every touch joins two pieces.
fn find_pieces(bodies: [Body]) -> List<Int> {
  claim keeps_together(bodies, result)
  claim is_torn_at_every_gap(bodies, result)

  var pieces = List.filled_by(bodies.size, blob => Int(blob))
  for b in 0..bodies.size {
    for a in 0..b {
      // Every touch that has been looked at stays joined, whatever is joined later.
      invariant every done in 0..b { is_joined(bodies, pieces, done, done) }
      invariant is_joined(bodies, pieces, b, a)

      if pieces[a] != pieces[b] and touches(bodies[a], bodies[b]) {
        join(edit pieces, pieces[a], pieces[b])
      }
    }
  }

  pieces
}

// Whether a blob shares its piece with each of the first `count` blobs that it touches.
spec fn is_joined(bodies: [Body], pieces: [Int], blob: Int, count: Int) -> Bool {
  every other in 0..count {
    if touches(bodies[other], bodies[blob]) { pieces[other] == pieces[blob] }
  }
}

fn join(edit pieces: List<Int>, kept: Int, absorbed: Int) {
  claim pieces.size == (old pieces).size
  claim every blob, was in old pieces {
    pieces[blob] == if was == absorbed { kept } else { was }
  }

  for edit piece in pieces {
    if piece == absorbed { piece = kept }
  }
}

fn choose_lead(pieces: [Int], was_led: [Bool]) -> Int {
  require was_led.size <= pieces.size
  claim every piece in pieces {
    rank(pieces, piece, was_led) <= rank(pieces, result, was_led)
  }

  var best = pieces.first() else return 0
  var best_rank = rank(pieces, best, was_led)
  for piece in pieces {
    invariant best_rank == rank(pieces, best, was_led)

    if piece == best { continue }
    its_rank = rank(pieces, piece, was_led)
    if its_rank > best_rank { (best, best_rank) = (piece, its_rank) }
  }

  best
}

spec fn is_no_better(pieces: [Int], piece: Int, best: Int, was_led: [Bool]) -> Bool {
  require was_led.size <= pieces.size

  (size, best_size) = (pieces.count(it => it == piece), pieces.count(it => it == best))
  size < best_size
    or (size == best_size and kept_in(pieces, piece, was_led) <= kept_in(pieces, best, was_led))
}

// Having any of the player's blobs comes first, then a piece's size, and then how many it has.
fn rank(pieces: [Int], piece: Int, was_led: [Bool]) -> (Bool, Int, Int) {
  require was_led.size <= pieces.size
  claim result.1 == pieces.count(it => it == piece) and result.2 == kept_in(pieces, piece, was_led)
  claim result.0 == (result.2 > 0)

  var kept = 0
  for blob in 0..was_led.size {
    if was_led[blob] and pieces[blob] == piece { kept += 1 }
  }

  (kept > 0, size_of(pieces, piece), kept)
}
