// Where the blobs are, which pieces they make, and which piece the player leads.
//
// Nothing ever splits or merges a piece by hand. The pieces are worked out afresh from what
// touches what, whenever anything moves, so they can't fall out of step with the picture.
import ./vector { Vector }

// A blob's place in the world.
pub data Body { at: Vector, velocity: Vector = Vector {}, radius: F64 }

// A blob is soft, and its skin reaches this many times as far as its firm core does.
pub const skin = 1.9

pub fn touches(a: Body, b: Body) -> Bool {
  (dx, dy) = (a.at.x - b.at.x, a.at.y - b.at.y)
  reach = (a.radius + b.radius) * skin
  dx * dx + dy * dy < reach * reach
}

// Whether a way of sorting the blobs into groups keeps together every two that touch.
spec fn keeps_together(bodies: [Body], groups: [Int]) -> Bool {
  groups.size == bodies.size and every b in 0..bodies.size {
    every a in 0..b {
      if touches(bodies[a], bodies[b]) { groups[a] == groups[b] }
    }
  }
}

// Whether blobs that share a piece always share a group.
spec fn fits_within(pieces: [Int], groups: [Int]) -> Bool {
  every a in 0..pieces.size {
    every b in 0..pieces.size {
      if pieces[a] == pieces[b] { groups[a] == groups[b] }
    }
  }
}

// Whether the pieces are torn wherever they can be: no grouping could part two blobs of one piece
// without also parting two blobs that touch.
spec fn is_torn_at_every_gap(bodies: [Body], pieces: [Int]) -> Bool {
  every groups: List<Int> {
    if keeps_together(bodies, groups) { fits_within(pieces, groups) }
  }
}

pub type Shape {
  pub readonly bodies: List<Body>,
  // Each blob's piece. A piece's number only means something within one Shape.
  pub readonly pieces: List<Int>,
  // The piece that the player controls.
  pub readonly lead: Int,
}
  // Pieces that touch are one piece, and dough that doesn't touch is not.
  claim keeps_together(@bodies, @pieces)
  claim is_torn_at_every_gap(@bodies, @pieces)
  // No piece is larger than the player's.
  claim every piece in @pieces { size_of(@pieces, piece) <= size_of(@pieces, @lead) }

// If several pieces tie for largest, the one with the blob `favorite` in it leads.
pub fn Shape.new(take bodies: List<Body>, favorite: Int = 0) -> Shape {
  claim identical(result.bodies, bodies)

  pieces = find_pieces(bodies)
  lead = largest(pieces, pieces.get(favorite) else 0)
  Shape { bodies, pieces, lead }
}

pub fn Shape.leads(self, blob: Int) -> Bool { @pieces[blob] == @lead }

pub fn Shape.lead_size(self) -> Size { size_of(@pieces, @lead) }

// The positions in `bodies` of one piece's blobs.
pub fn Shape.members(self, piece: Int) -> List<Int> {
  var members = List<Int>()
  for blob, its_piece in @pieces {
    if its_piece == piece { members.push(blob) }
  }

  members
}

// The pieces that have been left behind.
pub fn Shape.lumps(self) -> List<Int> {
  var lumps = List<Int>()
  for piece in @pieces {
    if piece != @lead and not lumps.has(piece) { lumps.push(piece) }
  }

  lumps
}

fn size_of(pieces: [Int], piece: Int) -> Size { pieces.count(other => other == piece) }

// Each blob starts as a piece of its own, and every touch joins two pieces.
fn find_pieces(bodies: [Body]) -> List<Int> {
  claim keeps_together(bodies, result)
  claim is_torn_at_every_gap(bodies, result)

  var pieces = List.filled_by(bodies.size, blob => Int(blob))
  for b in 0..bodies.size {
    for a in 0..b {
      // Every touch that has been looked at stays joined, whatever is joined later.
      invariant every done in 0..b { is_joined(bodies, pieces, done, done) }
      invariant is_joined(bodies, pieces, b, a)

      if pieces[a] != pieces[b] and touches(bodies[a], bodies[b]) {
        join(edit pieces, pieces[a], pieces[b])
      }
    }
  }

  pieces
}

// Whether a blob shares its piece with each of the first `count` blobs that it touches.
spec fn is_joined(bodies: [Body], pieces: [Int], blob: Int, count: Int) -> Bool {
  every other in 0..count {
    if touches(bodies[other], bodies[blob]) { pieces[other] == pieces[blob] }
  }
}

fn join(edit pieces: List<Int>, kept: Int, absorbed: Int) {
  claim pieces.size == (old pieces).size
  claim every blob, was in old pieces {
    pieces[blob] == if was == absorbed { kept } else { was }
  }

  for edit piece in pieces {
    if piece == absorbed { piece = kept }
  }
}

fn largest(pieces: [Int], favorite: Int) -> Int {
  claim every piece in pieces { size_of(pieces, piece) <= size_of(pieces, result) }

  // The lead never changes hands without need.
  claim result == favorite or size_of(pieces, result) > size_of(pieces, favorite)

  var best = favorite, best_size = size_of(pieces, favorite)
  for piece in pieces {
    if piece == best { continue }
    size = size_of(pieces, piece)
    if size > best_size { (best, best_size) = (piece, size) }
  }

  best
}
