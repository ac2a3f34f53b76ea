// The flour that's been spilled about the kitchen. Each pinch of it makes one blob.
import ./day { Day }
import ./dough { Dough, Grain }
import ./vector { Vector, xy }

// Dough eats from a heap when one of its blobs is this near the middle of the heap's base.
const mouth_reach = 30.0

pub data Heap { at: Vector, grain: Grain, pinches: u8 }

fn heap(x: F64, y: F64, grain: Grain, pinches: u8) -> Heap { Heap { at: xy(x, y), grain, pinches } }

pub table spills(day: Day) -> List<Heap> {
  claim pinches_in(result) == 88

  :monday    => mondays
  :tuesday   => tuesdays
  :wednesday => wednesdays
  :thursday  => thursdays
  :friday    => fridays
}

const mondays: List<Heap> = [
  heap(345.0, 520.0, :white, 3),
  heap(270.0, 720.0, :white, 7),
  heap(530.0, 720.0, :white, 5),
  heap(650.0, 720.0, :white, 4),
  heap(885.0, 720.0, :wholemeal, 6),
  heap(1160.0, 574.0, :rye, 6),
  heap(1330.0, 574.0, :rye, 6),
  heap(1295.0, 840.0, :seeds, 3),
  heap(1470.0, 720.0, :white, 5),
  heap(2140.0, 720.0, :wholemeal, 6),
  heap(2810.0, 330.0, :rye, 6),
  heap(2900.0, 330.0, :rye, 5),
  heap(3070.0, 720.0, :wholemeal, 7),
  heap(3200.0, 720.0, :wholemeal, 5),
  heap(3315.0, 330.0, :seeds, 8),
  heap(3570.0, 720.0, :white, 6),
]

// None of the rye is on the way to the basket.
const tuesdays: List<Heap> = [
  heap(345.0, 520.0, :white, 4),
  heap(270.0, 720.0, :rye, 6),
  heap(560.0, 720.0, :white, 6),
  heap(885.0, 720.0, :wholemeal, 6),
  heap(1160.0, 574.0, :seeds, 3),
  heap(1330.0, 574.0, :rye, 6),
  heap(1295.0, 840.0, :rye, 7),
  heap(1470.0, 720.0, :white, 5),
  heap(2140.0, 720.0, :wholemeal, 7),
  heap(2850.0, 330.0, :white, 9),
  heap(3070.0, 720.0, :rye, 8),
  heap(3200.0, 720.0, :rye, 7),
  heap(3315.0, 330.0, :rye, 8),
  heap(3570.0, 720.0, :white, 6),
]

// There's too much on the way, and the last of it comes after the last warmth. The seeds are for
// whoever thinks of tomorrow's jar.
const wednesdays: List<Heap> = [
  heap(345.0, 520.0, :white, 4),
  heap(270.0, 720.0, :seeds, 6),
  heap(600.0, 720.0, :white, 7),
  heap(885.0, 720.0, :wholemeal, 7),
  heap(1240.0, 574.0, :rye, 8),
  heap(1295.0, 840.0, :seeds, 7),
  heap(1470.0, 720.0, :white, 7),
  heap(2120.0, 720.0, :white, 6),
  heap(2810.0, 330.0, :wholemeal, 7),
  heap(2900.0, 330.0, :white, 7),
  heap(3130.0, 720.0, :rye, 7),
  heap(3315.0, 330.0, :seeds, 6),
  heap(3570.0, 720.0, :white, 9),
]

// None of the seeds are on the way. The last heaps make a loaf denser, and thin out its seeds.
const thursdays: List<Heap> = [
  heap(345.0, 520.0, :white, 4),
  heap(270.0, 720.0, :rye, 6),
  heap(540.0, 720.0, :wholemeal, 6),
  heap(885.0, 720.0, :white, 6),
  heap(1160.0, 574.0, :rye, 6),
  heap(1330.0, 574.0, :seeds, 4),
  heap(1295.0, 840.0, :seeds, 4),
  heap(1470.0, 720.0, :white, 6),
  heap(2140.0, 720.0, :white, 7),
  heap(2810.0, 330.0, :white, 6),
  heap(2900.0, 330.0, :rye, 6),
  heap(3070.0, 720.0, :seeds, 4),
  heap(3315.0, 330.0, :seeds, 5),
  heap(3570.0, 720.0, :wholemeal, 9),
  heap(3870.0, 720.0, :white, 9),
]

// What's on the way is too little for the order, even with a full jar and no lump left behind.
const fridays: List<Heap> = [
  heap(345.0, 520.0, :white, 3),
  heap(270.0, 720.0, :white, 12),
  heap(620.0, 720.0, :white, 5),
  heap(885.0, 720.0, :wholemeal, 5),
  heap(1240.0, 574.0, :rye, 6),
  heap(1295.0, 840.0, :wholemeal, 11),
  heap(1470.0, 720.0, :rye, 5),
  heap(2140.0, 720.0, :white, 6),
  heap(2860.0, 330.0, :rye, 7),
  heap(3070.0, 720.0, :white, 9),
  heap(3200.0, 720.0, :wholemeal, 8),
  heap(3315.0, 330.0, :seeds, 6),
  heap(3570.0, 720.0, :white, 5),
]

pub fn pinches_in(heaps: [Heap]) -> Int { heaps.sum(heap => Int(heap.pinches)) }

// Turns one pinch into one blob, if the player's piece is at a heap, and returns where.
pub fn graze(edit dough: Dough, edit heaps: List<Heap>) -> Vector? {
  claim dough.fed + pinches_in(heaps) == old dough.fed + pinches_in(old heaps)
  claim heaps.size == (old heaps).size
  claim dough.fed == old dough.fed + if result is none { 0 } else { 1 }
  claim dough.started == old dough.started and dough.dried == old dough.dried

  // The player's piece eats whenever it reaches some flour, and no other heap is touched.
  claim (result is none) == every heap in old heaps { not can_eat(old dough, heap) }
  claim every i, heap in old heaps { identical(heaps[i], heap) or can_eat(old dough, heap) }

  // It's one of the player's blobs that eats, and the new blob is of the flour that it ate.
  claim if result is some(mouth) {
    any i, body in old dough.shape.bodies {
      (old dough).shape.leads(i) and identical(body.at, mouth)
    }
  }

  claim every i, heap in old heaps {
    heaps[i].pinches == heap.pinches or dough.blobs[dough.blobs.size - 1].grain == heap.grain
  }

  claim dough.follows(old dough)

  // Eating only adds fresh dough. The blobs that were there stay as they were, and where they were.
  claim dough.blobs[..(old dough.blobs).size] == old dough.blobs
  claim identical(dough.shape.bodies[..(old dough.blobs).size], old dough.shape.bodies[..])
  claim if result is none {
    identical(dough, old dough)
  } else {
    dough.blobs[dough.blobs.size - 1].is_fresh()
  }

  for i in 0..heaps.size {
    if heaps[i].pinches == 0 { continue }
    mouth = mouth_at(dough, heaps[i].at) else continue
    heaps[i].pinches -= 1
    dough.feed(mouth + xy(0.5, -3.0), heaps[i].grain)
    return mouth
  }

  none
}

spec fn can_eat(dough: Dough, heap: Heap) -> Bool {
  heap.pinches > 0
    and any i, body in dough.shape.bodies { dough.shape.leads(i) and reaches(body.at, heap.at) }
}

fn mouth_at(dough: Dough, heap: Vector) -> Vector? {
  for i, body in dough.shape.bodies {
    if reaches(body.at, heap) and dough.shape.leads(i) { return body.at }
  }

  none
}

// Only dough above a heap's base can eat it, so none is eaten through a shelf.
fn reaches(blob: Vector, heap: Vector) -> Bool {
  blob.y < heap.y and blob.distance_to(heap) < mouth_reach
}
