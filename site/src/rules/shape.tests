import ./vector { xy }

// Blobs of radius 5 along a line, which touch when they're less than 19 apart.
fn row(places: [F64]) -> List<Body> { places.map(x => Body { at: xy(x, 0.0), radius: 5.0 }) }

test "blobs touch when their skins overlap" {
  expect Shape(row([0.0, 18.9])).lumps().is_empty()
  expect Shape(row([0.0, 19.1])).lumps().size == 1
}

test "each blob's own skin counts, in any direction and whichever is listed first" {
  // Radii of 2 and 8 reach 19, and (3, 4) is 5 long.
  (way, is_swapped) = (each(xy(3.0, 4.0), xy(-4.0, 3.0), xy(0.0, -5.0)), each(true, false))
  for (share, pieces) in [(3.78, 1), (3.82, 2)] {
    var bodies: List<Body> = [
      Body { at: Vector {}, radius: 2.0 },
      Body { at: way * share, radius: 8.0 },
    ]
    if is_swapped { bodies.reverse() }
    expect Shape(bodies).lumps().size + 1 == pieces
  }
}

test "a chain is one piece, in whatever order its links are listed" {
  shape = Shape(row([0.0, 60.0, 30.0, 45.0, 15.0]))
  expect shape.lead_size() == 5 and shape.lumps().is_empty()
}

test "the larger side of a gap leads only if the player had a blob on it" {
  bodies = row([0.0, 10.0, 50.0, 60.0, 70.0])
  apart = Shape(bodies, was_led: [true, true, false, false, false])
  expect apart.members(apart.lead) == [0, 1]
  shape = Shape(bodies, was_led: [true, true, true, false, false])
  expect shape.members(shape.lead) == [2, 3, 4]
  expect shape.lumps().map(lump => shape.members(lump)) == [[0, 1]]
}

test "in a tie, the player stays where they were" {
  player = each(0..4)
  was_led = List.filled_by(4, blob => blob == player)
  expect Shape(row([0.0, 10.0, 50.0, 60.0]), was_led: was_led).leads(player)
}

test "no dough makes no pieces" {
  expect Shape([]).lead_size() == 0 and Shape([]).lumps().is_empty()
}

// The blobs that can be reached from one, by stepping at most 18 at a time.
fn reachable(places: [(u8, u8)], from: Int) -> List<Int> {
  var found: List<Int> = [from], next = 0
  while next < found.size {
    (x, y) = places[found[next]]
    for other, place in places {
      (dx, dy) = (Int(x % 64) - Int(place.0 % 64), Int(y % 64) - Int(place.1 % 64))
      if dx * dx + dy * dy < 361 and not found.has(other) { found.push(other) }
    }

    next += 1
  }

  found.sorted()
}

type Places = List<(u8, u8)> where it.size <= 24

test "the pieces are those that a plain search finds" (places: Places) {
  shape = Shape(places.map(((x, y)) => Body { at: xy(F64(x % 64), F64(y % 64)), radius: 5.0 }))
  for blob in 0..places.size {
    expect shape.members(shape.pieces[blob]) == reachable(places, blob)
    expect reachable(places, blob).size <= shape.lead_size()
  }
}
