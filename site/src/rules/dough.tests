import ./vector { xy }

fn row(places: [F64]) -> List<Body> { places.map(x => Body { at: xy(x, 0.0), radius: 5.0 }) }

// Five blobs in two pieces, with 100 and 200 gas in one, and 300, 400 and 500 in the other.
fn two_pieces() -> Dough {
  var dough = Dough(List.filled(5, Vector {}), 0)
  dough.move(row([0.0, 10.0, 100.0, 110.0, 120.0]))
  dough.expose([100, 200, 300, 400, 500].map(gas => Exposure { gas }))
  dough
}

test "pieces that touch merge, with all their dough and gas" {
  var dough = two_pieces()
  expect dough.lead() == Piece { size: 3, gas: 1200, center: xy(110.0, 0.0) }
  dough.move(row([80.0, 90.0, 100.0, 110.0, 120.0]))
  expect dough.lead() == Piece { size: 5, gas: 1500, center: xy(100.0, 0.0) }
}

test "after a split the player has one of their own pieces, even if an old lump is larger" {
  var dough = two_pieces()
  dough.move(row([0.0, 10.0, 100.0, 150.0, 200.0]))
  expect dough.lead().size == 1 and dough.lead().center.x >= 100.0
}

test "a lump that's fed until it's the largest doesn't take the lead" {
  var dough = two_pieces()
  dough.feed(xy(5.0, 0.0), :rye)
  expect dough.lead().gas == 1200
  dough.feed(xy(5.0, 1.0), :rye)
  expect dough.lead().size == 3 and dough.lead().gas == 1200
}

test "only a dry blob is shed, and a piece that dries to a tie keeps the lead" {
  var dough = two_pieces()
  expect dough.shed_crust() is none
  dough.expose([0, 0, 9000, 0, 0].map(thirst => Exposure { thirst }))
  expect dough.shed_crust() == xy(100.0, 0.0)
  expect dough.lead() == Piece { size: 2, gas: 900, center: xy(115.0, 0.0) }
  expect dough.blobs.size == 4 and dough.dried == 1
}

test "a blob that dries out of a neck splits its piece" {
  var dough = two_pieces()
  dough.expose([0, 0, 0, 9000, 0].map(thirst => Exposure { thirst }))
  _ = dough.shed_crust()
  expect dough.shape.lumps().size == 2 and dough.lead().size == 1
}

fn Dough.led_blobs(self) -> List<Int> { @shape.members(@shape.lead) }

// The player has the first blob and the last three, and there's an old lump of three.
fn four_and_three() -> Dough {
  var dough = Dough(List.filled(7, Vector {}), 0)
  dough.move(row([200.0, 0.0, 10.0, 20.0, 210.0, 220.0, 230.0]))
  expect dough.led_blobs() == [0, 4, 5, 6]
  dough
}

test "a piece that tears to a tie keeps the lead, whichever blob it loses" {
  var dough = four_and_three()
  dough.move(row([150.0, 0.0, 10.0, 20.0, 210.0, 220.0, 230.0]))
  expect dough.led_blobs() == [4, 5, 6]
}

test "a piece keeps the lead when a crumb of it makes a lump just as large" {
  var dough = four_and_three()
  dough.move(row([30.0, 500.0, 10.0, 20.0, 210.0, 220.0, 230.0]))
  expect dough.led_blobs() == [4, 5, 6]
}

test "a piece whose neck dries out keeps the lead, if what's left ties with a lump" {
  var dough = Dough(List.filled(6, Vector {}), 0)
  dough.move(row([200.0, 0.0, 10.0, 210.0, 220.0, 230.0]))
  dough.expose([0, 0, 0, 9000, 0, 0].map(thirst => Exposure { thirst }))
  _ = dough.shed_crust()
  expect dough.led_blobs() == [3, 4]
}

test "exposure keeps gas within its limits and thirst above nothing, and changes nothing else" {
  var dough = Dough([xy(0.0, 0.0), xy(10.0, 0.0)], 500)
  dough.feed(xy(5.0, 0.0), :rye)
  dough.plant([1])
  dough.expose(List.filled(3, Exposure { thirst: 20 }))
  dough.expose([(600, -30), (-600, -12), (3, 1)].map(((gas, thirst)) => Exposure { gas, thirst }))
  expect dough.blobs == [
    Blob { serial: 0, grain: :white, gas: 1000, thirst: 0 },
    Blob { serial: 1, grain: :white, gas: 0, thirst: 8, is_planted: true },
    Blob { serial: 2, grain: :rye, gas: 3, thirst: 21 },
  ]
}

// Blobs touch if they're on the same spot of a row, or on spots that are next to each other.
type Spot = Int where 0 <= it <= 11
type Change = move(blob: u8, to: Spot) | scatter(by: Spot) | feed(at: Spot) | dry(blob: u8)
type Spots = List<Spot> where 1 <= it.size <= 12

fn place_of(spot: Int) -> Vector { xy(F64(spot) * 12.0, 0.0) }

fn Dough.undergo(edit self, change: Change) {
  var bodies = copy @shape.bodies
  match change {
    :move(blob, to) => {
      bodies[Int(blob) % bodies.size].at = place_of(to)
      @move(bodies)
    }
    :scatter(by) => {
      for i in 0..bodies.size { bodies[i].at = place_of((i * i + i * by) % 12) }
      @move(bodies)
    }
    :feed(at) => @feed(place_of(at), :rye)
    :dry(blob) => {
      dried = Int(blob) % bodies.size
      @expose(List.filled_by(bodies.size, i => Exposure {
        thirst: if i == dried { 9000 } else { 0 },
      }))

      _ = @shed_crust()
    }
  }
}

fn Dough.serials_in(self, piece: Int) -> List<Int> {
  @shape.members(piece).map(i => Int(@blobs[i].serial))
}

test "whatever moves, is fed or dries, the player has the largest piece with a blob of theirs" (
  spots: Spots,
  changes: List<Change>,
) {
  var dough = Dough(spots.map(spot => place_of(spot)), 0)
  dough.move(row(spots.map(spot => place_of(spot).x)))
  for change in changes {
    mine = dough.serials_in(dough.shape.lead)
    dough.undergo(change)
    if dough.blobs.is_empty() { return }

    pieces = dough.shape.pieces.map(piece => dough.serials_in(piece))
    own = pieces.filter(piece => piece.any(serial => mine.has(serial)))
    choices = if own.is_empty() { pieces } else { own }
    led = dough.serials_in(dough.shape.lead)
    expect choices.has(led) and choices.all(piece => piece.size <= led.size)

    ties = choices.filter(piece => piece.size == led.size)
    expect ties.all(piece => piece.count(it => mine.has(it)) <= led.count(it => mine.has(it)))
  }
}
