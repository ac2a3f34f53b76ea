// The dough, as a whole number of blobs. Only this file can add a blob or take one away.
import ./shape { Body, Shape }
import ./vector { Vector, average, mix }

pub table Grain | label: Literal | color: Literal {
  white         | "white"        | "#fffaf0"
  wholemeal     | "wholemeal"    | "#d9a866"
  rye           | "rye"          | "#a08a78"
  seeds         | "seeds"        | "#6b5238"
}

pub const full_gas = 1000
pub type Gas = Int where 0 <= it <= full_gas

type Serial = Int where it >= 0

pub data Blob {
  // No two blobs share this. It's what makes each one look and dry a little differently.
  serial: Serial,
  grain: Grain,
  gas: Gas,
  // How long it has been drying, in ticks of open air.
  thirst: Int = 0,
  // A planted blob holds its ground, so that the rest can tear away from it.
  is_planted: Bool = false,
}

// How full of gas a blob is, from 0 to 1.
pub fn Blob.rise(self) -> F64 { F64(@gas) / F64(full_gas) }

// The radius that a blob swells or shrinks toward.
pub fn Blob.full_radius(self) -> F64 { mix(6.0, 8.0, @rise()) * (0.9 + 0.04 * F64(@serial % 6)) }

// How much thirst a blob can bear: from 30 seconds of open air to two and a half minutes.
pub fn Blob.hardiness(self) -> Int {
  claim 30 * 60 <= result <= 150 * 60

  1800 + @serial % 61 * 37 % 61 * 120
}

pub fn Blob.is_dry(self) -> Bool {
  claim if @thirst < 30 * 60 { not result }
  claim if @thirst >= 150 * 60 { result }

  @thirst >= @hardiness()
}

pub spec fn Blob.is_fresh(self) -> Bool { @gas == 0 and @thirst == 0 and not @is_planted }

pub type Dough {
  // These are in the same order as the shape's bodies.
  pub readonly blobs: List<Blob>,
  pub readonly shape: Shape,
  pub readonly started: Int,
  pub readonly fed: Int = 0,
  pub readonly dried: Int = 0,
}
  claim @blobs.size == @shape.bodies.size
  // The number of blobs changes only by feeding or drying out.
  claim @blobs.size == @started + @fed - @dried
  // Whatever is done to the dough, the player stays with their own.
  claim every method { @follows(old self) }

// Whether the lead has gone to the right piece in one change to the dough.
pub spec fn Dough.follows(self, before: Dough) -> Bool {
  if @dried == before.dried {
    return identical(@shape, before.shape) or @shape.follows(before.shape.led())
  }

  any gone in 0..before.blobs.size {
    identical(@shape.bodies[..], without(before.shape.bodies, gone))
      and @shape.follows(without(before.shape.led(), gone))
  }
}

// Each blob is of the flour that's given for it, or white if no flours are given.
pub fn Dough.new(places: [Vector], gas: Gas, grains: [Grain] = []) -> Dough {
  require grains.is_empty() or grains.size == places.size
  claim grains.is_empty() or result.blobs.map(blob => blob.grain) == grains
  claim result.started == places.size and result.fed == 0 and result.dried == 0
  claim every blob in result.blobs { blob.gas == gas and blob.thirst == 0 }

  blobs = List.filled_by(places.size, serial => Blob {
    serial,
    grain: if grains.is_empty() { :white } else { grains[serial] },
    gas,
  })

  bodies = List.filled_by(places.size, i => Body { at: places[i], radius: blobs[i].full_radius() })
  Dough { blobs, shape: Shape(bodies), started: places.size }
}

// Moves every blob. This is how pieces tear and merge, and every blob comes through it unchanged,
// with all of its gas.
pub fn Dough.move(edit self, take bodies: List<Body>) {
  require bodies.size == @blobs.size
  claim identical(@shape.bodies, bodies)
  claim identical(self, Dough { ..old self, shape: @shape })
  claim @shape.follows(old @shape.led())

  @shape = Shape(bodies, was_led: @shape.led())
}

// Adds one blob of fresh dough, which has no gas yet.
pub fn Dough.feed(edit self, at: Vector, grain: Grain) {
  claim @fed == old @fed + 1 and @dried == old @dried and @started == old @started
  claim @blobs[..@blobs.size - 1] == old @blobs
  claim @blobs[@blobs.size - 1].grain == grain and @blobs[@blobs.size - 1].is_fresh()
  claim identical(@shape.bodies[..@blobs.size - 1], old @shape.bodies[..])
  claim @shape.follows(old @shape.led())

  // It starts small and swells, so that it doesn't throw its neighbors aside.
  var bodies = copy @shape.bodies
  bodies.push(Body { at, radius: 2.0 })
  @shape = Shape(bodies, was_led: @shape.led())
  @blobs.push(Blob { serial: @started + @fed, grain, gas: 0 })
  @fed += 1
}

// Takes away the first blob that has dried out, if there is one, and returns where it was.
pub fn Dough.shed_crust(edit self) -> Vector? {
  claim (result is none) == not (old @blobs).any(blob => blob.is_dry())
  claim if result is none { identical(self, old self) } else { @dried == old @dried + 1 }
  claim @fed == old @fed and @started == old @started

  // Dough that's still moist is never lost.
  claim @blobs.filter(blob => not blob.is_dry()) == (old @blobs).filter(blob => not blob.is_dry())
  claim if (old @blobs).find_where(blob => blob.is_dry()) is some(gone) {
    @blobs == without(old @blobs, gone)
      and identical(@shape.bodies[..], without(old @shape.bodies, gone))
      and @shape.follows(without(old @shape.led(), gone))
  }

  dry = try @blobs.find_where(blob => blob.is_dry())
  var bodies = copy @shape.bodies, was_led = @shape.led()
  crust = bodies.remove(dry)
  was_led.remove(dry)
  @shape = Shape(bodies, was_led: was_led)
  @blobs.remove(dry)
  @dried += 1
  crust.at
}

pub spec fn without<T>(items: [T], gone: Int) -> [T] {
  require 0 <= gone < items.size

  items[..gone] + items[gone + 1..]
}

// What a moment in the kitchen does to one blob.
pub data Exposure { gas: Int = 0, thirst: Int = 0 }

pub fn Dough.expose(edit self, exposures: [Exposure]) {
  require exposures.size == @blobs.size
  claim identical(self, Dough { ..old self, blobs: @blobs })
  claim every i, was in old @blobs {
    @blobs[i].gas == (was.gas + exposures[i].gas).clamp(0, full_gas)
      and @blobs[i].thirst == max(was.thirst + exposures[i].thirst, 0)
      and @blobs[i] == Blob { ..was, gas: @blobs[i].gas, thirst: @blobs[i].thirst }
  }

  for i in 0..@blobs.size {
    edit blob = @blobs[i]
    blob.gas = (blob.gas + exposures[i].gas).clamp(0, full_gas)
    blob.thirst = max(blob.thirst + exposures[i].thirst, 0)
  }
}

// Plants the blobs at these positions in the list, and lets go of all the others.
pub fn Dough.plant(edit self, chosen: [Int]) {
  claim identical(self, Dough { ..old self, blobs: @blobs })
  claim every i, was in old @blobs { @blobs[i] == Blob { ..was, is_planted: chosen.has(i) } }
  claim @blobs.count(blob => blob.is_planted) <= chosen.size
  claim if chosen.first() is some(first) and 0 <= first < @blobs.size {
    @blobs.count(blob => blob.is_planted) > 0
  }

  for i in 0..@blobs.size { @blobs[i].is_planted = chosen.has(i) }
  prove every n in 0..@blobs.size + 1 {
    @blobs[..n].count(blob => blob.is_planted) <= chosen.count(i => i < n)
  }
}

// Plants one blob, and leaves the others as they are.
pub fn Dough.plant_also(edit self, chosen: Int) {
  require 0 <= chosen < @blobs.size
  claim identical(self, Dough { ..old self, blobs: @blobs })
  claim every i, was in old @blobs {
    @blobs[i] == Blob { ..was, is_planted: was.is_planted or i == chosen }
  }

  @blobs[chosen].is_planted = true
}

// One piece, added up.
pub data Piece { size: Int, gas: Int, center: Vector, height: F64 = 0.0 }

// How full of gas a piece is, from 0 to 1.
pub fn Piece.rise(self) -> F64 { F64(@gas) / F64(max(@size, 1) * full_gas) }

pub fn Piece.rise_percent(self) -> Int { (@rise() * 100.0).round().to_int_clamped() }

pub fn Dough.piece(self, number: Int) -> Piece {
  claim result.size == @shape.pieces.count(it => it == number)
  claim result.gas == @gas_in(number, @blobs.size)

  @total(@shape.members(number))
}

// The gas that a piece has in the first `count` blobs.
pub spec fn Dough.gas_in(self, number: Int, count: Int) -> Int {
  require 0 <= count <= @blobs.size

  range_list(0, count).sum(i => if @shape.pieces[i] == number { Int(@blobs[i].gas) } else { 0 })
}

// Adds up the blobs at these positions in the list.
pub fn Dough.total(self, members: [Int]) -> Piece {
  levels = members.map(blob => @shape.bodies[blob].at.y)
  Piece {
    size: members.size,
    gas: members.sum(blob => Int(@blobs[blob].gas)),
    center: average(members.map(blob => @shape.bodies[blob].at)),
    height: (levels.max() else 0.0) - (levels.min() else 0.0),
  }
}

// The piece that the player controls.
pub fn Dough.lead(self) -> Piece { @piece(@shape.lead) }

// A move leaves the blobs as they were. So if it makes one piece out of two, that has the dough and
// the gas of both. Read from `after` to `before`, this is about a tear.
pub proof fn merging_keeps_everything(before: Dough, after: Dough, a: Int, b: Int, merged: Int) {
  require after.blobs == before.blobs and a != b
  require every i, was in before.shape.pieces {
    (after.shape.pieces[i] == merged) == (was == a or was == b)
  }

  claim after.piece(merged).size == before.piece(a).size + before.piece(b).size
  claim after.piece(merged).gas == before.piece(a).gas + before.piece(b).gas

  (was, now) = (before.shape.pieces, after.shape.pieces)
  prove every n in 0..was.size + 1 {
    now[..n].count(it => it == merged)
      == was[..n].count(it => it == a) + was[..n].count(it => it == b)
  }

  prove every n in 0..was.size + 1 {
    after.gas_in(merged, n) == before.gas_in(a, n) + before.gas_in(b, n)
  }
}

// The blobs that it started with, has been fed and has lost to drying.
pub fn Dough.tally(self) -> (Int, Int, Int) { (@started, @fed, @dried) }
