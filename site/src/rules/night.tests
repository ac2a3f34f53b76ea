// The night as a whole: steering, merging, whose dough is whose, and how it ends. It begins with
// the few helpers that write to a Night, which other tests may not do. The rest are in support/.
import ./loaf
import ./order
import ./support/play {
  draw_to, first_bowl, heap_at, left, push, rest, right, second_bowl, seconds, up,
}
import ./vector { xy }

// A night that begins somewhere other than the jar.
pub fn night_with(
  places: [Vector],
  gas: dough.Gas = 0,
  day: Day = :monday,
  grains: [Grain] = [],
) -> Night {
  Night {
    day,
    jar: jar.mondays,
    dough: Dough(places, gas, grains: grains),
    heaps: flour.spills(day),
    spoons: spoon.spoons(day),
  }
}

pub fn latch(edit night: Night, which: Int) { night.spoons[which].is_latched = true }

pub fn raise_gate(edit night: Night, which: Int) { night.spoons[which].lift = 1.0 }

test "the starter stays in its jar until it's drawn out" {
  var night = Night(:monday, jar.mondays)
  rest(edit night, seconds(3.0))
  expect night.dough.shape.bodies.all(body => kitchen.jar_inside.has(body.at))
  draw_to(edit night, 520.0, 450.0, seconds(6.0))
  expect night.dough.lead().center.distance_to(xy(520.0, 700.0)) < 30.0
  expect night.dough.shape.lumps().is_empty()
}

test "crawling into a lump knocks no gas out of either piece" {
  (size, gas) = (each(16, 40), each(300, 1000))
  var night =
    night_with(heap_at(xy(60.0, 720.0), size: 12) + heap_at(xy(190.0, 720.0), size: size), gas: gas)
  rest(edit night, seconds(1.0))
  [lump] = night.dough.shape.lumps() else panic("there should be one lump")
  (mine, other) = (night.dough.lead(), night.dough.piece(lump))
  draw_to(edit night, 40.0, 700.0, seconds(2.0))
  expect night.dough.lead().size == size + 12 and night.dough.lead().gas == mine.gas + other.gas
}

test "a small, flat piece that crawls into a large, risen lump has all the dough and gas" {
  (mine, lump) = (heap_at(xy(190.0, 720.0), size: 10), heap_at(xy(60.0, 720.0), size: 20))

  // The lump's blobs start far apart, so that the ten are the player's.
  var night = night_with(mine + List.filled_by(20, i => xy(F64(i) * 100.0, 100.0)))
  night.dough.expose(List.filled_by(30, i => dough.Exposure { gas: if i < 10 { 0 } else { 1000 } }))
  night.dough.move(Dough(mine + lump, 0).shape.bodies)
  rest(edit night, seconds(1.0))
  expect night.dough.lead().size == 10 and night.dough.lead().gas == 0
  draw_to(edit night, 40.0, 700.0, seconds(2.0))
  merged = night.dough.lead()
  expect merged.size == 30 and merged.gas == 20000 and merged.rise_percent() == 67
}

test "steering takes the player's piece left or right, and a lump does just what it would have" {
  way = each(-1.0, 1.0)
  (large, small) = (heap_at(xy(420.0, 720.0), size: 16), heap_at(xy(1820.0, 720.0), size: 8))
  var steered = night_with(if each(true, false) { large + small } else { small + large })
  var idle = copy steered
  lump = idle.dough.shape.members(idle.dough.shape.lumps()[0])
  draw_to(edit steered, 420.0 + 300.0 * way, each(400.0, 700.0), seconds(1.0))
  rest(edit idle, seconds(1.0))
  expect (steered.dough.lead().center.x - idle.dough.lead().center.x) * way > 50.0
  expect lump.all(i => steered.dough.shape.bodies[i] == idle.dough.shape.bodies[i])
}

// The proof about this leaves out the ticks that remove a blob.
test "a lump dries away in just the same places, however the player steers" {
  set_time_limit(120s)
  (large, small) = (heap_at(xy(120.0, 720.0), size: 8), heap_at(xy(1820.0, 720.0), size: 5))
  var steered = night_with(if each(true, false) { large + small } else { small + large })
  var idle = copy steered
  while idle.dough.dried < 3 {
    push(edit steered, if idle.ticks / 120 % 2 == 0 { right } else { left }, 1)
    rest(edit idle, 1)
    expect steered.dough.shape.bodies.filter(body => body.at.x > 1500.0)
      == idle.dough.shape.bodies.filter(body => body.at.x > 1500.0)
  }

  expect steered.crusts == idle.crusts and steered.dough.fed > 0
}

test "the trail is the player's, and not a lump's" {
  var night = night_with(heap_at(xy(1820.0, 720.0), size: 8) + heap_at(xy(120.0, 720.0), size: 16))
  draw_to(edit night, 420.0, 700.0, seconds(3.0))
  expect night.trail.points().all(point => point.x < 450.0)
  expect 280.0 < night.trail.length < 330.0
}

test "the player stays in the flame until their last blob dries, and then has the largest lump" {
  (eight, five) = (heap_at(xy(420.0, 720.0), size: 8), heap_at(xy(120.0, 720.0), size: 5))
  lumps = if each(true, false) { eight + five } else { five + eight }
  var night = night_with(heap_at(xy(2420.0, 720.0), size: 16) + lumps)
  while night.dough.dried < 16 {
    expect night.dough.lead().center.x > 2300.0 and night.ticks < 600
    rest(edit night, 1)
  }

  expect night.dough.lead().size == 8 and night.ending is none
  draw_to(edit night, 330.0, 700.0, seconds(1.0))
  expect night.dough.lead().center.distance_to(xy(330.0, 710.0)) < 30.0
}

test "crumbs that drop off beyond the gate don't send the player back to their lump" {
  var night = night_with(heap_at(first_bowl, size: 33))
  rest(edit night, seconds(1.0))
  night.leave_lump()
  var sizes: List<Int> = [33]
  for _ in 0..300 {
    push(edit night, up + right, 1)
    if night.dough.lead().size != sizes.last() { sizes.push(night.dough.lead().size) }
  }

  // After that it grows again, on the crumbs and the flour beyond the gate.
  expect sizes[..3] == [33, 17, 15] and night.dough.lead().center.x > night.spoons[0].gate_x
  expect night.spoons[0].load == 16 and night.spoons[0].lift == 1.0
}

test "dough that the flame shrinks below its lump is still the player's, and makes the loaf" {
  var night = night_with(heap_at(xy(2260.0, 720.0), size: 20) + heap_at(first_bowl, size: 16))
  for _ in 0..240 {
    push(edit night, right, 1)
    expect night.dough.lead().center.x > 2200.0
  }

  mine = night.dough.lead()
  expect mine.center.x > climate.flame.right and mine.size < 16
  night.sleep()
  expect loaf.bake(night).blobs == mine.size and night.spoons[0].load == 16
  expect night.dough.blobs.size - loaf.bake(night).blobs == 16
}

// What happens while the dough is drawn toward a point for three seconds.
fn Night.happenings_toward(edit self, x: F64) -> List<Happening> {
  var seen = List<Happening>()
  for _ in 0..180 { seen.append(@step(xy(x, 700.0)).map(event => event.what)) }
  seen
}

test "the page is told when a lump tears off, and when it's collected" {
  var night = night_with(heap_at(xy(400.0, 720.0)))
  rest(edit night, seconds(1.0))
  night.leave_lump()
  expect night.happenings_toward(640.0).filter(it => it is :tore | :merged) == [:tore]
  expect night.happenings_toward(370.0).filter(it => it is :tore | :merged) == [:merged]
}

test "dawn catches the dough wherever it is, after eight minutes" {
  var night = night_with(heap_at(xy(420.0, 720.0), size: 2))
  rest(edit night, seconds(479.0))
  expect night.ending is none
  rest(edit night, seconds(2.0))
  expect night.ending == :caught_out and night.ticks == 8 * 60 * 60
}

test "on Friday dawn comes after four minutes, and a starter that stays in its jar misses the order" {
  set_time_limit(120s)
  var night = Night(:friday, jar.all_white(24))
  rest(edit night, seconds(239.0))
  expect night.ending is none
  rest(edit night, seconds(2.0))
  expect night.ending == :caught_out and night.ticks == 4 * 60 * 60
  expect order.missed(:friday, loaf.bake(night)) == [:hefty, :from_basket]
}

test "dough that sits in the flame dries out altogether" {
  var night = night_with(heap_at(xy(2420.0, 720.0), size: 8))
  rest(edit night, seconds(5.0))
  expect night.ending == :dried_out and night.crusts.size == 8
}

// What a player might do for a moment. A pull is in quarters of the way to the screen's edge.
type Move = pull(x: Quarter, y: Quarter) | let_go | leave_lump
type Quarter = Int where -4 <= it <= 4
type Moves = List<Move> where it.size <= 12

const places_to_start = [
  xy(190.0, 510.0),
  xy(880.0, 720.0),
  xy(1290.0, 840.0),
  first_bowl,
  xy(2290.0, 720.0),
  second_bowl,
]

test "however it's played, no blob is lost, made or pushed into the furniture" (
  day: Day,
  place: u8,
  gas: dough.Gas,
  moves: Moves,
) {
  start = places_to_start[place % 6]
  var night = night_with(heap_at(start, size: 32), gas: gas, day: day)
  for move in moves {
    center = night.dough.lead().center
    match move {
      :pull(x, y) =>
        draw_to(edit night, center.x + F64(x) * 100.0, center.y + F64(y) * 70.0, seconds(0.7))
      :let_go => rest(edit night, seconds(0.4))
      :leave_lump => night.leave_lump()
    }

    bodies = night.dough.shape.bodies
    uneaten = night.heaps.sum(heap => Int(heap.pinches))
    expect bodies.size + uneaten + night.crusts.size == 32 + 88
    expect bodies.all(body => kitchen.room.has(body.at))
    expect bodies.all(body => kitchen.solids.all(it => it.clearance(body.at).distance > 0.0))
  }
}
