import ./loaf
import ./order
import ./support/play {
  down, draw_to, first_bowl, heap_at, hold_still, left, push, rest, right, second_bowl, seconds, up,
}
import ./vector { xy }

// A night that begins somewhere other than the jar.
pub fn night_with(
  places: [Vector],
  gas: dough.Gas = 0,
  day: Day = :monday,
  grains: [Grain] = [],
) -> Night {
  Night {
    day,
    jar: jar.mondays,
    dough: Dough(places, gas, grains: grains),
    heaps: flour.spills(day),
    spoons: spoon.spoons(day),
  }
}

pub fn latch(edit night: Night, which: Int) { night.spoons[which].is_latched = true }

test "the starter stays in its jar until it's drawn out" {
  var night = Night(:monday, jar.mondays)
  rest(edit night, seconds(3.0))
  expect night.dough.shape.bodies.all(body => kitchen.jar_inside.has(body.at))
  draw_to(edit night, 520.0, 450.0, seconds(6.0))
  expect night.dough.lead().center.distance_to(xy(520.0, 700.0)) < 30.0
  expect night.dough.shape.lumps().is_empty()
}

test "the flour on the way down from the jar adds its eight blobs" {
  var night = Night(:monday, jar.mondays)
  draw_to(edit night, 520.0, 450.0, seconds(6.0))
  expect night.dough.lead().size == 36 + 3 + 5
}

test "dough rises by the kettle, and not on the cold counter" {
  var warm = night_with(heap_at(xy(2260.0, 720.0))), cold = night_with(heap_at(xy(420.0, 720.0)))
  rest(edit warm, seconds(6.0))
  rest(edit cold, seconds(6.0))
  expect warm.dough.lead().rise() > 0.95 and cold.dough.lead().gas == 0
  expect warm.dough.lead().height > cold.dough.lead().height * 1.5
}

test "on Wednesday dough stays flat by the kettle and rises by the pot, and Thursday's kettle is hot" {
  var by_kettle = night_with(heap_at(xy(2260.0, 720.0)), day: :wednesday)
  rest(edit by_kettle, seconds(6.0))
  expect by_kettle.dough.lead().gas == 0 and by_kettle.dough.lead().size == 40

  (x, day) = each((2590.0, Day.wednesday), (2260.0, Day.thursday))
  var warm = night_with(heap_at(xy(x, 720.0)), day: day)
  rest(edit warm, seconds(6.0))
  expect warm.dough.lead().rise() > 0.95
}

// How risen full dough is after it's dropped from a height.
fn rise_after_fall(height: F64) -> F64 {
  var night = night_with(heap_at(xy(590.0, 720.0 - height)), gas: 1000)
  rest(edit night, seconds(2.0))
  F64(night.dough.lead().gas) / 40000.0
}

test "the longer the fall, the more gas it knocks out" {
  expect rise_after_fall(10.0) > 0.99
  expect 0.6 < rise_after_fall(120.0) < 0.85
  expect rise_after_fall(400.0) < 0.2
}

test "a lump keeps for half a minute and then dries, while the player's piece stays moist" {
  var night = night_with(heap_at(xy(420.0, 720.0), size: 16) + heap_at(xy(1800.0, 720.0), size: 8))
  rest(edit night, seconds(29.0))
  expect night.dough.blobs.size == 24
  rest(edit night, seconds(122.0))
  expect night.dough.blobs.size == 16 and night.dough.lead().size == 16
  expect night.crusts.size == 8 and night.crusts.all(crust => crust.x > 1400.0 and crust.y == 720.0)
}

test "on Thursday a lump keeps for 14 seconds and is all crust by 76, and the player's piece is moist" {
  set_time_limit(120s)

  // The lump has the least hardy blob there can be, which is the first, and the hardiest, the 29th.
  lump = heap_at(xy(1820.0, 720.0), size: 29)
  var night = night_with(lump + heap_at(xy(90.0, 720.0), size: 30), day: :thursday)
  rest(edit night, seconds(14.0))
  expect night.dough.dried == 0
  rest(edit night, seconds(2.0))
  expect night.dough.dried > 0
  rest(edit night, seconds(60.0))
  expect night.dough.shape.lumps().is_empty() and night.crusts.size == 29
  expect night.dough.lead().size == 30 and night.dough.blobs.all(blob => blob.thirst == 0)
}

test "on Friday the window is shut again, and a lump is whole after 29 seconds" {
  lump = heap_at(xy(1820.0, 720.0), size: 8)
  var night = night_with(lump + heap_at(xy(90.0, 720.0), size: 16), day: :friday)
  rest(edit night, seconds(29.0))
  expect night.dough.dried == 0 and night.dough.blobs.size - night.dough.lead().size == 8
}

test "a dash through the flame costs some blobs, but not most" {
  var night = night_with(heap_at(xy(2260.0, 720.0)))
  draw_to(edit night, 2620.0, 700.0, seconds(4.0))
  expect 2 <= night.dough.dried <= 12 and night.dough.lead().center.x > 2560.0
}

test "a lump is left where it's planted, and can be collected again" {
  var night = night_with(heap_at(xy(400.0, 720.0)))
  rest(edit night, seconds(1.0))
  night.leave_lump()
  draw_to(edit night, 640.0, 700.0, seconds(3.0))
  [lump] = night.dough.shape.lumps() else panic("there should be one lump")
  expect 10 <= night.dough.piece(lump).size <= 12 and night.dough.piece(lump).center.x < 400.0
  draw_to(edit night, 370.0, 700.0, seconds(3.0))
  expect night.dough.lead().size == 40 + 5 + 4
}

test "crawling into a lump knocks no gas out of either piece" {
  (size, gas) = (each(16, 40), each(300, 1000))
  var night =
    night_with(heap_at(xy(60.0, 720.0), size: 12) + heap_at(xy(190.0, 720.0), size: size), gas: gas)
  rest(edit night, seconds(1.0))
  [lump] = night.dough.shape.lumps() else panic("there should be one lump")
  (mine, other) = (night.dough.lead(), night.dough.piece(lump))
  draw_to(edit night, 40.0, 700.0, seconds(2.0))
  expect night.dough.lead().size == size + 12 and night.dough.lead().gas == mine.gas + other.gas
}

test "a small, flat piece that crawls into a large, risen lump has all the dough and gas" {
  (mine, lump) = (heap_at(xy(190.0, 720.0), size: 10), heap_at(xy(60.0, 720.0), size: 20))

  // The lump's blobs start far apart, so that the ten are the player's.
  var night = night_with(mine + List.filled_by(20, i => xy(F64(i) * 100.0, 100.0)))
  night.dough.expose(List.filled_by(30, i => dough.Exposure { gas: if i < 10 { 0 } else { 1000 } }))
  night.dough.move(Dough(mine + lump, 0).shape.bodies)
  rest(edit night, seconds(1.0))
  expect night.dough.lead().size == 10 and night.dough.lead().gas == 0
  draw_to(edit night, 40.0, 700.0, seconds(2.0))
  merged = night.dough.lead()
  expect merged.size == 30 and merged.gas == 20000 and merged.rise_percent() == 67
}

test "steering takes the player's piece left or right, and a lump does just what it would have" {
  way = each(-1.0, 1.0)
  (large, small) = (heap_at(xy(420.0, 720.0), size: 16), heap_at(xy(1820.0, 720.0), size: 8))
  var steered = night_with(if each(true, false) { large + small } else { small + large })
  var idle = copy steered
  lump = idle.dough.shape.members(idle.dough.shape.lumps()[0])
  draw_to(edit steered, 420.0 + 300.0 * way, each(400.0, 700.0), seconds(1.0))
  rest(edit idle, seconds(1.0))
  expect (steered.dough.lead().center.x - idle.dough.lead().center.x) * way > 50.0
  expect lump.all(i => steered.dough.shape.bodies[i] == idle.dough.shape.bodies[i])
}

// The proof about this leaves out the ticks that remove a blob.
test "a lump dries away in just the same places, however the player steers" {
  set_time_limit(120s)
  (large, small) = (heap_at(xy(120.0, 720.0), size: 8), heap_at(xy(1820.0, 720.0), size: 5))
  var steered = night_with(if each(true, false) { large + small } else { small + large })
  var idle = copy steered
  while idle.dough.dried < 3 {
    push(edit steered, if idle.ticks / 120 % 2 == 0 { right } else { left }, 1)
    rest(edit idle, 1)
    expect steered.dough.shape.bodies.filter(body => body.at.x > 1500.0)
      == idle.dough.shape.bodies.filter(body => body.at.x > 1500.0)
  }

  expect steered.crusts == idle.crusts and steered.dough.fed > 0
}

test "the trail is the player's, and not a lump's" {
  var night = night_with(heap_at(xy(1820.0, 720.0), size: 8) + heap_at(xy(120.0, 720.0), size: 16))
  draw_to(edit night, 420.0, 700.0, seconds(3.0))
  expect night.trail.points().all(point => point.x < 450.0)
  expect 280.0 < night.trail.length < 330.0
}

test "the player stays in the flame until their last blob dries, and then has the largest lump" {
  (eight, five) = (heap_at(xy(420.0, 720.0), size: 8), heap_at(xy(120.0, 720.0), size: 5))
  lumps = if each(true, false) { eight + five } else { five + eight }
  var night = night_with(heap_at(xy(2420.0, 720.0), size: 16) + lumps)
  while night.dough.dried < 16 {
    expect night.dough.lead().center.x > 2300.0 and night.ticks < 600
    rest(edit night, 1)
  }

  expect night.dough.lead().size == 8 and night.ending is none
  draw_to(edit night, 330.0, 700.0, seconds(1.0))
  expect night.dough.lead().center.distance_to(xy(330.0, 710.0)) < 30.0
}

test "planted blobs let go again if the dough never pulls away" {
  var night = night_with(heap_at(xy(400.0, 720.0)))
  night.leave_lump()
  rest(edit night, seconds(7.0))
  expect night.is_tearing()
  rest(edit night, seconds(1.1))
  expect not night.is_tearing() and night.dough.lead().size == 40
}

test "no lump can be left once morning has come" {
  var night = night_with(heap_at(xy(400.0, 720.0)))
  expect night.can_leave_lump()
  night.sleep()
  at_dawn = copy night
  night.leave_lump()
  expect night.dough.blobs.count(blob => blob.is_planted) == 0
  expect night == at_dawn and not night.can_leave_lump()
}

// The button asks first and Space doesn't, so the two have to agree.
test "a lump is offered just when asking for one would plant something" {
  at = each(xy(400.0, 720.0), first_bowl)
  var night = night_with(heap_at(at, size: each(1, 2, 3, 4)))
  is_offered = night.can_leave_lump()
  night.leave_lump()
  expect night.is_tearing() == is_offered
}

test "the gate drops before the dough can run to it from the spoon" {
  var night = night_with(heap_at(first_bowl, size: 96), gas: each(0, 1000))
  rest(edit night, seconds(1.5))
  expect night.spoons[0].lift == 1.0
  draw_to(edit night, 2200.0, 700.0, seconds(5.0))
  expect night.dough.shape.bodies.all(body => body.at.x < 1960.0)
}

test "a gate that drops on the dough doesn't crush it, and it can crawl out" {
  var night = night_with(heap_at(xy(1960.0, 720.0), size: 48), gas: each(0, 1000))
  night.spoons[0].lift = 1.0
  rest(edit night, seconds(2.0))
  expect night.spoons[0].lift > 0.0
  draw_to(edit night, 2080.0, 700.0, seconds(3.0))
  expect night.dough.lead().size >= 48 and night.dough.lead().center.x > 2030.0
  expect night.spoons[0].lift == 0.0
}

test "a lump holds the spoon down while the rest goes through the gate" {
  start = first_bowl + right * each(-40.0, 0.0, 40.0)
  var night = night_with(heap_at(start, size: each(32, 72)), gas: each(0, 800))
  rest(edit night, seconds(1.0))
  night.leave_lump()
  draw_to(edit night, 2080.0, 700.0, seconds(5.0))
  expect night.spoons[0].is_down() and night.dough.lead().center.x > 2000.0
}

test "a player who's left with the lump can steer it away" {
  // Pulling down as well as along sheds crumbs, until the planted blobs are the largest piece.
  var night = night_with(heap_at(second_bowl + left * 40.0, size: 44), gas: 500)
  hold_still(edit night, 60)
  night.leave_lump()
  while night.attached_blobs() > 0 { push(edit night, down + right, 1) }
  left_with = night.dough.lead()
  expect night.is_tearing() and left_with.size < 2 * 21
  push(edit night, down + right, 120)
  expect night.dough.lead().center.x > left_with.center.x + 80.0
}

test "crumbs that drop off beyond the gate don't send the player back to their lump" {
  var night = night_with(heap_at(first_bowl, size: 33))
  rest(edit night, seconds(1.0))
  night.leave_lump()
  var sizes: List<Int> = [33]
  for _ in 0..300 {
    push(edit night, up + right, 1)
    if night.dough.lead().size != sizes.last() { sizes.push(night.dough.lead().size) }
  }

  // After that it grows again, on the crumbs and the flour beyond the gate.
  expect sizes[..3] == [33, 17, 15] and night.dough.lead().center.x > night.spoons[0].gate_x
  expect night.spoons[0].load == 16 and night.spoons[0].lift == 1.0
}

test "dough that the flame shrinks below its lump is still the player's, and makes the loaf" {
  var night = night_with(heap_at(xy(2260.0, 720.0), size: 20) + heap_at(first_bowl, size: 16))
  for _ in 0..240 {
    push(edit night, right, 1)
    expect night.dough.lead().center.x > 2200.0
  }

  mine = night.dough.lead()
  expect mine.center.x > climate.flame.right and mine.size < 16
  night.sleep()
  expect loaf.bake(night).blobs == mine.size and night.spoons[0].load == 16
  expect night.dough.blobs.size - loaf.bake(night).blobs == 16
}

test "a lump that's left at the edge of a spoon stays on it" {
  var night = night_with(heap_at(second_bowl + left * 40.0, size: 64), gas: 600)
  rest(edit night, seconds(1.0))
  night.leave_lump()
  draw_to(edit night, 3400.0, 580.0, seconds(3.0))
  rest(edit night, seconds(25.0))
  expect night.spoons[1].is_down()

  // The bowl moves, so a smear on it would be left hanging in the air.
  expect not night.trail.smears.any(smear => night.spoons[1].holds(smear.at) and smear.at.y < 475.0)
}

test "dough leaves a spoon even when it's drawn down as well as along" {
  var night = night_with(heap_at(second_bowl, size: 64))
  rest(edit night, seconds(1.0))
  night.leave_lump()
  draw_to(edit night, 3400.0, 580.0, seconds(3.0))
  expect night.dough.lead().center.x > 3300.0
}

test "dough that stays in the basket ends the night there, but it can leave again before that" {
  var night = night_with(heap_at(xy(4060.0, 720.0)))
  rest(edit night, seconds(1.0))
  var restless = copy night
  rest(edit night, seconds(2.0))
  expect night.ending == :in_basket
  draw_to(edit restless, 3850.0, 650.0, seconds(4.0))
  expect restless.ending is none
}

test "sleeping counts as reaching the basket as soon as the dough has landed in it, and not beside it" {
  (x, ending) = each((4060.0, Ending.in_basket), (3880.0, Ending.caught_out))
  var night = night_with(heap_at(xy(x, 720.0)))
  rest(edit night, seconds(0.5))
  expect night.ending is none
  night.sleep()
  expect night.ending == ending
}

// What happens while the dough is drawn toward a point for three seconds.
fn Night.happenings_toward(edit self, x: F64) -> List<Happening> {
  var seen = List<Happening>()
  for _ in 0..180 { seen.append(@step(xy(x, 700.0)).map(event => event.what)) }
  seen
}

test "the page is told when a lump tears off, and when it's collected" {
  var night = night_with(heap_at(xy(400.0, 720.0)))
  rest(edit night, seconds(1.0))
  night.leave_lump()
  expect night.happenings_toward(640.0).filter(it => it is :tore | :merged) == [:tore]
  expect night.happenings_toward(370.0).filter(it => it is :tore | :merged) == [:merged]
}

test "dawn catches the dough wherever it is, after eight minutes" {
  var night = night_with(heap_at(xy(420.0, 720.0), size: 2))
  rest(edit night, seconds(479.0))
  expect night.ending is none
  rest(edit night, seconds(2.0))
  expect night.ending == :caught_out and night.ticks == 8 * 60 * 60
}

test "on Friday dawn comes after four minutes, and a starter that stays in its jar misses the order" {
  set_time_limit(120s)
  var night = Night(:friday, jar.all_white(24))
  rest(edit night, seconds(239.0))
  expect night.ending is none
  rest(edit night, seconds(2.0))
  expect night.ending == :caught_out and night.ticks == 4 * 60 * 60
  expect order.missed(:friday, loaf.bake(night)) == [:hefty, :from_basket]
}

test "dough that sits in the flame dries out altogether" {
  var night = night_with(heap_at(xy(2420.0, 720.0), size: 8))
  rest(edit night, seconds(5.0))
  expect night.ending == :dried_out and night.crusts.size == 8
}

// What a player might do for a moment. A pull is in quarters of the way to the screen's edge.
type Move = pull(x: Quarter, y: Quarter) | let_go | leave_lump
type Quarter = Int where -4 <= it <= 4
type Moves = List<Move> where it.size <= 12

const places_to_start = [
  xy(190.0, 510.0),
  xy(880.0, 720.0),
  xy(1290.0, 840.0),
  first_bowl,
  xy(2290.0, 720.0),
  second_bowl,
]

test "however it's played, no blob is lost, made or pushed into the furniture" (
  day: Day,
  place: u8,
  gas: dough.Gas,
  moves: Moves,
) {
  start = places_to_start[place % 6]
  var night = night_with(heap_at(start, size: 32), gas: gas, day: day)
  for move in moves {
    center = night.dough.lead().center
    match move {
      :pull(x, y) =>
        draw_to(edit night, center.x + F64(x) * 100.0, center.y + F64(y) * 70.0, seconds(0.7))
      :let_go => rest(edit night, seconds(0.4))
      :leave_lump => night.leave_lump()
    }

    bodies = night.dough.shape.bodies
    uneaten = night.heaps.sum(heap => Int(heap.pinches))
    expect bodies.size + uneaten + night.crusts.size == 32 + 88
    expect bodies.all(body => kitchen.room.has(body.at))
    expect bodies.all(body => kitchen.solids.all(it => it.clearance(body.at).distance > 0.0))
  }
}
