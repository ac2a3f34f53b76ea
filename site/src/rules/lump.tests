// Leaving a lump: what each press plants, and how it tears off or lets go.
import ./day { Day }
import ./dough { Gas }
import ./loaf
import ./night { Night, night_with }
import ./order
import ./support/play {
  down, draw_to, first_bowl, heap_at, hold_still, left, push, rest, right, second_bowl, seconds,
}

const counter = xy(400.0, 720.0)
const far_from_flour = xy(100.0, 720.0)

// Pulls until the very tick in which the lump tears off.
fn tear(edit night: Night, way: Vector = right) {
  start = night.ticks
  while night.attached_blobs() > 0 { push(edit night, way, 1) }
  expect night.ticks - start < 300
}

fn settled(at: Vector, size: Size, day: Day = :monday, gas: Gas = 0) -> Night {
  var night = night_with(heap_at(at, size: size), gas: gas, day: day)
  rest(edit night, 90)
  expect night.dough.lead().size == size
  night
}

// Every planted blob, whether or not it's the player's.
fn all_planted(night: Night) -> List<Int> {
  List.filled_by(night.dough.blobs.size, i => Int(i)).filter(i => night.dough.blobs[i].is_planted)
}

// Presses four times a second, and returns how many blobs are planted after each press.
fn press(edit night: Night, times: Int) -> List<Int> {
  var counts = List<Int>()
  for _ in 0..times {
    night.leave_lump()
    expect night.attached_blobs() == all_planted(night).size
    counts.push(night.attached_blobs())
    rest(edit night, 15)
  }

  counts
}

fn lump_sizes(night: Night) -> List<Int> {
  night.dough.shape.lumps().map(piece => night.dough.piece(piece).size)
}

fn is_one_piece(night: Night, blobs: [Int]) -> Bool {
  shape.Shape(blobs.map(i => night.dough.shape.bodies[i])).lumps().is_empty()
}

test "a lump is left where it's planted, and can be collected again" {
  var night = night_with(heap_at(counter))
  rest(edit night, seconds(1.0))
  night.leave_lump()
  draw_to(edit night, 640.0, 700.0, seconds(3.0))
  [lump] = night.dough.shape.lumps() else panic("there should be one lump")
  expect 10 <= night.dough.piece(lump).size <= 12 and night.dough.piece(lump).center.x < 400.0
  draw_to(edit night, 370.0, 700.0, seconds(3.0))
  expect night.dough.lead().size == 40 + 5 + 4
}

test "planted blobs let go again if the dough never pulls away" {
  var night = night_with(heap_at(counter))
  night.leave_lump()
  rest(edit night, seconds(7.0))
  expect night.is_tearing()
  rest(edit night, seconds(1.1))
  expect not night.is_tearing() and night.dough.lead().size == 40
}

test "no lump can be left once morning has come" {
  var night = night_with(heap_at(counter))
  expect night.can_leave_lump()
  night.sleep()
  at_dawn = copy night
  night.leave_lump()
  expect night.dough.blobs.count(blob => blob.is_planted) == 0
  expect night == at_dawn and not night.can_leave_lump()
}

// The button asks first and Space doesn't, so the two have to agree.
test "a lump is offered just when asking for one would plant something" {
  at = each(counter, first_bowl)
  var night = night_with(heap_at(at, size: each(1, 2, 3, 4)))
  is_offered = night.can_leave_lump()
  night.leave_lump()
  expect night.is_tearing() == is_offered
}

test "on any night, three presses plant 15, 19 and 23 of 60, each beside those before" {
  var night = settled(far_from_flour, 60, day: each(Day.all))
  for count in [15, 19, 23] {
    before = all_planted(night)
    expect press(edit night, 1) == [count] and night.dough.lead().size == 60
    expect before.all(i => all_planted(night).has(i)) and is_one_piece(night, all_planted(night))
  }
}

test "on Thursday three presses hold the first gate up for 40 seconds, and one press doesn't" {
  set_time_limit(120s)
  presses = each(1, 3)
  var night = settled(first_bowl, 60, day: :thursday)
  expect press(edit night, presses) == [16, 20, 24][..presses]
  push(edit night, right, 120)
  expect night.attached_blobs() == 0 and not night.spoons[0].holds(night.dough.lead().center)
  rest(edit night, seconds(40.0))
  expect night.spoons[0].is_down() == (presses == 3)
  expect (night.spoons[0].lift == 1.0) == (presses == 3)
}

test "on Tuesday's first spoon, two presses plant 22 and 26 of 72, all in the bowl" {
  var night = settled(first_bowl, 72, day: :tuesday)
  expect press(edit night, 2) == [22, 26]
  expect all_planted(night).all(i => night.spoons[0].holds(night.dough.shape.bodies[i].at))
}

test "on Wednesday two presses and one tear take 36 blobs down to the order's weight" {
  var night = settled(xy(3830.0, 720.0), 36, day: :wednesday)
  expect press(edit night, 2) == [9, 13]
  expect not order.Part.small.is_met_by(loaf.bake_now(night))
  tear(edit night)
  expect lump_sizes(night) == [13] and order.Part.small.is_met_by(loaf.bake_now(night))
}

test "a further press starts the eight seconds again, even at their last tick, and then all lets go" {
  var night = settled(counter, 60)
  night.leave_lump()
  rest(edit night, each(seconds(6.0), seconds(8.0) - 1))
  night.leave_lump()
  rest(edit night, seconds(8.0) - 1)
  expect night.attached_blobs() == 19 and all_planted(night).size == 19
  rest(edit night, 1)
  expect night.attached_blobs() == 0 and all_planted(night) == []
  rest(edit night, 60)
  expect night.dough.lead().size == 60 and press(edit night, 1) == [15]
}

test "the last press stops short of half, and one after it doesn't start the eight seconds again" {
  var night = settled(counter, 60)
  expect press(edit night, 6) == [15, 19, 23, 27, 29, 29] and not night.can_leave_lump()
  rest(edit night, seconds(8.0) - 30)
  expect all_planted(night) == [] and night.can_leave_lump()
}

test "a press just after a tear starts a new lump, and adds nothing to the old one" {
  var night = settled(far_from_flour, 58)
  expect press(edit night, 1) == [14]
  tear(edit night)
  push(edit night, right, each(0, 10))
  expect night.dough.lead().size == 44 and all_planted(night).size == 14
  night.leave_lump()
  expect night.attached_blobs() == 11 and all_planted(night).size == 11
  expect lump_sizes(night) == [14] and press(edit night, 1) == [15]
}

test "a lump that has torn off isn't added to, even if it's touched while it's still planted" {
  var night = settled(counter, 40)
  expect press(edit night, 2) == [10, 14]
  tear(edit night)
  while night.dough.lead().size < 40 { push(edit night, left, 1) }
  expect all_planted(night).size == 14 and night.attached_blobs() == 0
  expect press(edit night, 1) == [10]
}

test "a player who's left with the lump can steer it away" {
  // Pulling down as well as along sheds crumbs, until the planted blobs are the largest piece.
  var night = night_with(heap_at(second_bowl + left * 40.0, size: 44), gas: 500)
  hold_still(edit night, 60)
  night.leave_lump()
  while night.attached_blobs() > 0 { push(edit night, down + right, 1) }
  left_with = night.dough.lead()
  expect night.is_tearing() and left_with.size < 2 * 21
  push(edit night, down + right, 120)
  expect night.dough.lead().center.x > left_with.center.x + 80.0
}

test "a player who's left with the lump starts a new one" {
  var night = night_with(heap_at(second_bowl + left * 40.0, size: 44))
  hold_still(edit night, 90)
  night.leave_lump()
  while night.attached_blobs() > 0 { push(edit night, down + right, 1) }
  expect night.is_tearing() and all_planted(night).size == 21
  usual = (night.dough.lead().size - 1) / 2
  expect press(edit night, 1) == [usual]
}

test "a lump that has torn off but for one blob isn't added to" {
  // That blob is caught on top of the bowls.
  var night = night_with(heap_at(xy(1110.0, 636.0), size: 72), gas: 900)
  rest(edit night, 90)
  night.leave_lump()
  tear(edit night, way: left)
  expect planted(night.dough).size == 1 and all_planted(night).size > 10
  usual = night.dough.lead().size / 4
  expect press(edit night, 1) == [usual]
}

test "after turning round, the new blobs still lie beside the lump" {
  var night = settled(counter, 60)
  night.leave_lump()
  push(edit night, left, each(5, 40, 70))
  night.leave_lump()
  expect night.attached_blobs() == 19 and is_one_piece(night, all_planted(night))
}

test "once the player's middle has left the bowl, the new blobs still come from it first" {
  var night = settled(first_bowl, 60, day: :thursday)
  night.leave_lump()
  (bowl, before) = (night.spoons[0], all_planted(night))
  while bowl.holds(night.dough.lead().center) { push(edit night, left, 1) }
  night.leave_lump()
  added = all_planted(night).filter(i => not before.has(i))
  expect added.size == 4 and added.all(i => bowl.holds(night.dough.shape.bodies[i].at))
}

test "even the largest lump stays where it's planted, and the player carries on with the rest" {
  set_time_limit(120s)
  (at, size, way) = (each(counter, first_bowl, second_bowl), each(41, 60, 72), each(right, left))
  var night = settled(at, size, day: :tuesday, gas: each(0, 900))
  most = (size - 1) / 2
  expect press(edit night, 6)[5] == most
  lump = all_planted(night)
  tear(edit night, way: way)
  push(edit night, way, 40)
  expect lump.all(i => not night.dough.shape.leads(i))
  expect (night.dough.lead().center - at).along(way) > 90.0
  expect at == counter or night.spoons.any(it => it.load >= most)
}

// A plain account of a lump, which goes by the blobs' serial numbers.
data Model { serials: List<Int> = [], is_attached: Bool = false, ticks_left: Int = 0 }

fn serials_of(night: Night, blobs: [Int]) -> List<Int> {
  blobs.map(i => Int(night.dough.blobs[i].serial))
}

// How many of the model's blobs are the player's.
fn Model.mine(self, night: Night) -> Int {
  serials_of(night, night.dough.shape.members(night.dough.shape.lead)).count(it => @serials.has(it))
}

fn Model.watch(edit self, night: Night) {
  mine = @mine(night)
  elsewhere = night.dough.blobs.count(blob => @serials.has(blob.serial)) - mine
  @ticks_left -= 1
  if @ticks_left <= 0 or mine == 0 or elsewhere > mine or 2 * mine > night.dough.lead().size {
    @is_attached = false
  }

  expect night.attached_blobs() == if @is_attached { mine } else { 0 }
}

fn Model.press(edit self, edit night: Night) {
  before = copy night
  (size, under) = (night.dough.lead().size, spoon_under(night.dough, night.spoons))
  var wanted = if under is some(spoon) { Int(spoon.needs) + 4 } else { size / 4 }
  if @is_attached { wanted = @mine(night) + 4 }
  while wanted > 0 and wanted >= size - wanted { wanted -= 1 }
  night.leave_lump()
  if night.ending is not none or wanted <= if @is_attached { @mine(night) } else { 0 } {
    expect night == before
    return
  }

  expect night.attached_blobs() == wanted
  expect night.dough.blobs.map(it => (it.grain, it.gas))
    == before.dough.blobs.map(it => (it.grain, it.gas))
  if @is_attached {
    expect all_planted(before).all(i => all_planted(night).has(i))

    // Each new blob is joined to the old ones by planted dough.
    now = all_planted(night)
    joined = shape.Shape(now.map(i => night.dough.shape.bodies[i]))
    for piece in joined.pieces {
      expect joined.members(piece).any(i => before.dough.blobs[now[i]].is_planted)
    }
  }

  self = Model {
    serials: serials_of(night, all_planted(night)),
    is_attached: true,
    ticks_left: 480,
  }
}

type Lean = Int where -1 <= it <= 1
type Ticks = Int where 0 <= it <= 40
type Presses = Int where 0 <= it <= 2
data Turn { presses: Presses, x: Lean, y: Lean, ticks: Ticks }
type Turns = List<Turn> where it.size <= 8

const places = [counter, first_bowl, second_bowl, xy(1110.0, 636.0), xy(2330.0, 720.0)]

test "however it's played, each press plants what a plain account of the lump says" (
  day: Day,
  place: u8,
  extra: Ticks,
  gas: Gas,
  turns: Turns,
) {
  set_time_limit(120s)
  start = places[place % 5]
  var night = night_with(heap_at(start, size: 16 + extra), gas: gas, day: day)
  var model = Model {}
  for turn in turns {
    for _ in 0..turn.presses { model.press(edit night) }
    for _ in 0..turn.ticks {
      push(edit night, xy(F64(turn.x), F64(turn.y)), 1)
      model.watch(night)
    }
  }
}
