// Dough that's left alone in a spoon's bowl, with or without a lump planted.
import ./day { Day }
import ./dough { Gas }
import ./hint { hint_for }
import ./night { Night, night_with }
import ./spoon
import ./support/play { bowls, heap_at, left, push, rest, right, seconds }
import ./vector { xy }

// Dough that was set down a second ago, so far to the right of a bowl's middle.
fn set_down(which: Int, offset: F64, size: Size, gas: Gas = 0, day: Day = :monday) -> Night {
  var night = night_with(heap_at(bowls[which] + right * offset, size: size), gas: gas, day: day)
  rest(edit night, 60)
  night
}

fn expect_to_stay(edit night: Night, which: Int, ticks: Int) {
  for _ in 0..ticks {
    expect night.dough.shape.lumps().is_empty() and night.spoons[which].is_down()
    expect hint_for(night) == :leave_lump
    rest(edit night, 1)
  }
}

fn expect_to_leave(night: Night, which: Int) {
  for way in [left, right] {
    var steered = copy night
    push(edit steered, way, 80)
    expect (steered.dough.lead().center - bowls[which]).along(way) > 100.0
    expect not steered.spoons[which].is_down()
  }
}

test "dough that rests 20 mm off a bowl's middle stays in it for 20 seconds, until it's steered" {
  set_time_limit(120s)
  (which, size, gas) =
    each((0, 30, 0), (0, 54, 0), (1, 45, 0), (1, 45, 700), (1, 72, 0), (1, 72, 700))
  var night = set_down(which, each(-20.0, 20.0), size, gas: gas)
  expect_to_stay(edit night, which, seconds(20.0))
  expect_to_leave(night, which)
}

test "flat dough that's set down near the second bowl's rim doesn't drip off the shelf" {
  set_time_limit(120s)
  var night = set_down(1, each(40.0, 45.0), 45)
  expect_to_stay(edit night, 1, seconds(20.0))
  expect_to_leave(night, 1)
}

test "dough that's too small to leave a lump settles into the middle too, and 12 blobs lift the gate" {
  set_time_limit(120s)
  (size, lift) = each((11, 0.0), (12, 1.0), (24, 1.0))
  var night = set_down(0, 30.0, size)
  rest(edit night, seconds(19.0))
  expect night.dough.lead().size == size and night.dough.shape.lumps().is_empty()
  expect (night.dough.lead().center.x - night.spoons[0].base.x).abs() < 1.0
  expect hint_for(night) == :too_small and night.spoons[0].lift == lift
}

// Presses five times a second, but not once the button is disabled.
fn press(edit night: Night, times: Int) {
  for _ in 0..times {
    if not night.can_leave_lump() { return }
    rest(edit night, 12)
    night.leave_lump()
  }
}

// The last press has just planted something.
fn expect_to_hold_and_let_go(edit night: Night) {
  planted = night.attached_blobs()
  for tick in 0..seconds(10.0) {
    expect night.attached_blobs() == if tick < seconds(8.0) { planted } else { 0 }
    expect night.dough.shape.lumps().is_empty()
    rest(edit night, 1)
  }
}

test "a lump that's planted in a bowl stays attached for eight seconds, and then lets go" {
  set_time_limit(120s)
  (day, which, size, offset, presses, planted) =
    each((Day.thursday, 0, 60, 0.0, 3, 24), (Day.monday, 0, 54, 30.0, 1, 16))

  var night = set_down(which, offset, size, day: day)
  press(edit night, presses)
  expect night.attached_blobs() == planted
  expect_to_hold_and_let_go(edit night)
  expect night.dough.lead().size == size and night.spoons[which].is_down()
}

test "a lump that has waited in the bowl still tears off when it's pulled, and holds the gate up" {
  var night = set_down(0, 0.0, 60, day: :thursday)
  press(edit night, 3)
  rest(edit night, each(0, seconds(5.0)))
  push(edit night, right, 120)
  rest(edit night, 120)
  expect night.dough.lead().size == 36 and night.spoons[0].load == 24
  expect night.spoons[0].lift == 1.0
}

type Which = Int where 0 <= it <= 1
type Offset = Int where -74 <= it <= 74
type Approach = from_left | from_right | from_above

// The most dough there can be is a full jar and every pinch.
type Shortfall = Int where 0 <= it <= 133
const most_blobs = 48 + 88

// Any way of coming to a stop on a spoon.
data Arrival {
  day: Day,
  which: Which,
  offset: Offset,
  approach: Approach,
  shortfall: Shortfall,
  gas: Gas,
}

// This is none if the dough has stopped outside the bowl, or has come apart on its way there.
fn Arrival.played(self) -> Night? {
  it = spoon.spoons(@day)[@which]
  (start, way) = match @approach {
    :from_left => (-100.0, 1.0)
    :from_right => (100.0, -1.0)
    :from_above => (F64(@offset), 0.0)
  }

  // The heap is low enough to fit under the seeds' shelf.
  size = most_blobs - @shortfall
  across = max(size / 8, 6)
  places = List.filled_by(size, i => {
    it.base + xy(start + F64(i % across - across / 2) * 11.0, -34.0 - F64(i / across) * 10.5)
  })

  var night = night_with(places, gas: @gas, day: @day)
  while (it.base.x + F64(@offset) - night.dough.lead().center.x) * way > 0.0 {
    push(edit night, right * way, 1)
  }

  rest(edit night, 45)
  if it.holds(night.dough.lead().center) and night.dough.shape.lumps().is_empty() {
    night
  } else {
    none
  }
}

test "wherever any dough comes to rest and is told to leave a lump, it stays until it's steered" (
  arrival: Arrival,
) {
  set_time_limit(120s)
  var night = arrival.played() else return
  if hint_for(night) == :leave_lump { expect_to_stay(edit night, arrival.which, seconds(15.0)) }
}

type Presses = Int where 1 <= it <= 12

test "any lump that's planted by dough at rest in a bowl holds for its eight seconds, and lets go" (
  arrival: Arrival,
  presses: Presses,
) {
  set_time_limit(120s)
  var night = arrival.played() else return
  if not night.can_leave_lump() { return }
  press(edit night, presses)
  expect_to_hold_and_let_go(edit night)
}
