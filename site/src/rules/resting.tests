// Dough that's left alone in a spoon's bowl, with or without a lump planted.
import ./day { Day }
import ./dough { Gas }
import ./hint { hint_for }
import ./night { Night, heap_at, night_with }
import ./spoon
import ./vector { xy }

fn rest(edit night: Night, ticks: Int) {
  for _ in 0..ticks { _ = night.step(none) }
}

// Draws the dough along, as the keys do.
fn pull(edit night: Night, way: F64, ticks: Int) {
  for _ in 0..ticks {
    _ = night.step(night.dough.lead().center + xy(150.0 * way, 0.0))
  }
}

// Dough that was set down a second ago, so far to the right of a bowl's middle.
fn set_down(which: Int, right: F64, size: Size, gas: Gas = 0, day: Day = :monday) -> Night {
  base = spoon.spoons(day)[which].base
  var night = night_with(heap_at(base.x + right, base.y - 26.0, size: size), gas: gas, day: day)
  rest(edit night, 60)
  night
}

fn expect_to_stay(edit night: Night, which: Int, seconds: Int) {
  for _ in 0..seconds * 60 {
    expect night.dough.shape.lumps().is_empty() and night.spoons[which].is_down()
    expect hint_for(night) == :leave_lump
    _ = night.step(none)
  }
}

fn expect_to_leave(night: Night, which: Int) {
  for way in [-1.0, 1.0] {
    var steered = copy night
    pull(edit steered, way, 80)
    expect (steered.dough.lead().center.x - steered.spoons[which].base.x) * way > 100.0
    expect not steered.spoons[which].is_down()
  }
}

test "dough that rests 20 mm off a bowl's middle stays in it for 20 seconds, until it's steered" {
  set_time_limit(120s)
  (which, size, gas) =
    each((0, 30, 0), (0, 54, 0), (1, 45, 0), (1, 45, 700), (1, 72, 0), (1, 72, 700))
  var night = set_down(which, each(-20.0, 20.0), size, gas: gas)
  expect_to_stay(edit night, which, 20)
  expect_to_leave(night, which)
}

test "flat dough that's set down near the second bowl's rim doesn't drip off the shelf" {
  set_time_limit(120s)
  var night = set_down(1, each(40.0, 45.0), 45)
  expect_to_stay(edit night, 1, 20)
  expect_to_leave(night, 1)
}
