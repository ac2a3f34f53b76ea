import ./day { Day }
import ./dough
import ./night { latch, night_with }
import ./spoon
import ./support/play {
  bowls, draw_to, first_bowl, heap_at, leap_off_the_bread_bin, push, rest, right, second_bowl,
}
import ./vector { Vector, xy }

// The hint for dough that has just been put down on a point.
fn hint_on(day: Day, at: Vector, size: Size, gas: dough.Gas) -> Hint {
  var staged = night_with(heap_at(at, size: size), gas: gas, day: day)
  rest(edit staged, 10)
  hint_for(staged)
}

fn hint_at(at: Vector, size: Size, gas: dough.Gas) -> Hint { hint_on(:monday, at, size, gas) }

test hint_at {
  xy(190.0, 510.0), 32, 0     => :steer
  xy(420.0, 720.0), 32, 0     => :eat
  xy(840.0, 720.0), 32, 0     => :squeeze
  xy(1115.0, 636.0), 16, 0    => :cling
  xy(1250.0, 840.0), 32, 0    => :soap
  xy(1850.0, 720.0), 32, 0    => :find_spoon
  first_bowl, 25, 0           => :leave_lump
  first_bowl, 24, 0           => :too_small
  xy(2260.0, 720.0), 32, 0    => :warm_up
  xy(2260.0, 720.0), 32, 1000 => :flame
  xy(2420.0, 720.0), 32, 0    => :flame
  xy(2600.0, 720.0), 32, 1000 => :climb
  second_bowl, 40, 0          => :too_small
  xy(3860.0, 720.0), 32, 0    => :basket
  xy(4090.0, 720.0), 32, 0    => :nestle
}

test hint_on {
  :tuesday, first_bowl, 36, 0             => :too_small
  :tuesday, first_bowl, 37, 0             => :leave_lump
  :tuesday, second_bowl, 56, 0            => :too_small
  :tuesday, second_bowl, 57, 0            => :leave_lump
  :tuesday, xy(3860.0, 720.0), 32, 0      => :check_order
  :tuesday, xy(4090.0, 720.0), 32, 0      => :not_as_ordered
  :wednesday, xy(2050.0, 720.0), 32, 0    => :dash
  :wednesday, xy(2260.0, 720.0), 32, 0    => :dash
  :wednesday, xy(2420.0, 720.0), 32, 0    => :dash
  :wednesday, xy(2050.0, 720.0), 32, 1000 => :flame
  :wednesday, xy(2260.0, 720.0), 32, 1000 => :flame
  :wednesday, xy(2600.0, 720.0), 32, 0    => :by_the_pot
  :wednesday, xy(2600.0, 720.0), 32, 1000 => :climb
  :wednesday, xy(2860.0, 330.0), 32, 1000 => :descend
  :wednesday, xy(4090.0, 720.0), 24, 1000 => :nestle
  :thursday, xy(2260.0, 720.0), 32, 0     => :warm_up
  :thursday, xy(2860.0, 330.0), 32, 1000  => :stay_dense
  :thursday, xy(3860.0, 720.0), 32, 500   => :leap
  :thursday, xy(3860.0, 720.0), 32, 0     => :check_order
  :thursday, xy(4090.0, 720.0), 32, 200   => :too_risen
  :thursday, xy(4090.0, 720.0), 32, 190   => :not_as_ordered
  :friday, xy(3860.0, 720.0), 32, 500     => :check_order
}

fn hint_after(edit staged: Night, x: F64, y: F64, ticks: Int) -> Hint {
  draw_to(edit staged, x, y, ticks)
  hint_for(staged)
}

test "following the hints works the spoon, latches the gate and gets the lump back" {
  var staged = night_with(heap_at(first_bowl, size: 48), gas: 700)
  expect hint_after(edit staged, first_bowl.x, 670.0, 30) == :leave_lump
  staged.leave_lump()
  expect hint_for(staged) == :pull_away
  expect hint_after(edit staged, 1870.0, 690.0, 120) == :go_through
  expect hint_after(edit staged, 2035.0, 690.0, 150) == :ring
  expect hint_after(edit staged, 2035.0, 540.0, 90) == :fetch
  expect hint_after(edit staged, first_bowl.x, 670.0, 300) != :fetch
}

// Dough that has crawled up to a spoon from the left, until its middle is so far past the bowl's.
fn walk_to_spoon(which: Int, size: Size, past_middle: F64, day: Day = :monday) -> Night {
  base = spoon.spoons(day)[which].base
  var staged = night_with(heap_at(base - xy(140.0, 0.0), size: size), day: day)
  rest(edit staged, 30)
  while staged.dough.lead().center.x < base.x + past_middle { push(edit staged, right, 1) }
  staged
}

test "a lump that's left as soon as the hint says so holds the spoon down" {
  var staged = walk_to_spoon(1, 42, -100.0)
  while hint_for(staged) != :leave_lump { push(edit staged, right, 1) }
  staged.leave_lump()
  push(edit staged, right, 200)
  expect staged.spoons[1].is_down() and staged.dough.lead().center.x > 3300.0
}

test "wherever on a spoon the hint asks for a lump, the least that can be spared holds it down" {
  set_time_limit(120s)
  (which, past_middle) = (each(0, 1), each(-70.0, -58.0, -46.0, -20.0, 20.0, 46.0, 70.0))
  day = each(Day.monday, :tuesday)
  var staged = walk_to_spoon(which, 2 * spoon.spoons(day)[which].needs + 1, past_middle, day: day)
  if hint_for(staged) != :leave_lump {
    expect past_middle.abs() > 20.0 and hint_for(staged) == :find_spoon
    return
  }

  staged.leave_lump()
  push(edit staged, right, 150)
  expect staged.spoons[which].is_down()
  expect not staged.spoons[which].holds(staged.dough.lead().center)
}

// Dough that's under a ring, with the gate held up by a lump.
fn under_ring(which: Int, size: Size, gas: dough.Gas, day: Day = :monday) -> Night {
  it = spoon.spoons(day)[which]
  lump = heap_at(bowls[which], size: it.needs)
  var staged =
    night_with(heap_at(xy(it.ring.x + 20.0, 720.0), size: size) + lump, gas: gas, day: day)
  rest(edit staged, 45)
  staged
}

test "flat dough isn't told to stretch up to a ring that it can't reach" {
  var staged = under_ring(0, 38, 0)
  advice = hint_for(staged)
  _ = hint_after(edit staged, 2035.0, 540.0, 180)
  expect not staged.spoons[0].is_latched and advice == :too_flat
}

test "any dough that's told to stretch up to a ring can pull it, and risen dough is told to" {
  set_time_limit(120s)
  (which, spare, gas) = (each(0, 1), each(1, 25), each(0, 250, 500, 1000))
  ring = spoon.spoons(:monday)[which].ring
  var staged = under_ring(which, spoon.spoons(:monday)[which].needs + spare, gas)
  if hint_for(staged) != :ring {
    expect gas < 500
    return
  }

  _ = hint_after(edit staged, ring.x, 540.0, 120)
  expect staged.spoons[which].is_latched
}

// Dough that has left a lump on the first spoon, and crawled on to the gate.
fn at_first_gate(size: Size) -> Night {
  var staged = night_with(heap_at(first_bowl, size: size))
  rest(edit staged, 60)
  staged.leave_lump()
  _ = hint_after(edit staged, 1900.0, 700.0, 180)
  staged
}

fn says_too_light(hint: Hint) -> Bool {
  ["lump is too light", "ake it back", "find more flour"].all(words => hint.words.contains(words))
}

test "at a shut gate, the hint says that the lump is one blob too light" {
  (short, enough) = (at_first_gate(24), at_first_gate(25))
  expect short.spoons[0].load == 11 and short.spoons[0].lift == 0.0
  expect says_too_light(hint_for(short))
  expect enough.spoons[0].load == 12 and hint_for(enough) == :go_through
}

test "the hint says that a lump is too light as soon as it has dried to less than enough" {
  set_time_limit(120s)
  var staged = at_first_gate(25)
  while staged.dough.dried == 0 {
    expect hint_for(staged) == :go_through
    rest(edit staged, 1)
  }

  expect says_too_light(hint_for(staged))
}

// Dough that has just been put down on a point, with a lump in a spoon's bowl unless its size is 0.
fn with_lump(at: Vector, which: Int, lump: Size, is_latched: Bool) -> Night {
  base = spoon.spoons(:monday)[which].base
  var staged = night_with(heap_at(at, size: 32) + heap_at(base - xy(0.0, 12.0), size: lump))
  if is_latched { latch(edit staged, which) }
  rest(edit staged, 1)
  expect staged.dough.lead().size >= 32
    and staged.dough.blobs.size - staged.dough.lead().size == lump
  staged
}

test "short of a gate that isn't latched, a lump is called too light just when it is" {
  (which, is_latched) = (each(0, 1), each(false, true))
  it = spoon.spoons(:monday)[which]

  // The last hangs over the rim, where some of it adds to the spoon's load.
  near_side = [
    it.base - xy(150.0, 0.0),
    it.base + xy(150.0, 0.0),
    xy(it.gate_x - 70.0, 720.0),
    it.base + xy(80.0, -90.0),
  ]

  for lump in 0..=24 {
    for at in near_side {
      hint = hint_for(with_lump(at, which, lump, is_latched))
      expect says_too_light(hint) == (0 < lump < it.needs and not is_latched)
      expect (hint == :go_through) == (lump >= it.needs and not is_latched)
    }

    for at in [it.base - xy(0.0, 80.0), xy(it.gate_x + 70.0, 720.0)] {
      expect not says_too_light(hint_for(with_lump(at, which, lump, is_latched)))
    }
  }
}

fn says_climb_back(hint: Hint) -> Bool {
  hint.words.contains("Warm up on the toaster and stretch to the shelf")
}

test "below the second spoon, the hint says how to get back up, and that way leads to the bowl" {
  (size, x) = (each(55, 45, 70), each(3560.0, 3100.0))
  var staged = night_with(heap_at(xy(x, 720.0), size: size))
  expect says_climb_back(hint_after(edit staged, x, 700.0, 30))
  expect says_climb_back(hint_after(edit staged, 3390.0, 570.0, 600))
  _ = hint_after(edit staged, 3320.0, 400.0, 180)
  expect hint_after(edit staged, second_bowl.x, 430.0, 180) == :leave_lump
}

test "the way back up is given just when it's needed, along with any word on a light lump" {
  (lump, is_latched) = (each(0, 1, 19, 20), each(false, true))
  is_shut = lump < 20 and not is_latched

  // Under the shelf and hanging from it, on the toaster and over it, and on to the gate.
  below = [
    (3040.0, 720.0),
    (second_bowl.x, 720.0),
    (second_bowl.x, 560.0),
    (3385.0, 622.0),
    (3410.0, 540.0),
    (3560.0, 720.0),
    (3635.0, 720.0),
  ]

  for (x, y) in below {
    hint = hint_for(with_lump(xy(x, y), 1, lump, is_latched))
    expect says_climb_back(hint) == is_shut and says_too_light(hint) == (is_shut and lump > 0)
  }

  // By the first spoon, before the fridge and on it, on the shelf, level with it, and past the
  // gate.
  elsewhere = [
    (1850.0, 720.0),
    (2660.0, 720.0),
    (2900.0, 330.0),
    (3040.0, 480.0),
    (3410.0, 500.0),
    (3770.0, 720.0),
  ]

  for (x, y) in elsewhere {
    expect not says_climb_back(hint_for(with_lump(xy(x, y), 1, lump, is_latched)))
  }
}

test "only one hint sends the player to the kettle, and the other that names it says it's cold" {
  expect Hint.all.filter(hint => hint.words.contains("kettle")) == [:warm_up, :dash]
  expect Hint.dash.words.starts_with("The kettle is cold")
}

test "on Wednesday the hints lead flat dough to the pot, and it can come back for the ring" {
  expect hint_for(under_ring(1, 38, 0, day: :wednesday)) == :too_flat
  var staged = under_ring(0, each(24, 50), 0, day: :wednesday)
  expect hint_for(staged) == :flat_and_cold
  expect hint_after(edit staged, 2260.0, 700.0, 120) == :dash
  expect hint_after(edit staged, 2600.0, 700.0, 210) == :by_the_pot
  expect hint_after(edit staged, 2600.0, 700.0, 300) == :climb

  // Back under the hood.
  _ = hint_after(edit staged, 2515.0, 700.0, 90)
  _ = hint_after(edit staged, 2515.0, 480.0, 90)
  _ = hint_after(edit staged, 2210.0, 570.0, 150)
  expect hint_after(edit staged, 2035.0, 690.0, 150) == :ring
  expect hint_after(edit staged, 2035.0, 540.0, 120) == :fetch
}

test "on Thursday, a few leaps off the bread bin make dough of any size dense" {
  set_time_limit(120s)
  var staged =
    night_with(heap_at(xy(3900.0, 720.0), size: each(16, 40, 90)), gas: 1000, day: :thursday)
  expect hint_after(edit staged, 3900.0, 700.0, 60) == :leap
  for _ in 0..5 { leap_off_the_bread_bin(edit staged) }
  expect staged.ending is none and staged.dough.lead().rise_percent() < 20
  expect hint_after(edit staged, 4090.0, 700.0, 60) == :not_as_ordered
}

test "before the basket, the hint to pull away wins over the hint to leap" {
  var staged = night_with(heap_at(xy(3880.0, 720.0)), gas: 700, day: :thursday)
  rest(edit staged, 60)
  expect staged.dough.fed == 9 and hint_for(staged) == :leap
  expect Hint.leap.words.contains("Climb the bread bin, and leap")
  staged.leave_lump()
  expect hint_for(staged).words.starts_with("Now pull away")
}

test "in the basket, the warning about the order wins over the hint to pull away" {
  var staged = night_with(heap_at(xy(4090.0, 720.0)), gas: 700, day: :thursday)
  rest(edit staged, 60)
  expect hint_for(staged).words.contains("too risen, so staying will miss the order")
  staged.leave_lump()
  rest(edit staged, 30)
  expect staged.is_tearing() and hint_for(staged) == :too_risen
}
