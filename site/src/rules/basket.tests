// Settling in the basket, and steering through it.
import ./day { Day }
import ./dough { Grain }
import ./hint { hint_for }
import ./jar
import ./kitchen
import ./loaf
import ./night { Ending, Night, night_with }
import ./order
import ./support/play { draw_to, heap_at, push, rest, rest_until_morning, right, seconds, up }
import ./vector { xy }
import ./week

// Seeded dough that's about 70% risen, once it has eaten the nine pinches before the basket.
fn before_the_basket(size: Size) -> Night {
  grains = List.filled(4, Grain.seeds) + List.filled(size - 13, Grain.white)
  gas = min(700 * size / grains.size, 1000)
  places = heap_at(xy(3880.0, 720.0), size: grains.size)
  var night = night_with(places, gas: gas, day: :thursday, grains: grains)
  rest(edit night, 60)
  expect night.dough.lead().size == size and 69 <= night.dough.lead().rise_percent() <= 70
  night
}

// Steers up and to the right until the dough's middle is so far along. The night has to go on.
fn climb_to(edit night: Night, x: F64) {
  while night.dough.lead().center.x < x {
    push(edit night, up + right, 1)
    expect night.ending is none and night.ticks < 1200
  }
}

fn is_marked(night: Night) -> Bool { order.Part.from_basket.is_met_by(loaf.bake_now(night)) }

// It goes on until it has dropped off the basket's side, and landed.
fn climb_in(edit night: Night) {
  climb_to(edit night, 4080.0)
  expect is_marked(night)
}

test "dough that stays in the basket ends the night there, but it can leave again before that" {
  var night = night_with(heap_at(xy(4060.0, 720.0)))
  rest(edit night, seconds(1.0))
  var restless = copy night
  rest(edit night, seconds(2.0))
  expect night.ending == :in_basket
  draw_to(edit restless, 3850.0, 650.0, seconds(4.0))
  expect restless.ending is none
}

test "sleeping counts as reaching the basket as soon as the dough has landed in it, and not beside it" {
  (x, ending) = each((4060.0, Ending.in_basket), (3880.0, Ending.caught_out))
  var night = night_with(heap_at(xy(x, 720.0)))
  rest(edit night, seconds(0.5))
  expect night.ending is none
  night.sleep()
  expect night.ending == ending
}

test "on Thursday, dough that stops in the basket for up to two seconds still gets up the bread bin" {
  var night = before_the_basket(each(29, 39, 59))
  climb_in(edit night)
  rest(edit night, each(30, 60, 120))
  climb_to(edit night, 4290.0)
  expect night.dough.lead().center.y < kitchen.bread_bin.top
}

test "too risen dough that's let go in the basket is warned, and is baked 2.5 seconds later" {
  var night = before_the_basket(39)
  climb_in(edit night)
  for _ in 0..150 {
    expect night.ending is none and hint_for(night).words.contains("will miss the order")
    rest(edit night, 1)
  }

  expect night.ending == :in_basket and order.missed(:thursday, loaf.bake(night)) == [:dense]
}

test "with a finger held on it, it stays marked as in the basket, and is told to let go to settle" {
  var night = before_the_basket(39)
  climb_in(edit night)
  finger = night.dough.lead().center
  for _ in 0..600 {
    _ = night.step(finger)
    expect night.ending is none and is_marked(night)
    expect hint_for(night).words.contains("let go to settle")
  }

  night.sleep()
  expect night.ending == :in_basket
}

test "a loaf that fills the order is baked 2.5 seconds after it lands, with the pointer still held" {
  var night = night_with(heap_at(xy(3880.0, 720.0)))
  middle = kitchen.basket.center()
  while not is_marked(night) { _ = night.step(middle) }
  for _ in 1..150 {
    expect night.ending is none
    _ = night.step(middle)
  }

  expect night.ending == :in_basket and order.is_filled(:monday, loaf.bake(night))
}

test "a nudge in the basket starts the 2.5 seconds again on Friday, and not on Monday" {
  day = each(Day.monday, :friday)
  var night = night_with(heap_at(xy(4090.0, 720.0)), day: day)
  rest(edit night, 120)
  push(edit night, right, 6)
  let_go_at = night.ticks
  rest_until_morning(edit night)
  expect night.ticks == if day == :monday { 150 } else { let_go_at + 150 }
  expect loaf.bake(night).is_from_basket and loaf.bake(night).grams() == 320
}

test "blobs that are planted in the basket don't put off the morning, and are baked with the rest" {
  var night = night_with(heap_at(xy(4090.0, 720.0)))
  rest(edit night, 60)
  night.leave_lump()
  expect night.attached_blobs() == 10
  rest_until_morning(edit night)
  expect night.ticks == 150 and loaf.bake(night).grams() == 320
  expect week.scraping_after(night)
    == jar.Scraping { jar: jar.all_white(24), scraped: 0, fed: 24, left_to_dry: 0 }
}

test "dawn finds dough in the basket, even while it's steered with a loaf that misses the order" {
  set_time_limit(120s)
  var night = night_with(heap_at(xy(4090.0, 720.0), size: 8), day: :friday)
  while night.ending is none { _ = night.step(xy(4090.0, 710.0)) }
  expect night.ending == :in_basket and night.ticks == 4 * 60 * 60
}
