import ./loaf { bake, bake_now }
import ./night { night_with }
import ./support/play { heap_at, rest }
import ./vector { xy }

// What a loaf from the basket misses. It has the same number of rye blobs as of seeds.
fn missed_by(day: Day, blobs: Int, dark: Int, rise_percent: Int) -> List<Part> {
  loaf = Loaf { blobs, rise_percent, rye: dark, seeds: dark, is_from_basket: true }
  expect is_filled(day, loaf) == missed(day, loaf).is_empty()
  missed(day, loaf)
}

test missed_by {
  :monday, 1, 0, 0      => []
  :tuesday, 50, 13, 0   => []
  :tuesday, 52, 13, 0   => []
  :tuesday, 53, 13, 0   => [:quarter_rye]
  :tuesday, 49, 20, 0   => [:large]
  :tuesday, 49, 12, 0   => [:large, :quarter_rye]
  :wednesday, 20, 0, 75 => []
  :wednesday, 25, 0, 75 => []
  :wednesday, 19, 0, 75 => [:small]
  :wednesday, 26, 0, 75 => [:small]
  :wednesday, 22, 0, 74 => [:risen]
  :thursday, 32, 2, 19  => []
  :thursday, 33, 2, 19  => [:seeded]
  :thursday, 32, 2, 20  => [:dense]
  :friday, 90, 0, 0     => []
  :friday, 89, 0, 0     => [:hefty]
}

test "a loaf that's as ordered, but beside the basket, misses for the basket alone" {
  beside = Loaf { blobs: 60, rise_percent: 40, rye: 20 }
  expect missed(:tuesday, beside) == [:from_basket] and not is_filled(:tuesday, beside)
  expect Day.all.all(day => missed(day, beside).has(:from_basket))
}

test "dough that has all dried out is neither rye nor seeded" {
  crackers = Loaf { blobs: 0, rise_percent: 0 }
  expect missed(:tuesday, crackers) == [:large, :quarter_rye, :from_basket]
  expect missed(:thursday, crackers) == [:seeded, :from_basket]
}

test "each part is read off its own figure" {
  loaf = Loaf { blobs: 53, rise_percent: 41, wholemeal: 7, rye: 13, seeds: 2 }
  expect Part.all.map(part => part.reading(loaf) else "")
    == ["424 g", "13 of 53", "424 g", "41%", "2 of 53", "41%", "424 g", ""]
}

test "an order goes by the rounded rise that the morning shows" {
  (day, gas, shown, is_met) = each(
    (Day.wednesday, 746, 75, true),
    (Day.wednesday, 744, 74, false),
    (Day.thursday, 194, 19, true),
    (Day.thursday, 196, 20, false),
  )

  loaf = bake(night_with(heap_at(xy(4060.0, 720.0), size: 24), gas: gas, day: day))
  expect loaf.rise_percent == shown
  expect missed(day, loaf).any(part => part is :risen | :dense) != is_met
}

test "the basket's part is met as soon as the dough has landed in it, and not beside it" {
  x = each(4060.0, 3880.0)
  var staged = night_with(heap_at(xy(x, 720.0)))
  rest(edit staged, 30)
  now = bake_now(staged)
  expect staged.ending is none and is_filled(:monday, now) == (x == 4060.0)
  staged.sleep()
  expect bake(staged) == now
}
