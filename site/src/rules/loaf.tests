import ./night { night_with }
import ./support/play { heap_at, rest }
import ./vector { xy }

fn name_of(blobs: Int, rise_percent: Int, wholemeal: Int, rye: Int, seeds: Int) -> Text {
  Loaf { blobs, rise_percent, wholemeal, rye, seeds }.name()
}

test name_of {
  0, 0, 0, 0, 0     => "A scattering of crackers"
  24, 19, 0, 0, 0   => "A dense white roll"
  25, 20, 3, 0, 1   => "A chewy white cob"
  59, 49, 8, 8, 4   => "A chewy seeded rye cob"
  60, 74, 7, 7, 3   => "A springy white boule"
  64, 50, 8, 7, 4   => "A springy seeded wholemeal boule"
  89, 75, 12, 11, 0 => "A lofty wholemeal boule"
  90, 75, 18, 23, 5 => "A lofty rye miche"
}

test "each rosette is won at just the figure that it names" {
  short = Loaf { blobs: 89, rise_percent: 74 }
  enough = Loaf { blobs: 90, rise_percent: 75, is_from_basket: true }
  expect short.score().rosettes == 0 and enough.score().rosettes == 3
  expect enough.grams() == 720
}

test "the loaf has the flour that was eaten, but not the lump that was left" {
  // The larger piece is put down on six pinches of wholemeal.
  var staged =
    night_with(heap_at(xy(885.0, 720.0), size: 24) + heap_at(xy(420.0, 720.0), size: 8), gas: 500)
  rest(edit staged, 60)
  staged.sleep()
  expect bake(staged) == Loaf { blobs: 30, rise_percent: 40, wholemeal: 6 }
}

test "rosettes beat weight, and weight settles a tie" {
  light = Score { name: "light", grams: 300, rosettes: 2 }
  expect better(none, light) == light
  expect better(light, Score { name: "brick", grams: 900, rosettes: 1 }) == light
  expect better(light, Score { name: "twin", grams: 300, rosettes: 2 }) == light
  expect better(light, Score { name: "larger", grams: 308, rosettes: 2 }).name == "larger"
}
