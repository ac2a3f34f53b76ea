import ./jar
import ./kitchen
import ./night { Night }
import ./support/play { draw_to, seconds }

test "a heap gives one blob of its own grain for each pinch, and then no more" {
  var dough = Dough([xy(0.0, -6.0)], 500), heaps: List<Heap> = [heap(10.0, 0.0, :rye, 2)]
  for _ in 0..5 { _ = graze(edit dough, edit heaps) }
  expect dough.blobs.map(blob => blob.grain) == [:white, :rye, :rye]
  expect dough.lead().size == 3 and dough.lead().gas == 500 and heaps[0].pinches == 0
}

test "nothing is eaten from afar, from under a shelf or by a lump" {
  places = each([xy(40.0, -6.0), xy(50.0, -6.0), xy(60.0, -6.0)], [xy(0.0, 26.0); 3], [
    xy(0.0, -6.0),
    xy(200.0, -6.0),
    xy(210.0, -6.0),
  ])

  var dough = Dough(places, 0), heaps: List<Heap> = [heap(0.0, 0.0, :rye, 2)]
  expect graze(edit dough, edit heaps) is none
}

test "every spill lies on top of something" {
  for spill in Day.all.flat_map(day => spills(day)) {
    expect kitchen.solids.any(
      solid => solid.bounds.top == spill.at.y and solid.bounds.has(spill.at)
    )
  }
}

test "no two nights have their flour in the same places" {
  places = Day.all.map(day => spills(day).map(it => it.at))
  for i, layout in places { expect not places[..i].has(layout) }
}

test "the flour on the way down from the jar adds its eight blobs" {
  var night = Night(:monday, jar.mondays)
  draw_to(edit night, 520.0, 450.0, seconds(6.0))
  expect night.dough.lead().size == 36 + 3 + 5
}
