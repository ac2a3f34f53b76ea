import ./dough { Gas, Grain }
import ./night { night_with }
import ./support/play { first_bowl, heap_at, rest, rest_until_morning, second_bowl }
import ./vector { xy }

// A night that's slept away with a piece at some point on the counter, and a lump of white flour
// by the first gate. The first blobs of the piece are of a dark flour.
fn slept(day: Day, x: F64, size: Size, dark: [Grain], gas: Gas, lump: Size) -> Night {
  places = heap_at(xy(x, 720.0), size: size) + heap_at(xy(1820.0, 720.0), size: lump)
  grains = dark + List.filled(places.size - dark.size, Grain.white)
  var staged = night_with(places, gas: gas, day: day, grains: grains)
  rest(edit staged, 60)
  staged.sleep()
  staged
}

// A night whose loaf is as ordered, if it's in the basket.
fn as_ordered(day: Day, lump: Size, is_in_basket: Bool = true) -> Night {
  x = if is_in_basket { 4090.0 } else { 3790.0 }
  match day {
    :monday | :friday => slept(day, x, 90, [], 0, lump)
    :tuesday => slept(day, x, 60, [Grain.rye; 20], 0, lump)
    :wednesday => slept(day, x, 25, [], 1000, min(lump, 24))
    :thursday => slept(day, x, 48, [Grain.seeds; 4], 0, lump)
  }
}

fn Week.jar_sizes(self) -> List<Int> { Day.all.filter_map(day => @jar_for(day)?.size()) }

fn Week.filled(self) -> List<Day> { Day.all.filter(day => @has_filled(day)) }

test "each filled order opens the next night, and Friday's leads back to Monday with no new jar" {
  var week = Week()
  expect week.jar_sizes() == [36] and week.filled() == []
  for i, day in Day.all {
    expect week.latest() == day
    ended = as_ordered(day, 26 + i)
    week.record(ended)
    expect week.filled() == Day.all[..=i] and suggestion(ended) == Day.all[(i + 1) % 5]
    expect scraping_after(ended)?.jar
      == (if day == :friday { none } else { week.jar_for(Day.all[i + 1]) })
  }

  expect week.jar_sizes() == [36, 26, 27, 24, 29] and week.latest() == :friday
}

const mixed = Jar { white: 26, wholemeal: 7, rye: 7, seeds: 0 }

test "two lumps on Monday make a jar of both, which Tuesday starts with" {
  first = List.filled(12, Grain.white) + List.filled(4, Grain.wholemeal)
  second =
    List.filled(14, Grain.white) + List.filled(3, Grain.wholemeal) + List.filled(7, Grain.rye)
  places = heap_at(xy(4090.0, 720.0), size: 37)
    + heap_at(first_bowl, size: 16)
    + heap_at(second_bowl, size: 24)
  var monday = night_with(places, grains: List.filled(37, Grain.white) + first + second)
  rest_until_morning(edit monday)
  expect scraping_after(monday) == Scraping { jar: mixed, scraped: 40, fed: 0, left_to_dry: 0 }

  var week = Week()
  week.record(monday)
  expect week.latest() == :tuesday and week.jar_for(:tuesday) == mixed
  tuesday = Night(:tuesday, mixed)
  expect tuesday.dough.lead().size == 40
  expect tuesday.spoons.map(it => "{it.load} / {it.needs}") == ["0 / 18", "0 / 28"]
}

test "sleeping beside the basket on Tuesday leaves Wednesday shut, and Tuesday's jar as it was" {
  var week = Week { jars: [mixed], is_finished: false }
  ended = as_ordered(:tuesday, 30, is_in_basket: false)
  expect loaf.bake(ended).blobs == 60 and ended.dough.blobs.size == 90
  expect order.missed(:tuesday, loaf.bake(ended)) == [:from_basket]
  week.record(ended)
  expect not week.is_open(:wednesday) and week.jar_for(:tuesday) == mixed
  expect suggestion(ended) == :tuesday and scraping_after(ended) is none
}

test "filling Monday's order again replaces Tuesday's jar, and no other" {
  later: List<Jar> = [jar.all_white(30), Jar { ..mixed, seeds: 3 }]
  var week = Week { jars: [mixed] + later, is_finished: false }
  week.record(as_ordered(:monday, 0))
  expect week == Week { jars: [jar.all_white(24)] + later, is_finished: false }
}

test "a night that's no longer open counts for nothing" {
  var week = Week()
  week.record(as_ordered(each(Day.tuesday, :friday), 0))
  expect week == Week()
}

fn is_readable(jars: [Str], is_finished: Bool) -> Bool {
  json.try_decode<Week>("\{\"jars\":[{jars.join(",")}],\"is_finished\":{is_finished}}") is not none
}

const sound = `{"white":24,"wholemeal":0,"rye":0,"seeds":0}`

test is_readable {
  [sound, sound, sound, sound], true                        => true
  [sound, sound, sound], true                               => false
  [sound, sound, sound, sound, sound], false                => false
  [sound, "null"], false                                    => false
  [`{"white":23,"wholemeal":0,"rye":0,"seeds":0}`], false   => false
  [`{"white":24,"wholemeal":0,"rye":0,"seeds":25}`], false  => false
  [`{"white":40,"wholemeal":-1,"rye":0,"seeds":0}`], false  => false
  [`{"white":24.5,"wholemeal":0,"rye":0,"seeds":0}`], false => false
  [`{"white":9223372036854775807,"wholemeal":1,"rye":0,"seeds":0}`], false => false
  [`{"white":24}`], false                                   => false
}
