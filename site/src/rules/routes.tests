// Ways through the kitchen, and whole nights that are played along them.
import ./climate
import ./clock
import ./day { Day }
import ./flour
import ./jar { Jar }
import ./kitchen
import ./loaf
import ./night { Night, night_with }
import ./order
import ./support/play {
  draw_to, first_bowl, heap_at, leap_off_the_bread_bin, push, rest, right, second_bowl, seconds,
}
import ./vector { xy }

// Draws the dough toward a point until its middle is there.
fn Night.go(edit self, x: F64, y: F64) {
  for _ in 0..600 {
    center = @dough.lead().center
    if (center.x - x).abs() < 22.0 and (center.y - y).abs() < 60.0 { return }
    draw_to(edit self, x, y, 1)
  }

  panic(
    "the dough is stuck at {@dough.lead().center.x} {@dough.lead().center.y}, on its way to {x} {y}"
  )
}

fn out_of_the_jar(day: Day, starter: Jar) -> Night {
  var night = Night(day, starter)
  draw_to(edit night, 520.0, 450.0, seconds(6.0))
  night
}

fn Night.eat_by_the_sack_and_in_the_sink(edit self) {
  @go(270.0, 700.0)
  rest(edit self, seconds(1.0))
  @go(1000.0, 690.0)
  @go(1100.0, 620.0)
  @go(1290.0, 820.0)
  rest(edit self, seconds(1.0))
  @go(1130.0, 600.0)
}

fn Night.cross_the_sink(edit self) {
  @go(1000.0, 690.0)
  @go(1100.0, 640.0)
  @go(1420.0, 560.0)
  @go(1540.0, 690.0)
}

fn Night.pass_the_first_gate(edit self) {
  @go(first_bowl.x + 10.0, 670.0)
  rest(edit self, seconds(0.5))
  @leave_lump()
  @go(2260.0, 690.0)
}

fn Night.fetch_the_first_lump(edit self) {
  rest(edit self, seconds(5.0))
  @go(2035.0, 690.0)
  draw_to(edit self, 2035.0, 540.0, seconds(1.5))
  @go(first_bowl.x, 660.0)
  @go(2260.0, 690.0)
}

// Only risen dough can get up to that shelf, so this goes back from the kettle.
fn Night.fetch_the_rye_over_the_sink(edit self) {
  rest(edit self, seconds(4.0))
  @go(1500.0, 680.0)
  @go(1490.0, 460.0)
  @go(1150.0, 520.0)
  rest(edit self, seconds(1.0))
  @go(1560.0, 660.0)
  @go(2260.0, 690.0)
  rest(edit self, seconds(3.0))
}

fn Night.cross_the_stove_under_the_hood(edit self) {
  rest(edit self, seconds(3.0))
  draw_to(edit self, 2300.0, 480.0, seconds(2.0))
  @go(2540.0, 590.0)
  @go(2600.0, 690.0)
  rest(edit self, seconds(4.0))
}

fn Night.climb_the_fridge(edit self) {
  draw_to(edit self, 2760.0, 640.0, seconds(1.0))
  @go(2790.0, 270.0)
  @go(2960.0, 290.0)
  @go(3030.0, 450.0)
}

// With no warmth before the stove, Wednesday's dough has to dash through the flame.
fn Night.go_to_the_second_spoon(edit self, fetches_lump: Bool) {
  @cross_the_sink()
  @pass_the_first_gate()
  if @day == :wednesday {
    @go(2620.0, 700.0)
    rest(edit self, seconds(6.0))
  } else {
    if fetches_lump { @fetch_the_first_lump() } else { rest(edit self, seconds(3.0)) }
    @cross_the_stove_under_the_hood()
  }

  @climb_the_fridge()
}

fn Night.pass_the_second_gate(edit self) {
  @go(second_bowl.x + 10.0, 430.0)
  rest(edit self, seconds(0.5))
  @leave_lump()
  @go(3400.0, 580.0)
  rest(edit self, seconds(4.0))
  @go(3850.0, 690.0)
}

// What's under the spoon is eaten after the lump is left, so none of it stays in the bowl.
fn Night.pass_the_second_gate_by_way_of_the_counter(edit self) {
  @go(second_bowl.x + 10.0, 430.0)
  rest(edit self, seconds(0.5))
  @leave_lump()
  @go(3400.0, 580.0)
  @go(3500.0, 690.0)
  @go(3060.0, 690.0)
  @go(3850.0, 690.0)
}

// The wholemeal under the spoon is on the way, and the seeds over it need the toaster's warmth.
fn Night.fetch_the_second_lump_and_the_seeds(edit self) {
  @go(3768.0, 680.0)
  draw_to(edit self, 3768.0, 540.0, seconds(1.5))
  @go(3060.0, 690.0)
  @go(3390.0, 570.0)
  rest(edit self, seconds(4.0))
  @go(3360.0, 370.0)
  @go(3180.0, 410.0)
  @go(3215.0, 230.0)
  @go(3315.0, 280.0)
  rest(edit self, seconds(1.0))
  @go(3460.0, 560.0)
}

fn Night.settle_in_the_basket(edit self) {
  @go(4090.0, 660.0)
  rest(edit self, seconds(3.0))
}

fn Night.go_straight(edit self) {
  @go_to_the_second_spoon(true)
  @pass_the_second_gate()
}

// A small jar needs its first lump back for the second spoon. A large one has too much white in it.
fn Night.gather_rye(edit self) {
  @eat_by_the_sack_and_in_the_sink()
  @go_to_the_second_spoon(@jar.size() < 40)
  @pass_the_second_gate_by_way_of_the_counter()
}

// It goes back to the toaster after the last flour, and then sheds lumps until it's small enough.
fn Night.slim_down(edit self) {
  @go_to_the_second_spoon(false)
  @pass_the_second_gate()
  @go(3400.0, 570.0)
  rest(edit self, seconds(4.0))
  @go(3540.0, 690.0)
  while @dough.lead().size > 25 and @ending is none {
    rest(edit self, seconds(0.5))
    @leave_lump()
    while @is_tearing() and @ending is none { push(edit self, right, 1) }
    draw_to(edit self, @dough.lead().center.x + 30.0, 690.0, seconds(1.0))
  }
}

fn Night.gather_seeds_and_lose_gas(edit self) {
  @eat_by_the_sack_and_in_the_sink()
  @go_to_the_second_spoon(false)
  @pass_the_second_gate_by_way_of_the_counter()
  for _ in 0..4 { leap_off_the_bread_bin(edit self) }
}

// It latches both gates, takes both lumps back, and ends with the seeds on the top shelf.
fn Night.gather_everything(edit self) {
  @eat_by_the_sack_and_in_the_sink()
  @go_to_the_second_spoon(true)
  @pass_the_second_gate()
  @fetch_the_second_lump_and_the_seeds()
}

// A whole night from a jar of white flour, which takes the way to fill its order or the straight
// one.
fn played(day: Day, blobs: u8, is_straight: Bool = false) -> Night {
  var night = out_of_the_jar(day, jar.all_white(blobs))
  match if is_straight { Day.monday } else { day } {
    :monday => night.go_straight()
    :tuesday => night.gather_rye()
    :wednesday => night.slim_down()
    :thursday => night.gather_seeds_and_lose_gas()
    :friday => night.gather_everything()
  }

  night.settle_in_the_basket()
  night
}

test "dough that falls in the sink can't climb the soapy side, but can get back up the other" {
  var night = night_with(heap_at(xy(1290.0, 840.0), size: each(40, 72)))
  draw_to(edit night, 1500.0, 650.0, seconds(6.0))
  expect kitchen.sink.has(night.dough.lead().center)
  night.go(1130.0, 600.0)
}

test "flat dough can't climb the fridge" {
  var night = night_with(heap_at(xy(2680.0, 720.0), size: 72))
  for _ in 0..20 {
    draw_to(edit night, 2790.0, 270.0, seconds(0.2))
    expect night.dough.lead().center.y > 400.0
  }
}

test "the whole kitchen can be crossed in a night, with no blob lost to the flame" {
  set_time_limit(120s)
  var night = out_of_the_jar(:monday, jar.mondays)
  night.cross_the_sink()
  night.pass_the_first_gate()
  night.fetch_the_first_lump()
  night.cross_the_stove_under_the_hood()
  night.climb_the_fridge()
  night.pass_the_second_gate()
  night.settle_in_the_basket()
  expect night.ending == :in_basket and night.spoons[0].is_latched
  expect night.crusts.all(crust => not climate.flame.has(crust))
}

test "every pinch of flour can be eaten, and both spoons' lumps fetched, well before dawn" {
  set_time_limit(120s)
  var night = out_of_the_jar(:monday, jar.mondays)
  night.eat_by_the_sack_and_in_the_sink()
  night.cross_the_sink()
  night.pass_the_first_gate()
  night.fetch_the_first_lump()
  night.fetch_the_rye_over_the_sink()
  night.cross_the_stove_under_the_hood()
  night.climb_the_fridge()
  night.pass_the_second_gate()
  night.fetch_the_second_lump_and_the_seeds()
  night.go(3400.0, 570.0)
  rest(edit night, seconds(4.0))
  night.settle_in_the_basket()
  expect night.ending == :in_basket and night.ticks < clock.dawn(:monday) / 2
  expect flour.pinches_in(night.heaps) == 0 and night.dough.lead().size >= 90

  // Stretching up from a spoon can tear off a crumb, which is all that may be left on one.
  expect night.spoons.all(it => it.load <= 1)
}

test "every order can be filled with a minute to spare, from a jar of 24 white blobs or of 48" {
  set_time_limit(120s)
  night = played(each(Day.all), each(24, 48))
  expect order.missed(night.day, loaf.bake(night)) == []
  expect night.ticks < clock.dawn(night.day) - 60 * 60
}

test "after Monday, going straight to the basket misses the order" {
  set_time_limit(120s)
  night = played(each(Day.tuesday, :wednesday, :thursday, :friday), each(24, 48), is_straight: true)
  expect night.ending == :in_basket and not order.is_filled(night.day, loaf.bake(night))
}
