// One night in the kitchen, from the jar until morning.
import ./bowl
import ./climate
import ./clock
import ./day { Day }
import ./dough { Blob, Dough, Grain }
import ./fate
import ./flour { Heap }
import ./flow
import ./jar { Jar }
import ./kitchen
import ./loaf
import ./lump
import ./muscle
import ./ooze { Hold }
import ./order
import ./planting { Planting }
import ./shape { Body }
import ./solid { Solid }
import ./spoon { Spoon }
import ./trail { Trail }
import ./vector { Vector }

part proofs/night

const starting_gas = 350
const ticks_between_bites = 4

// A blob that loses this much gas at once lets out a puff.
const noticeable_gas = 90

// The starter has been in its jar all day, so it's given this long to settle into it.
const jar_settling_ticks = 45

// The night ends once the dough has been settling in the basket for this long.
pub const nestling_ticks = 150

// The dough hurries toward a pointer that's this far away, and slows as it gets nearer.
const full_pull_distance = 80.0

pub type Ending = in_basket | caught_out | dried_out

pub type Night {
  pub readonly day: Day,
  // What it began with.
  pub readonly jar: Jar,
  pub readonly dough: Dough,
  pub readonly hold: Hold = Hold {},
  pub readonly heaps: List<Heap>,
  pub readonly spoons: List<Spoon>,
  // Where each blob that dried out has fallen.
  pub readonly crusts: List<Vector> = [],
  pub readonly trail: Trail = Trail(),
  pub readonly ticks: Int = 0,
  pub readonly ending: Ending? = none,
  // How long the dough has been settling in the basket.
  pub readonly nestled_ticks: Int = 0,
  // The stage that the latest lump is at.
  planting: Planting = :idle,
  // This is 1 if the dough was last drawn to the right, and -1 if to the left.
  facing: F64 = 1.0,
}
  // Every blob that the dough has gained was a pinch of the flour that was spilled.
  claim @dough.fed + flour.pinches_in(@heaps) == flour.pinches_in(flour.spills(@day))
  // Every blob that it has lost lies in the kitchen as a crust.
  claim @dough.dried == @crusts.size
  // No blob stays planted once its time is up.
  claim @planting is not :idle or every blob in @dough.blobs { not blob.is_planted }

// Something that happened in a tick, for the page to show or play.
pub type Happening = ate | landed | dried | tore | merged | spoon_down | latched
pub data Event { what: Happening, at: Vector }

pub fn Night.new(day: Day, jar: Jar) -> Night {
  claim result.day == day and result.jar == jar and result.ticks == 0 and result.ending is none

  // It has just the blobs of the jar, each with its flour, fully moist and with the same gas.
  claim result.dough.tally() == (jar.size(), 0, 0)
  claim every grain: Grain {
    result.dough.blobs.count(blob => blob.grain == grain) == jar.blobs_of(grain)
  }

  claim every blob in result.dough.blobs { blob.thirst == 0 and blob.gas == starting_gas }

  grains = jar.grains()
  var dough = Dough(kitchen.jar_places(grains.size), starting_gas, grains: grains), hold = Hold {}

  for ticks in 0..jar_settling_ticks {
    ooze.advance(edit dough, edit hold, Vector {}, kitchen.solids, ticks)
  }

  Night { day, jar, dough, heaps: flour.spills(day), spoons: spoon.spoons(day) }
}

// Moves the night on by one tick, with the dough drawn toward the aim if there is one.
pub fn Night.step(edit self, aim: Vector?) -> List<Event> {
  // Once morning has come, nothing changes.
  claim if old @ending is not none { identical(self, old self) }

  // It stays the same night, from the same jar.
  claim @day == old @day and @jar == old @jar

  // The clock never stands still before then, and morning comes by dawn.
  claim if old @ending is none { @ticks == old @ticks + 1 }
  claim @ending is not none or (@ticks < clock.dawn(@day) and not @dough.blobs.is_empty())

  // It only comes sooner if the dough has all dried out, or has settled in the basket. Steering
  // starts that again, unless the loaf fills the order.
  claim if old @ending is none { @has_the_right_ending() }
  claim if old @ending is none {
    is_put_off = aim is not none and not order.is_filled(@day, loaf.bake_now(self))
    @nestled_ticks == if @is_in_basket() and not is_put_off { old @nestled_ticks + 1 } else { 0 }
  }

  // Before dawn, the basket never bakes a loaf that misses the order while the player is steering.
  claim if old @ending is none and aim is not none and @ticks < clock.dawn(@day) {
    @ending != :in_basket or order.is_filled(@day, loaf.bake(self))
  }

  // A tick feeds at most one blob and dries at most one, and neither is ever undone.
  claim @dough.started == old @dough.started
  claim 0 <= @dough.fed - old @dough.fed <= 1 and 0 <= @dough.dried - old @dough.dried <= 1

  // Whatever tears or merges, each blob keeps its flour, and only warmth or a fall changes its gas.
  claim if old @ending is none {
    any gone in 0..=(old @dough.blobs).size {
      fate.is_accounted_for(@day, old @dough, @dough, gone)
    }
  }

  // A tick that removes no blob has left none that's dry.
  claim if old @ending is none and @dough.dried == old @dough.dried {
    not @dough.blobs.any(blob => blob.is_dry())
  }

  // The player's piece only gets drier in the flame.
  claim if old @ending is none and @dough.tally() == old @dough.tally() {
    fate.is_lead_kept_moist(old @dough, @dough)
  }

  // The player stays with their own dough, through the move and through any feeding or drying.
  claim if old @ending is none {
    any moved: Dough {
      any fed: Dough { fate.is_lead_handed_on(old @dough, moved, fed, @dough) }
    }
  }

  claim if old @ending is none and @dough.tally() == old @dough.tally() {
    @dough.shape.follows(old @dough.shape.led())
  }

  // However the dough has torn, a player who can't steer most of their piece is soon let go.
  claim if old @ending is none and old @planting is not :idle {
    @planting.ticks_left() < old @planting.ticks_left()
  }

  claim if old @ending is none and planting.is_pinned(@dough) {
    @planting.ticks_left() < planting.lingering_ticks
  }

  // A lump that has torn off can't be added to, whatever touches it afterward.
  claim if old @ending is none and planting.has_torn_off(@dough) { @planting is :torn(_) }
  claim if old @planting is not :attached(_) {
    @planting is not :attached(_) and @attached_blobs() == 0
  }

  // Any other can, until its time is up.
  claim if @planting is :torn(_) and old @planting is not :torn(_) { planting.has_torn_off(@dough) }

  // Only the physics moves a blob, and it's drawn toward the aim.
  claim if old @ending is none and @dough.dried == old @dough.dried {
    @has_moved_from(old self, aim)
  }

  // Each spoon's load is the blobs in its bowl. One that's fed or dried counts from the next tick.
  claim if old @ending is none and @dough.tally() == old @dough.tally() { @are_spoons_weighed() }

  var events = List<Event>()
  if @ending is not none { return events }
  before = copy @dough.shape.bodies
  @move(aim, edit events)
  @work_spoons(edit events)
  @weather(before, edit events)
  spec weathered = @dough
  prove every i, was in old @dough.blobs {
    fate.is_weathered(@day, was, before[i], weathered.blobs[i], weathered.shape.bodies[i])
  }

  @eat(edit events)
  spec after_eating = @dough
  spec gone = @dough.blobs.find_where(blob => blob.is_dry()) else weathered.blobs.size
  @dry(edit events)
  prove fate.is_accounted_for(@day, old @dough, @dough, gone)
  prove @dough.dried > old @dough.dried or not @dough.blobs.any(blob => blob.is_dry())
  @planting.tick(edit @dough)

  // Letting go changes only which blobs are planted, so they're all still accounted for.
  prove fate.is_accounted_for(@day, old @dough, @dough, gone)
  prove fate.is_lead_handed_on(old @dough, weathered, after_eating, @dough)
  @ticks += 1
  @look_for_morning(aim)
  events
}

// Ends the night with the dough where it is.
pub fn Night.sleep(edit self) {
  claim @ending is not none and identical(self, Night { ..old self, ending: @ending })
  claim if old @ending is not none { identical(self, old self) }

  if @ending is none {
    @ending = if @is_in_basket() { :in_basket } else { :caught_out }
  }
}

pub fn Night.attached_blobs(self) -> Size { @planting.attached_blobs(@dough) }

pub fn Night.can_leave_lump(self) -> Bool {
  @ending is none and @planting.has_room(@dough, @spoons)
}

// Plants part of the dough, to be left behind when the rest is drawn away. If a lump is still
// attached, this adds to it.
pub fn Night.leave_lump(edit self) {
  claim if old @ending is not none { identical(self, old self) }
  claim if not old @can_leave_lump() { identical(self, old self) }

  // It only marks blobs, and takes nothing from any of them.
  claim identical(self, Night { ..old self, dough: @dough, planting: @planting })
  claim identical(@dough.shape, old @dough.shape) and @dough.tally() == old @dough.tally()
  claim every i, was in old @dough.blobs {
    @dough.blobs[i] == Blob { ..was, is_planted: @dough.blobs[i].is_planted }
  }

  // Some of the player's piece is planted, and less than half of it, however often they press.
  claim if old @can_leave_lump() { 0 < 2 * @attached_blobs() < @dough.shape.lead_size() }

  // Each press that plants anything starts the eight seconds again.
  claim if old @can_leave_lump() { @planting.ticks_left() == 8 * flow.ticks_a_second }

  // No other piece has a blob planted by it.
  claim every i, was in old @dough.blobs {
    was.is_planted or not @dough.blobs[i].is_planted or @dough.shape.leads(i)
  }

  // A first press plants a lump of the usual size, and lets go of any earlier one.
  claim if old @can_leave_lump() and old @attached_blobs() == 0 {
    0 < 2 * @dough.blobs.count(blob => blob.is_planted) < @dough.shape.lead_size()
      and every i, blob in @dough.blobs { not blob.is_planted or @dough.shape.leads(i) }
  }

  claim if old @can_leave_lump() and old @attached_blobs() == 0 {
    every i, blob in @dough.blobs {
      blob.is_planted == lump.choose(old @dough, @spoons, @facing).has(i)
    }
  }

  // A further press keeps what's planted, and adds four, or as many as leave the larger part free.
  claim if @ending is none and old @attached_blobs() > 0 {
    most = (@dough.shape.lead_size() - 1) / 2
    old @can_leave_lump() == (old @attached_blobs() < most)
      and @attached_blobs() == max(old @attached_blobs(), min(old @attached_blobs() + 4, most))
  }

  claim if old @attached_blobs() > 0 { lump.is_added_to(old @dough, @dough) }
  claim if old @can_leave_lump() and old @attached_blobs() > 0 {
    lump.is_bowl_first(old @dough, @dough, @spoons)
  }

  if @can_leave_lump() { @planting.press(edit @dough, @spoons, @facing) }
}

// Whether any of the player's piece is planted, even in what's left of a lump that has torn off.
pub fn Night.is_tearing(self) -> Bool { not lump.planted(@dough).is_empty() }

fn Night.move(edit self, aim: Vector?, edit events: List<Event>) {
  claim identical(self, Night {
    ..old self,
    dough: @dough,
    hold: @hold,
    trail: @trail,
    facing: @facing,
  })

  claim @dough.blobs == old @dough.blobs and @dough.tally() == old @dough.tally()
  claim @dough.shape.follows(old @dough.shape.led())
  claim @has_moved_from(old self, aim)

  (before, heading) = (@dough.lead(), @heading(aim))
  if heading.x.abs() > 0.3 { @facing = heading.x.sign() }
  seat = bowl.seat(@dough, @spoons, aim is not none)
  ooze.advance(edit @dough, edit @hold, heading, @solids(), @ticks, seat: seat)
  @trail.pass_through(before.center)
  @trail.smear(@hold.contacts.filter(contact => kitchen.is_fixed(contact.at)))
  size = @dough.shape.lead_size()
  if size != before.size {
    events.push(Event { what: if size < before.size { :tore } else { :merged }, at: before.center })
  }
}

// Whether the blobs of a tick ago are where the physics took them.
spec fn Night.has_moved_from(self, before: Night, aim: Vector?) -> Bool {
  size = before.dough.blobs.size
  size <= @dough.blobs.size
    and before.solids() returns _
    and before.heading(aim) returns _
    and ooze.is_moved_to(
      before.dough,
      @dough.shape.bodies[..size],
      before.heading(aim),
      @hold.footing,
      before.solids(),
      before.ticks,
    )
}

fn Night.heading(self, aim: Vector?) -> Vector {
  center = @dough.lead().center
  (((aim else center) - center) / full_pull_distance).limited_to(1.0)
}

fn Night.solids(self) -> List<Solid> { kitchen.solids + @spoons.flat_map(it => it.solids()) }

fn Night.work_spoons(edit self, edit events: List<Event>) {
  claim identical(self, Night { ..old self, spoons: @spoons })
  claim @are_spoons_weighed()

  for edit it in @spoons {
    (was_down, was_latched) = (it.is_down(), it.is_latched)
    it.weigh(@dough.shape)
    if it.is_down() and not was_down { events.push(Event { what: :spoon_down, at: it.base }) }
    if it.is_latched and not was_latched { events.push(Event { what: :latched, at: it.ring }) }
  }
}

spec fn Night.are_spoons_weighed(self) -> Bool {
  every it in @spoons {
    it.load == @dough.shape.bodies.count(body => it.holds(body.at))
  }
}

fn Night.weather(edit self, before: [Body], edit events: List<Event>) {
  require before.size == @dough.blobs.size
  claim identical(self, Night { ..old self, dough: @dough })
  claim identical(@dough.shape, old @dough.shape) and @dough.tally() == old @dough.tally()
  claim every i, was in old @dough.blobs {
    fate.is_weathered(@day, was, before[i], @dough.blobs[i], @dough.shape.bodies[i])
  }

  claim fate.is_lead_kept_moist(old @dough, @dough)

  exposures = climate.exposures(@day, @dough, before)
  for i, exposure in exposures {
    if min(-exposure.gas, @dough.blobs[i].gas) > noticeable_gas {
      events.push(Event { what: :landed, at: before[i].at })
    }
  }

  @dough.expose(exposures)
}

fn Night.eat(edit self, edit events: List<Event>) {
  if @ticks % ticks_between_bites != 0 { return }
  if flour.graze(edit @dough, edit @heaps) is some(at) { events.push(Event { what: :ate, at }) }
}

fn Night.dry(edit self, edit events: List<Event>) {
  at = @dough.shed_crust() else return
  @crusts.push(kitchen.ground_below(at))
  events.push(Event { what: :dried, at })
}

spec fn Night.has_the_right_ending(self) -> Bool {
  if @dough.blobs.is_empty() { return @ending == :dried_out }
  if @ticks < clock.dawn(@day) and @nestled_ticks < nestling_ticks { return @ending is none }
  @ending == if @is_in_basket() { Ending.in_basket } else { Ending.caught_out }
}

pub fn Night.is_in_basket(self) -> Bool {
  kitchen.basket_inside.has(@dough.lead().center) and @hold.footing.is_standing
}

// Whether this tick counts toward `nestled_ticks`.
fn Night.is_nestling(self, aim: Vector?) -> Bool {
  @is_in_basket() and (aim is none or order.is_filled(@day, loaf.made_of(@dough, true)))
}

fn Night.look_for_morning(edit self, aim: Vector?) {
  claim identical(self, Night { ..old self, ending: @ending, nestled_ticks: @nestled_ticks })
  claim @nestled_ticks == if @is_nestling(aim) { old @nestled_ticks + 1 } else { 0 }
  claim @ending is not none or (@ticks < clock.dawn(@day) and not @dough.blobs.is_empty())
  claim if old @ending is none { @has_the_right_ending() }

  @nestled_ticks = if @is_nestling(aim) { @nestled_ticks + 1 } else { 0 }
  if @dough.blobs.is_empty() {
    @ending = :dried_out
  } else if @nestled_ticks >= nestling_ticks or @ticks >= clock.dawn(@day) {
    @sleep()
  }
}
