// One night in the kitchen, from the jar until morning.
import ./climate
import ./dough { Dough }
import ./flour { Heap }
import ./kitchen
import ./ooze { Hold }
import ./shape { Body }
import ./vector { Vector }

const starting_gas = 350
const ticks_between_bites = 4

// A blob that loses this much gas at once lets out a puff.
const noticeable_gas = 90

// The dough hurries toward a pointer that's this far away, and slows as it gets nearer.
const full_pull_distance = 80.0

pub type Night {
  pub readonly dough: Dough,
  pub readonly hold: Hold = Hold {},
  pub readonly heaps: List<Heap>,
  // Where each blob that dried out was.
  pub readonly crusts: List<Vector> = [],
  pub readonly ticks: Int = 0,
}
  // Every blob that the dough has gained was a pinch of the flour that was spilled.
  claim @dough.fed + flour.pinches_in(@heaps) == flour.pinches_in(flour.spills)
  // Every blob that it has lost lies in the kitchen as a crust.
  claim @dough.dried == @crusts.size

// Something that happened in a tick, for the page to show or play.
pub type Happening = ate | landed | dried
pub data Event { what: Happening, at: Vector }

pub fn Night.new() -> Night {
  Night { dough: Dough(kitchen.jar_places(), starting_gas), heaps: flour.spills }
}

// Moves the night on by one tick, with the dough drawn toward the aim if there is one.
pub fn Night.step(edit self, aim: Vector?) -> List<Event> {
  var events = List<Event>()
  before = copy @dough.shape.bodies
  @move(aim)
  @weather(before, edit events)
  @eat(edit events)
  @dry(edit events)
  @ticks += 1
  events
}

fn Night.move(edit self, aim: Vector?) {
  center = @dough.lead().center
  heading = (((aim else center) - center) / full_pull_distance).limited_to(1.0)
  ooze.advance(edit @dough, edit @hold, heading, kitchen.solids, @ticks)
}

fn Night.weather(edit self, before: [Body], edit events: List<Event>) {
  exposures = climate.exposures(@dough, before)
  for i, exposure in exposures {
    if min(-exposure.gas, @dough.blobs[i].gas) > noticeable_gas {
      events.push(Event { what: :landed, at: before[i].at })
    }
  }

  @dough.expose(exposures)
}

fn Night.eat(edit self, edit events: List<Event>) {
  if @ticks % ticks_between_bites != 0 { return }
  if flour.graze(edit @dough, edit @heaps) is some(at) { events.push(Event { what: :ate, at }) }
}

fn Night.dry(edit self, edit events: List<Event>) {
  at = @dough.shed_crust() else return
  @crusts.push(at)
  events.push(Event { what: :dried, at })
}
