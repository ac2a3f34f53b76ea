// One night in the kitchen, from the jar until morning.
import ./dough { Dough }
import ./kitchen
import ./ooze { Hold }
import ./vector { Vector }

const starting_gas = 350

// The dough hurries toward a pointer that's this far away, and slows as it gets nearer.
const full_pull_distance = 80.0

pub type Night {
  pub readonly dough: Dough,
  pub readonly hold: Hold = Hold {},
  pub readonly ticks: Int = 0,
}

pub fn Night.new() -> Night { Night { dough: Dough(kitchen.jar_places(), starting_gas) } }

// Moves the night on by one tick, with the dough drawn toward the aim if there is one.
pub fn Night.step(edit self, aim: Vector?) {
  center = @dough.lead().center
  heading = (((aim else center) - center) / full_pull_distance).limited_to(1.0)
  ooze.advance(edit @dough, edit @hold, heading, kitchen.solids, @ticks)
  @ticks += 1
}
