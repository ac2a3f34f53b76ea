// All that a frame shows apart from the night itself, and how that changes from frame to frame.
import ../rules/night { Event, Night }
import ../rules/vector { Vector }
import ./camera { Camera }
import ./puffs { Puff }

pub data Shot {
  camera: Camera,
  seconds: F64 = 0.0,
  // Where the dough is being drawn to, and the way that it has turned to look.
  aim: Vector? = none,
  gaze: Vector = Vector {},
  puffs: List<Puff> = [],
  // This runs from 0 at night to 1 in the morning.
  daylight: F64 = 0.0,
}

pub fn Shot.follow(edit self, night: Night, aim: Vector?, screen: Vector, seconds: F64) {
  center = night.dough.lead().center
  @seconds += seconds
  @aim = aim
  puffs.drift(edit @puffs, seconds)
  @gaze = @gaze.toward((((aim else center) - center) / 80.0).limited_to(1.0), ease(8.0, seconds))
  @camera = @camera.toward(Camera.on(center, screen), ease(4.0, seconds))
}

pub fn Shot.show(edit self, event: Event, ticks: Int) {
  @puffs.append(puffs.puffs_for(event, ticks + @puffs.size))
}

// The share of a gap to close in this frame, so that it closes alike at any frame rate.
fn ease(rate: F64, seconds: F64) -> F64 { 1.0 - (-rate * seconds).exp() }
