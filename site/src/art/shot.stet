// All that a frame shows apart from the night itself, and how that changes from frame to frame.
import math { pi }
import ../rules/clock
import ../rules/night { Event, Night }
import ../rules/solid { area_around }
import ../rules/vector { Vector, mix, ramp }
import ./camera { Camera }
import ./puffs { Puff }

pub data Shot {
  camera: Camera,
  seconds: F64 = 0.0,
  // Where the dough is being drawn to, and the way that it has turned to look.
  aim: Vector? = none,
  gaze: Vector = Vector {},
  puffs: List<Puff> = [],
  // How long it has been morning.
  morning_seconds: F64 = 0.0,
  // Whether the person has asked their device for less motion.
  is_calm: Bool = false,
}

// The trail takes this long to be traced, once the sun is up.
const sunrise_seconds = 2.0
const tracing_seconds = 7.0

// This runs from 0 at night to 1 in the morning.
pub fn Shot.daylight(self) -> F64 { ramp(@morning_seconds, 0.0, sunrise_seconds) }

// The clock on the wall spins on to dawn as the sun comes up.
pub fn Shot.clock_ticks(self, night: Night) -> Int {
  mix(F64(night.ticks), F64(clock.dawn(night.day)), @daylight()).to_int_clamped()
}

// The share of the trail that has been traced.
pub fn Shot.traced(self) -> F64 {
  ramp(@morning_seconds - sunrise_seconds, 0.0, tracing_seconds)
}

pub fn Shot.follow(edit self, night: Night, aim: Vector?, screen: Vector, seconds: F64) {
  center = night.dough.lead().center
  @seconds += seconds
  @aim = aim
  puffs.drift(edit @puffs, seconds)
  @gaze = @gaze.toward((((aim else center) - center) / 80.0).limited_to(1.0), ease(8.0, seconds))
  if night.ending is none {
    @camera = @camera.toward(Camera.on(center, screen), ease(4.0, seconds))
  } else {
    @morning_seconds += seconds
    @camera = @camera.toward(@survey(night, screen), ease(2.2, seconds))
  }
}

// If the trail is too long for the screen, the view keeps pace with the tracing, and then drifts
// back and forth.
fn Shot.survey(self, night: Night, screen: Vector) -> Camera {
  places = night.trail.points() + night.dough.shape.bodies.map(body => body.at) + night.crusts
  story = area_around(places) else panic("every blob is still there, or has left a crust")
  since_tracing = max(@morning_seconds - sunrise_seconds - tracing_seconds, 0.0)
  drift = if @is_calm { 0.0 } else { since_tracing / 20.0 }
  Camera.survey(story, @traced() * (0.5 + 0.5 * (drift * pi).cos()), screen)
}

pub fn Shot.show(edit self, event: Event, ticks: Int) {
  @puffs.append(puffs.puffs_for(event, ticks + @puffs.size))
}

// The share of a gap to close in this frame, so that it closes alike at any frame rate.
fn ease(rate: F64, seconds: F64) -> F64 { 1.0 - (-rate * seconds).exp() }
