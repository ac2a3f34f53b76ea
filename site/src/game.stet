// The night that's being played, and the loop that moves it on and draws it.
import browser
import ./art/brush { Brush }
import ./art/camera { Camera }
import ./art/scene
import ./art/shot { Shot }
import ./controls
import ./progress
import ./rules/day { Day }
import ./rules/flow { tick }
import ./rules/night { Night }
import ./rules/vector { Vector, xy }
import ./sounds

// A hidden tab gets no frames, so a long gap counts as this many seconds.
const longest_frame = 0.1

pub type Phase = title | playing | paused | morning

pub var night = progress.night_for(progress.week.latest())
var has_begun = false
var is_paused = false

pub live phase: Phase = if @night.ending is not none {
  :morning
} else if not @has_begun {
  :title
} else if @is_paused {
  :paused
} else {
  :playing
}

var shot = first_shot()

// Time that has passed, but is less than a tick.
var spare_seconds = 0.0

pub fn begin() {
  @has_begun = true
  sounds.wake()
}

// From the title this sets the scene, and from the morning it starts the night.
pub fn choose(day: Day) { enter(progress.night_for(day)) }

pub fn start_over() { enter(Night(@night.day, @night.jar)) }

// Another tab may set the jar that's waiting behind the title.
task keep_the_jar_current {
  run while @phase == :title
  restart on progress.week

  if progress.week.jar_for(@night.day) != @night.jar { choose(@night.day) }
}

fn enter(take fresh: Night) {
  @night = fresh
  @shot = first_shot()
  @is_paused = false
  controls.let_go()
}

// A dialog hears the keys while it's open, so none of them can stay held.
pub fn pause() {
  @is_paused = true
  controls.let_go()
}

pub fn resume() { @is_paused = false }

pub fn sleep_until_morning() { @night.sleep() }

pub fn leave_lump() { @night.leave_lump() }

pub fn run(canvas: HTMLCanvasElement) {
  brush = Brush { pen: canvas.get_context("2d") else return }
  spare_canvas = document.create_element("canvas")
  lamp = Brush { pen: spare_canvas.get_context("2d") else return }
  var last_frame = await Window.next_frame()
  loop {
    now = await Window.next_frame()
    seconds = min((now - last_frame) / 1000.0, longest_frame)
    last_frame = now
    aim = if @phase == :playing {
      controls.aim(@shot.camera, @night.dough.lead().center)
    } else {
      none
    }

    if @phase == :playing { advance(aim, seconds) }
    @shot.follow(@night, aim, screen(), seconds)
    scene.draw(brush, lamp, @night, @shot, min(window.device_pixel_ratio, 2.0))
  }
}

fn advance(aim: Vector?, seconds: F64) {
  @spare_seconds += seconds
  while @spare_seconds > tick / 2.0 {
    @spare_seconds -= tick
    for event in @night.step(aim) {
      @shot.show(event, @night.ticks)
      sounds.play(event.what)
    }

    if aim is not none and Random.below(16) == 0 { sounds.bubble() }
  }
}

fn first_shot() -> Shot {
  Shot {
    camera: Camera.on(@night.dough.lead().center, screen()),
    is_calm: Window.matches_media("(prefers-reduced-motion: reduce)"),
  }
}

fn screen() -> Vector {
  (width, height) = Window.size()
  xy(F64(max(width, 1)), F64(max(height, 1)))
}
