// The night that's being played, and the loop that moves it on and draws it.
import browser
import ./art/brush { Brush }
import ./art/camera { Camera }
import ./art/scene { Shot }
import ./controls
import ./rules/flow { tick }
import ./rules/night { Night }
import ./rules/vector { Vector, xy }

// A hidden tab gets no frames, so a long gap counts as this many seconds.
const longest_frame = 0.1

pub var night = Night()

var shot = Shot { camera: Camera.on(@night.dough.lead().center, screen()) }

// Time that has passed, but is less than a tick.
var spare_seconds = 0.0

pub fn run(canvas: HTMLCanvasElement) {
  brush = Brush { pen: canvas.get_context("2d") else return }
  spare_canvas = document.create_element("canvas")
  lamp = Brush { pen: spare_canvas.get_context("2d") else return }
  var last_frame = await Window.next_frame()
  loop {
    now = await Window.next_frame()
    advance(min((now - last_frame) / 1000.0, longest_frame))
    last_frame = now
    scene.draw(brush, lamp, @night, @shot, min(window.device_pixel_ratio, 2.0))
  }
}

fn advance(seconds: F64) {
  center = @night.dough.lead().center
  aim = controls.aim(@shot.camera, center)
  @spare_seconds += seconds
  while @spare_seconds > tick / 2.0 {
    @spare_seconds -= tick
    _ = @night.step(aim)
  }

  gaze = (((aim else center) - center) / 80.0).limited_to(1.0)
  @shot.gaze = @shot.gaze.toward(gaze, ease(8.0, seconds))
  @shot.camera = @shot.camera.toward(Camera.on(center, screen()), ease(4.0, seconds))
  @shot.seconds += seconds
}

// The share of a gap to close in this frame, so that it closes alike at any frame rate.
fn ease(rate: F64, seconds: F64) -> F64 { 1.0 - (-rate * seconds).exp() }

fn screen() -> Vector {
  (width, height) = Window.size()
  xy(F64(max(width, 1)), F64(max(height, 1)))
}
