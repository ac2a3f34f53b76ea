// One frame of the picture, from the back wall forward.
import browser
import ../rules/kitchen
import ../rules/night { Night }
import ../rules/vector { Vector }
import ./brush { Brush }
import ./camera { Camera }
import ./spills
import ./starter

// All that a frame shows apart from the night itself.
pub data Shot { camera: Camera, seconds: F64, gaze: Vector }

pub fn draw(brush: Brush, night: Night, shot: Shot, density: F64) {
  brush.look_through(shot.camera, density)
  brush.fill(shot.camera.seen(), "#1c2440")
  for heap in night.heaps { spills.draw(brush, heap, shot.seconds) }
  starter.draw(brush, night.dough, shot.gaze, shot.seconds)
  for solid in kitchen.solids { brush.fill(solid.bounds, "#55608a", corner: solid.corner) }
}
