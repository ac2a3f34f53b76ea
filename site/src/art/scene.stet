// One frame of the picture, from the back wall forward.
import ../rules/night { Night }
import ./appliances
import ./brush { Brush }
import ./clutter
import ./furniture
import ./light
import ./rigging
import ./shot { Shot }
import ./spills
import ./starter
import ./walls

// The lamp is a spare canvas, and the density is in canvas pixels to a CSS pixel.
pub fn draw(brush: Brush, lamp: Brush, night: Night, shot: Shot, density: F64) {
  (camera, seconds) = (shot.camera, shot.seconds)
  brush.resize(camera.screen * density)
  brush.look_through(camera, density)
  walls.draw(brush, camera, night.ticks, shot.daylight, seconds)
  clutter.draw_behind(brush, camera, seconds)
  for spoon in night.spoons { rigging.draw_behind(brush, spoon) }
  for heap in night.heaps { spills.draw(brush, heap, seconds) }
  starter.draw(brush, night.dough, shot.gaze, seconds)
  furniture.draw(brush, camera, seconds)
  appliances.draw(brush, camera)
  clutter.draw_in_front(brush, camera, night.ticks, seconds)
  for spoon in night.spoons { rigging.draw_in_front(brush, spoon, seconds) }
  light.darken(brush, lamp, night, camera, shot.daylight)
  for spoon in night.spoons { rigging.draw_tag(brush, spoon) }
  appliances.draw_flame(brush, seconds)
}
