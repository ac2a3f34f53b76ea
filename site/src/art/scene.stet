// One frame of the picture, from the back wall forward.
import ../rules/night { Night }
import ./appliances
import ./brush { Brush }
import ./clutter
import ./furniture
import ./light
import ./marks
import ./puffs
import ./rigging
import ./shot { Shot }
import ./spills
import ./starter
import ./walls

// The lamp is a spare canvas, and the density is in canvas pixels to a CSS pixel.
pub fn draw(brush: Brush, lamp: Brush, night: Night, shot: Shot, density: F64) {
  // Until morning, every spoon has its tag, and no tag has figures from anywhere else.
  claim before rigging.draw_tag(_, drawn) {
    any spoon in night.spoons { identical(spoon, drawn) }
  }

  claim if night.ending is none {
    every spoon in night.spoons {
      any rigging.draw_tag(_, drawn) returned _ { identical(spoon, drawn) }
    }
  }

  brush.resize(shot.camera.screen * density)
  brush.look_through(shot.camera, density)
  brush.fill(shot.camera.seen(), "#f8e8c6")
  draw_background(brush, night, shot)
  starter.draw(brush, night.dough, shot.gaze, shot.seconds)
  draw_foreground(brush, night, shot)
  light.darken(brush, lamp, night, shot.camera, shot.daylight())
  draw_unshaded(brush, night, shot)
}

fn draw_background(brush: Brush, night: Night, shot: Shot) {
  walls.draw(brush, shot.camera, night.day, shot.clock_ticks(night), shot.daylight(), shot.seconds)
  clutter.draw_behind(brush, shot.camera, night.day, shot.seconds)
  for spoon in night.spoons { rigging.draw_behind(brush, spoon) }
  marks.draw_smears(brush, night.trail, shot.camera)
  marks.draw_crusts(brush, night.crusts)
  for heap in night.heaps {
    if shot.camera.sees(heap.at.x - 60.0, heap.at.x + 60.0) {
      spills.draw(brush, heap, shot.seconds)
    }
  }
}

fn draw_foreground(brush: Brush, night: Night, shot: Shot) {
  furniture.draw(brush, shot.camera, shot.seconds)
  appliances.draw(brush, shot.camera)
  clutter.draw_in_front(brush, shot.camera, night.ticks, shot.seconds)
  for spoon in night.spoons { rigging.draw_in_front(brush, spoon, shot.seconds) }
}

// These give their own light, or have to be read.
fn draw_unshaded(brush: Brush, night: Night, shot: Shot) {
  appliances.draw_flame(brush, shot.seconds)
  for puff in shot.puffs { puffs.draw(brush, puff) }
  if night.ending is not none {
    return marks.draw_route(brush, night, shot.traced(), shot.camera.zoom)
  }

  marks.draw_warmth(brush, shot.camera, night.day, shot.seconds)
  if night.day.is_window_open() { marks.draw_draft(brush, shot.camera, shot.seconds) }
  for spoon in night.spoons { rigging.draw_tag(brush, spoon) }
  if shot.aim is some(aim) {
    marks.draw_pull(brush, night.dough.lead().center, aim, shot.seconds)
  }

  marks.draw_gauge(brush, night)
}
