// The night. A small picture of how much light reaches each place is multiplied over the kitchen.
import browser
import ../rules/climate
import ../rules/kitchen
import ../rules/night { Night }
import ../rules/solid { Area }
import ../rules/vector { xy }
import ./appliances
import ./brush { Brush }
import ./camera { Camera }
import ./walls

// The light is soft, so it needs only this many pixels to a CSS pixel.
const density = 0.25

const moonlight = "170 195 255"
const firelight = "255 150 60"

// The lamp is a spare canvas to work on.
pub fn darken(brush: Brush, lamp: Brush, night: Night, camera: Camera, daylight: F64) {
  if daylight >= 1.0 { return }
  lamp.resize(camera.screen * density)
  lamp.look_through(camera, F64(lamp.pen.canvas.width) / camera.screen.x)
  lamp.pen.global_composite_operation = :source_over
  seen = camera.seen()
  lamp.box(seen.left, seen.top, seen.width(), seen.height() * 1.1, "#454e88")
  lamp.pen.global_composite_operation = :screen
  shine(lamp, night)

  brush.faded(1.0 - daylight, () => {
    brush.pen.global_composite_operation = :multiply
    brush.pen.draw_image(lamp.pen.canvas, seen.left, seen.top, seen.width(), seen.height())
  })
}

fn shine(lamp: Brush, night: Night) {
  for window in walls.windows { shine_through(lamp, window) }
  for place in climate.warm_places(night.day) {
    lamp.glow(xy(place.center().x, place.bottom - 60.0), 210.0, firelight, 0.9)
  }

  lamp.glow(kitchen.basket.center(), 240.0, "255 235 200", 0.7)
  lamp.glow(appliances.oven_window.center(), 190.0, firelight, 0.9)
  for spoon in night.spoons {
    lamp.glow(spoon.base, 190.0, moonlight, 0.45)
    lamp.glow(xy(spoon.gate_x, spoon.gate().bottom - 80.0), 150.0, moonlight, 0.45)
    if not spoon.is_latched { lamp.glow(spoon.ring, 45.0, "255 240 200", 0.9) }
  }

  for heap in night.heaps {
    if heap.pinches > 0 { lamp.glow(heap.at - xy(0.0, 10.0), 70.0, "255 250 235", 0.7) }
  }

  // Nothing in the kitchen matters more than the dough, so it glows.
  for lump in night.dough.shape.lumps() {
    lamp.glow(night.dough.piece(lump).center, 85.0, "255 240 210", 0.7)
  }

  if night.dough.blobs.is_empty() { return }
  lead = night.dough.lead()
  lamp.glow(lead.center, 400.0, "255 225 170", 0.5)
  lamp.glow(lead.center, 150.0 + F64(lead.size), "255 246 225", 0.95)
}

fn shine_through(lamp: Brush, window: Area) {
  lamp.glow(window.center(), 230.0, "235 240 255", 0.9)
  lamp.glow(window.center(), 380.0, moonlight, 0.4)
  half = window.width() / 2.0
  for left in [window.left + 6.0, window.left + half + 6.0] {
    lamp.shape(
      "M{left} {window.bottom} h{half - 12.0} l-90 190 h{4.0 - half} Z",
      "rgb({moonlight} / 0.3)",
    )
  }
}
