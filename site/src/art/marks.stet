// What the dough leaves on the kitchen, and the signs that help the player to steer it.
import browser
import ../rules/climate
import ../rules/day { Day }
import ../rules/night { Night, nestling_ticks }
import ../rules/trail { Trail }
import ../rules/vector { Vector, ramp, xy }
import ./brush { Brush, scatter }
import ./camera { Camera }
import ./walls

pub fn draw_smears(brush: Brush, trail: Trail, camera: Camera) {
  seen = camera.seen()
  for i, smear in trail.smears {
    if not seen.has(smear.at, margin: 10.0) { continue }
    along = xy(smear.normal.y, -smear.normal.x) * (2.0 + scatter(i, 51) * 4.0)
    brush.line([smear.at - along, smear.at + along], "#f3e3bb", 3.0 + scatter(i, 52) * 5.0)
  }
}

pub fn draw_crusts(brush: Brush, crusts: [Vector]) {
  for i, crust in crusts {
    brush.at(crust - xy(0.0, 3.0), () => {
      brush.shape("M-6 -1 L-2 -5 L5 -4 L7 2 L1 5 L-5 4 Z", "#a9702f")
      brush.shape("M-4 -1 L-1 -3 L4 -2 L1 1 Z", "#dcae6a")
    }, turn: scatter(i, 53) * 6.0)
  }
}

// Wisps of heat show where it's warm.
pub fn draw_warmth(brush: Brush, camera: Camera, day: Day, seconds: F64) {
  for place in climate.warm_places(day) {
    if not camera.sees(place.left, place.right) { continue }
    for wisp in 0..7 {
      age = (seconds * 0.28 + scatter(wisp, 54)).floor_mod(1.0)
      at = xy(
        place.left + (F64(wisp) + 0.5) / 7.0 * place.width(),
        place.bottom - 20.0 - age * 110.0,
      )
      brush.faded(2.0 * age * (1.0 - age), () => {
        brush.at(at, () => brush.stroke("M0 14 C-8 6 8 -4 0 -14", "#ffc27d", 2.5))
      })
    }
  }
}

// Cold air streams from the open window, to both ends of the kitchen.
pub fn draw_draft(brush: Brush, camera: Camera, seconds: F64) {
  source = walls.windows[0].center().x
  (first, last) = walls.visible_steps(camera, 110.0)
  for gust in first - 2..=last + 2 {
    age = (seconds * 0.5 + scatter(gust, 55)).floor_mod(1.0)
    way = if F64(gust) * 110.0 < source { -1.0 } else { 1.0 }
    at = xy(F64(gust) * 110.0 + way * age * 220.0, 400.0 + scatter(gust, 56) * 270.0)
    brush.faded(2.4 * age * (1.0 - age), () => {
      brush.at(at, () => {
        brush.pen.scale(way, 1.0)
        brush.stroke("M-50 0 C-20 -8 0 6 26 0 C42 -4 38 -20 27 -15", "#cfe2ff", 2.0)
      })
    })
  }
}

// A line of dots runs from the dough to where it's being drawn.
pub fn draw_pull(brush: Brush, from: Vector, aim: Vector, seconds: F64) {
  (distance, way) = (from.distance_to(aim), (aim - from).unit())
  for dot in 0..(distance / 22.0).to_int_clamped(0, 80) {
    along = (F64(dot) + (seconds * 2.0).floor_mod(1.0)) * 22.0
    at = from + way * along
    brush.faded(ramp(along, 50.0, 120.0) * 0.55, () => brush.disc(at.x, at.y, 2.0, "#fff4d6"))
  }

  brush.ring(aim, 9.0, "rgb(255 244 214 / 0.7)", 2.0)
}

// One ring over the dough runs down with its grip, or fills up as it settles into the basket.
pub fn draw_gauge(brush: Brush, night: Night) {
  lead = night.dough.lead()
  at = lead.center - xy(0.0, lead.height / 2.0 + 44.0)
  (share, color) = if night.nestled_ticks > 0 {
    (F64(night.nestled_ticks) / F64(nestling_ticks), "#a6e394")
  } else {
    (night.hold.grip, if night.hold.grip < 0.3 { "#ff7a5c" } else { "#ffd45e" })
  }

  if share >= 1.0 { return }
  brush.ring(at, 13.0, "rgb(15 19 42 / 0.75)", 9.0)
  if share > 0.0 { brush.ring(at, 13.0, color, 5.0, share: share) }
}

// The morning traces the way that the dough went, and circles the lumps that it left. The lines
// are as thick on the screen at any zoom.
pub fn draw_route(brush: Brush, night: Night, share: F64, zoom: F64) {
  legs = night.trail.first_part(share)
  for leg in legs { brush.line(leg, "rgb(255 243 208 / 0.5)", 13.0 / zoom) }
  brush.pen.set_line_dash([0.1, 8.0 / zoom])
  for leg in legs { brush.line(leg, "#9c3d16", 4.0 / zoom) }
  brush.pen.set_line_dash(List<F64>())
  if share < 1.0 {
    if legs.last()?.last() is some(tip) { brush.disc(tip.x, tip.y, 6.0 / zoom, "#9c3d16") }
    return
  }

  for lump in night.dough.shape.lumps() {
    piece = night.dough.piece(lump)
    brush.ring(piece.center, F64(piece.size).sqrt() * 8.0 + 22.0, "#d1402a", 2.5 / zoom)
  }
}
