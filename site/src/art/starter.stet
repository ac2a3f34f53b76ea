// The dough itself: its skin, its bubbles and the face that marks the piece being led.
import browser
import ../rules/dough { Blob, Dough, Piece }
import ../rules/vector { Vector, xy }
import ./brush { Brush, scatter }
import ./outline

pub fn draw(brush: Brush, dough: Dough, gaze: Vector, seconds: F64) {
  for lump in dough.shape.lumps() { draw_piece(brush, dough, lump, "#e9d6ac", seconds) }
  if dough.blobs.is_empty() { return }
  draw_piece(brush, dough, dough.shape.lead, "#fcefcf", seconds)
  draw_face(brush, face_place(dough, gaze), gaze, seconds)
}

fn draw_piece(brush: Brush, dough: Dough, number: Int, color: Str, seconds: F64) {
  members = dough.shape.members(number)
  skin = Path2D()
  for points in outline.loops(members.map(i => dough.shape.bodies[i])) {
    skin.move_to(points[0].x, points[0].y)
    for point in points { skin.line_to(point.x, point.y) }
    skin.close_path()
  }

  pen = brush.pen
  pen.save()
  pen.clip(skin, :nonzero)
  draw_flesh(brush, skin, color)
  for i in members {
    draw_blob(brush, dough.blobs[i], dough.shape.bodies[i].at, seconds)
  }

  pen.restore()
  pen.stroke_style = "#a97f48"
  pen.line_width = 1.6
  pen.stroke(skin)
}

// Shifted copies of the skin leave a wet highlight along the top, and a shadow underneath.
fn draw_flesh(brush: Brush, skin: Path2D, color: Str) {
  pen = brush.pen
  pen.fill_style = "#dcbd86"
  pen.fill(skin, :nonzero)
  brush.at(xy(-2.0, -8.0), () => {
    pen.fill_style = color
    pen.fill(skin, :nonzero)
  })

  brush.at(xy(1.5, 4.0), () => {
    pen.stroke_style = "rgb(255 255 250 / 0.75)"
    pen.line_width = 2.5
    pen.stroke(skin)
  })
}

// Each blob shows a fleck of its flour, and a bubble that swells and pops, as large as its gas.
fn draw_blob(brush: Brush, blob: Blob, at: Vector, seconds: F64) {
  dryness = F64(blob.thirst) / F64(blob.hardiness())
  if dryness > 0.2 { brush.glow(at, 13.0, "150 96 40", min(dryness - 0.2, 0.7)) }
  if blob.is_planted { brush.glow(at, 14.0, "214 164 92", 0.45) }
  if blob.grain != :white {
    (dx, dy) = (scatter(blob.serial, 1) * 8.0 - 4.0, scatter(blob.serial, 2) * 8.0 - 4.0)
    brush.oval(at.x + dx, at.y + dy, 2.0, 1.2, blob.grain.color)
  }

  age = (seconds * (0.2 + 0.3 * scatter(blob.serial, 3)) + scatter(blob.serial, 4)).floor_mod(1.0)
  radius = (0.9 + 5.5 * blob.rise() * scatter(blob.serial, 5)) * age.sqrt()
  if radius < 0.8 { return }
  brush.disc(at.x, at.y, radius, "rgb(190 148 84 / 0.5)")
  brush.disc(at.x + radius * 0.12, at.y + radius * 0.25, radius * 0.72, "#fff8e4")
}

// The face floats near the top of the piece, on the side that it's looking toward. It's an average
// of the blobs near there, so that it stays on the dough whatever shape that takes.
fn face_place(dough: Dough, gaze: Vector) -> Vector {
  lead = dough.lead()
  wanted = lead.center + xy(gaze.x * 26.0, -lead.height * 0.28)
  var total = Vector {}, weights = 0.0
  for i in dough.shape.members(dough.shape.lead) {
    at = dough.shape.bodies[i].at
    weight = 1.0 / (at.distance_to(wanted).powi(4) + 40000.0)
    total += at * weight
    weights += weight
  }

  total / weights
}

fn draw_face(brush: Brush, at: Vector, gaze: Vector, seconds: F64) {
  is_blinking = seconds.floor_mod(3.7) > 3.57
  brush.at(at + gaze * 2.5, () => {
    for side in [-1.0, 1.0] {
      brush.oval(side * 17.0, 3.0, 4.5, 2.8, "rgb(240 140 110 / 0.45)")
      brush.oval(side * 10.0, -3.0, 3.4, if is_blinking { 0.7 } else { 4.4 }, "#3b2616")
      if not is_blinking {
        brush.disc(side * 10.0 + 1.0 + gaze.x, -4.6 + gaze.y, 1.3, "#fff")
      }
    }

    brush.stroke("M-3.5 3 Q0 6.5 3.5 3", "#3b2616", 1.5)
  })
}
