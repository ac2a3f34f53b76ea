// The loaf on its board, with its end cut off to show the crumb. It's as large as the dough was,
// and as tall and full of holes as the dough was risen.
import browser
import ../rules/dough { Grain }
import ../rules/loaf { Loaf }
import ../rules/solid { area }
import ../rules/vector { Vector, mix, xy }
import ./brush { Brush, scatter }

pub const picture = xy(440.0, 260.0)

data Colors { crust: Str, scorch: Str, crumb: Str, hole: Str }

table colors_of(flour: Grain) -> Colors {
  :wholemeal       => Colors { crust: "#c07f3a", scorch: "#7d451c", crumb: "#e6c795", hole: "#b08a53" }
  :rye             => Colors { crust: "#9a6234", scorch: "#573018", crumb: "#cfb18b", hole: "#94744e" }
  :white or :seeds => Colors { crust: "#e0a24c", scorch: "#a05a20", crumb: "#fbefd2", hole: "#d8b97f" }
}

pub fn draw(brush: Brush, loaf: Loaf, density: F64) {
  brush.pen.set_transform(density, 0.0, 0.0, density, 0.0, 0.0)
  brush.pen.line_cap = :round
  brush.oval(220.0, 243.0, 205.0, 10.0, "rgb(90 55 20 / 0.16)")
  brush.box(14.0, 218.0, 412.0, 22.0, "#a9713a", corner: 10.0)
  brush.box(14.0, 208.0, 412.0, 22.0, "#d3a066", corner: 10.0)
  if loaf.blobs == 0 { return draw_crackers(brush) }

  rise = F64(loaf.rise_percent) / 100.0

  // A loaf of 124 blobs fills the board, so a full jar's few more can't make it larger.
  bulk = mix(0.3, 1.0, min(F64(loaf.blobs) / 124.0, 1.0).sqrt())
  size = xy(mix(150.0, 132.0, rise), mix(70.0, 190.0, rise)) * bulk
  colors = colors_of(loaf.flour())
  brush.at(xy(220.0 - size.x * 0.42, 216.0), () => draw_whole(brush, loaf, size, colors))
  brush.at(xy(220.0 + size.x * 0.68, 222.0), () => draw_cut(brush, rise, size * 0.76, colors))
}

// The outline of a loaf that stands on the origin. The size is its half width and its height.
fn dome(size: Vector) -> Text {
  (x, y) = (size.x, size.y)
  "M{-x * 0.82} 0 C{-x * 1.2} {-y * 0.1} {-x * 0.95} {-y} 0 {-y} "
    + "C{x * 0.95} {-y} {x * 1.2} {-y * 0.1} {x * 0.82} 0 Z"
}

fn draw_whole(brush: Brush, loaf: Loaf, size: Vector, colors: Colors) {
  brush.pen.clip(Path2D(dome(size)), :nonzero)
  brush.blend(area(-size.x * 1.1, -size.y, size.x * 1.1, 0.0), [
    colors.scorch,
    colors.crust,
    colors.crust,
    colors.scorch,
  ])
  brush.glow(xy(-size.x * 0.3, -size.y * 0.7), size.x * 0.8, "255 240 210", 0.35)

  // Only the basket leaves rings of flour.
  if loaf.is_from_basket {
    for ring in 1..6 {
      y = -size.y * F64(ring) / 6.0
      path = "M{-size.x} {y} Q0 {y + size.y * 0.24} {size.x} {y}"
      brush.stroke(path, "rgb(255 250 235 / 0.3)", size.y / 22.0)
    }
  }

  for slash in [-0.48, -0.04, 0.4] {
    at = xy(size.x * slash, -size.y * (0.7 - slash * slash * 0.4))
    brush.at(at, () => draw_slash(brush, size, colors), turn: 0.55)
  }

  for seed in 0..loaf.seeds * 7 {
    at = xy((scatter(seed, 61) * 2.0 - 1.0) * size.x, -size.y * (0.25 + scatter(seed, 62) * 0.75))
    color = if seed % 3 == 0 { "#33261a" } else { "#fbeecb" }
    brush.at(at, () => brush.oval(0.0, 0.0, 3.0, 1.5, color), turn: F64(seed))
  }
}

// A slash bursts wider on a taller loaf.
fn draw_slash(brush: Brush, size: Vector, colors: Colors) {
  (length, gape) = (size.y * 0.3, size.y * 0.16)
  brush.shape("M0 {-length} Q{gape} 0 0 {length} Q{-gape} 0 0 {-length} Z", colors.crumb)
  brush.stroke("M0 {-length} Q{-gape} 0 0 {length}", colors.scorch, 3.0)
}

fn draw_cut(brush: Brush, rise: F64, size: Vector, colors: Colors) {
  brush.at(xy(-7.0, -2.0), () => brush.shape(dome(size), colors.scorch))
  brush.shape(dome(size), colors.crumb)
  brush.stroke(dome(size), colors.crust, 6.0)
  brush.pen.clip(Path2D(dome(size * 0.93)), :nonzero)
  for hole in 0..90 {
    (x, y) = ((scatter(hole, 63) * 2.0 - 1.0) * size.x, -8.0 - scatter(hole, 64) * size.y)
    radius = 0.9 + scatter(hole, 65).powi(4) * rise * size.x * 0.11
    brush.oval(x, y, radius, radius * (0.7 + rise * 0.7), colors.hole)
  }
}

fn draw_crackers(brush: Brush) {
  for cracker in 0..5 {
    brush.at(xy(100.0 + F64(cracker) * 60.0, 198.0), () => {
      brush.box(-26.0, -16.0, 52.0, 32.0, "#c98a42", corner: 6.0)
      for x in [-13.0, 0.0, 13.0] { brush.disc(x, 0.0, 2.0, "#7d451c") }
    }, turn: scatter(cracker, 66) - 0.5)
  }
}
