// The back wall, with its tiles, its windows and its clock. Everything is painted in the colors of
// day, and the night is laid over it afterward.
import browser
import math { tau }
import ../rules/clock
import ../rules/day { Day }
import ../rules/kitchen { counter_top, room }
import ../rules/solid { Area, area }
import ../rules/vector { xy }
import ./brush { Brush, scatter }
import ./camera { Camera }

pub const windows: List<Area> = [
  area(470.0, 270.0, 690.0, 560.0), area(3890.0, 250.0, 4200.0, 570.0),
]

const tiles_top = 540.0
const tile = xy(72.0, 36.0)

// Daylight runs from 0 at night to 1 in the morning.
pub fn draw(brush: Brush, camera: Camera, day: Day, ticks: Int, daylight: F64, seconds: F64) {
  brush.fill(room, "#dcc59c")
  draw_wallpaper(brush, camera)
  draw_tiles(brush, camera)
  for i, window in windows {
    if camera.sees(window.left - 100.0, window.right + 100.0) {
      draw_sky(brush, window, i == 0, daylight, seconds)
      is_open = i == 0 and day.is_window_open()
      draw_frame(brush, window, is_open)
      draw_curtains(brush, window, if is_open { 0.13 + 0.06 * (seconds * 2.6).sin() } else { 0.0 })
    }
  }

  brush.at(xy(1290.0, 380.0), () => draw_clock(brush, clock.minutes(day, ticks)))
}

// The multiples of a spacing that are on the screen, with one to spare at each side.
pub fn visible_steps(camera: Camera, spacing: F64) -> (Int, Int) {
  seen = camera.seen()
  (left, right) = (max(seen.left, room.left), min(seen.right, room.right))
  ((left / spacing).to_int_clamped() - 1, (right / spacing).to_int_clamped() + 1)
}

fn draw_wallpaper(brush: Brush, camera: Camera) {
  (first, last) = visible_steps(camera, 64.0)
  for stripe in first..=last {
    brush.box(F64(stripe) * 64.0, 0.0, 24.0, tiles_top, "#d3ba8e")
  }

  brush.box(0.0, 0.0, room.right, kitchen.ceiling, "#f6eedc")
  brush.box(0.0, kitchen.ceiling - 8.0, room.right, 8.0, "#cdb88f")
}

fn draw_tiles(brush: Brush, camera: Camera) {
  brush.fill(area(0.0, tiles_top, room.right, counter_top), "#6c929b")
  (first, last) = visible_steps(camera, tile.x)
  for row in 0..5 {
    for column in first..=last {
      x = (F64(column) + F64(row % 2) / 2.0) * tile.x
      color = if scatter(column, row) < 0.25 { "#7fa8b0" } else { "#8bb3b9" }
      brush.box(
        x + 1.0,
        tiles_top + F64(row) * tile.y + 1.0,
        tile.x - 2.0,
        tile.y - 2.0,
        color,
        corner: 3.0,
      )
    }
  }

  brush.box(0.0, tiles_top - 7.0, room.right, 8.0, "#5b8088")
}

fn draw_sky(brush: Brush, window: Area, has_moon: Bool, daylight: F64, seconds: F64) {
  brush.blend(window, ["#0d1440", "#2b3d7e"])
  for star in 0..26 {
    x = window.left + scatter(star, 11) * window.width()
    y = window.top + scatter(star, 12) * window.height() * 0.75
    twinkle = 0.65 + 0.35 * (seconds * 1.7 + F64(star) * 2.4).sin()
    brush.faded(twinkle, () => brush.disc(x, y, 0.7 + scatter(star, 13), "#fff"))
  }

  orb = xy(window.left + window.width() * 0.36, window.top + 76.0)
  if has_moon {
    brush.glow(orb, 60.0, "200 215 255", 0.4)
    brush.at(orb, () => brush.shape("M4 -27 A27 27 0 1 0 25 11 A24 24 0 0 1 4 -27 Z", "#fbf6dc"))
  }

  brush.faded(daylight, () => {
    brush.blend(window, ["#7fc0ea", "#d9ecf0", "#ffd9a0"])
    if not has_moon {
      brush.glow(orb + xy(0.0, 130.0), 85.0, "255 240 170", 0.9)
      brush.disc(orb.x, orb.y + 130.0, 34.0, "#fff6cf")
    }
  })

  draw_rooftops(brush, window, daylight)
}

fn draw_rooftops(brush: Brush, window: Area, daylight: F64) {
  width = window.width() / 4.0
  for house in 0..4 {
    (x, height) = (window.left + F64(house) * width, 30.0 + scatter(house, 14) * 36.0)
    roof = "M{x} {window.bottom} v{-height} l{width / 2.0} -22 l{width / 2.0} 22 v{height} Z"
    brush.shape(roof, "#111738")
    brush.faded(daylight, () => brush.shape(roof, "#b98f86"))
    if house % 2 == 1 {
      brush.box(x + width / 2.0 - 4.0, window.bottom - height, 8.0, 11.0, "#ffd37a")
    }
  }
}

fn draw_frame(brush: Brush, window: Area, is_open: Bool) {
  (width, height) = (window.width(), window.height())
  brush.at(xy(window.left, window.top), () => {
    brush.stroke("M0 0 h{width} v{height} H0 Z", "#f8f3e6", 14.0)
    if is_open {
      draw_casements(brush, width, height)
    } else {
      brush.stroke("M{width / 2.0} 0 v{height} M0 {height / 2.0} h{width}", "#f8f3e6", 6.0)
    }

    brush.stroke("M-40 -24 h{width + 80.0}", "#8a6238", 6.0)
  })
}

// Both halves have swung outward, so their far edges look shorter.
fn draw_casements(brush: Brush, width: F64, height: F64) {
  for (hinge, reach) in [(0.0, 56.0), (width, -56.0)] {
    pane = "M{hinge} 0 l{reach} 30 v{height - 60.0} l{-reach} 30 Z"
    brush.shape(pane, "rgb(190 215 255 / 0.3)")
    brush.stroke("{pane} M{hinge} {height / 2.0} h{reach}", "#f8f3e6", 6.0)
  }
}

// A draft blows their hems outward, by this share of their length.
fn draw_curtains(brush: Brush, window: Area, billow: F64) {
  for (x, side) in [(window.left, 1.0), (window.right, -1.0)] {
    brush.at(xy(x, window.top - 28.0), () => {
      brush.pen.transform(side, 0.0, -side * billow, 1.0, 0.0, 0.0)
      brush.shape("M-32 0 H44 C42 90 20 160 -10 196 C2 230 8 260 8 290 H-32 Z", "#d98b6e")
      brush.stroke(
        "M22 6 C20 80 6 150 -18 194 M-6 6 C-6 80 -14 150 -24 194 M-16 204 L-10 284",
        "#c3735a",
        4.0,
      )
      brush.stroke("M-32 198 H-8", "#f3d9a4", 7.0)
    })
  }
}

fn draw_clock(brush: Brush, minutes: Int) {
  brush.disc(0.0, 0.0, 52.0, "#b5654c")
  brush.disc(0.0, 0.0, 44.0, "#fbf5e6")
  for hour in 0..12 {
    brush.at(
      xy(0.0, 0.0),
      () => brush.box(-1.2, -41.0, 2.4, 6.0, "#7c6850"),
      turn: F64(hour) * tau / 12.0,
    )
  }

  for (period, length, width) in [(720.0, 22.0, 5.0), (60.0, 34.0, 3.0)] {
    turn = F64(minutes) / period * tau
    brush.at(
      xy(0.0, 0.0),
      () => brush.line([xy(0.0, 4.0), xy(0.0, -length)], "#4a3827", width),
      turn: turn,
    )
  }
}
