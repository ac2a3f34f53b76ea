// The things that stand about the kitchen. Those behind the dough are only scenery, and those in
// front of it are solid.
import ../rules/day { Day }
import ../rules/kitchen { counter_top }
import ../rules/solid { area }
import ../rules/vector { Vector, ramp, xy }
import ./brush { Brush, scatter }
import ./camera { Camera }

pub fn draw_behind(brush: Brush, camera: Camera, day: Day, seconds: F64) {
  place(brush, camera, xy(150.0, counter_top), () => draw_sack(brush))
  place(brush, camera, xy(kitchen.rack.center().x, counter_top), () => draw_plates(brush))
  place(brush, camera, xy(1285.0, counter_top), () => draw_tap(brush, seconds))
  place(brush, camera, xy(1415.0, kitchen.sink_shelf.top), () => draw_basil(brush))
  place(brush, camera, xy(1640.0, 330.0), () => draw_pans(brush))
  place(brush, camera, xy(2262.0, counter_top), () => {
    draw_kettle(brush)
    if day.is_kettle_hot { draw_steam(brush, seconds) }
  })

  place(brush, camera, xy(2585.0, counter_top), () => draw_stockpot(brush))
  place(brush, camera, xy(3540.0, 300.0), () => draw_garlic(brush))
  place(brush, camera, xy(kitchen.basket.center().x, counter_top), () => draw_cloth(brush))
}

// The lid slips off in the first moments of the night.
pub fn draw_in_front(brush: Brush, camera: Camera, ticks: Int, seconds: F64) {
  place(brush, camera, xy(0.0, kitchen.jar_shelf.top), () => draw_tin(brush))
  place(brush, camera, xy(kitchen.jar.left, kitchen.jar.top), () => draw_jar(brush, ticks, seconds))
  place(brush, camera, xy(kitchen.bowls.left, kitchen.bowls.top), () => draw_bowls(brush))
  place(brush, camera, xy(kitchen.cookbooks.left, kitchen.cookbooks.top), () => draw_books(brush))
  place(brush, camera, xy(kitchen.basket.left, kitchen.basket.top), () => draw_basket(brush))
  place(brush, camera, xy(kitchen.bread_bin.left, kitchen.bread_bin.top), () => {
    draw_bread_bin(brush)
    brush.at(xy(105.0, 0.0), () => draw_cat(brush, seconds))
  })
}

fn place(brush: Brush, camera: Camera, at: Vector, paint: fn()) {
  if camera.sees(at.x - 180.0, at.x + 280.0) { brush.at(at, paint) }
}

fn draw_sack(brush: Brush) {
  brush.shape(
    "M-125 0 C-140 -30 -138 -75 -112 -98 C-50 -112 20 -92 62 -68 L88 -82 C96 -50 96 -24 90 0 Z",
    "#dcc7a0",
  )
  brush.shape("M62 -68 L88 -82 C96 -50 96 -24 90 0 H66 C72 -24 70 -48 62 -68 Z", "#b79d72")
  brush.stroke("M-100 -96 C-112 -60 -112 -30 -102 -4 M40 -76 C48 -50 48 -26 44 -4", "#5b83a8", 7.0)
  brush.at(xy(-32.0, -46.0), () => brush.write("FLOUR", 0.0, 0.0, 29.0, "#5b83a8"), turn: 0.07)
}

fn draw_plates(brush: Brush) {
  for plate, color in ["#dfe6ee", "#e8d9c4", "#dfe6ee"] {
    at = xy(F64(plate) * 42.0 - 42.0, -66.0)
    brush.disc(at.x, at.y, 60.0, "#93a9b4")
    brush.disc(at.x, at.y, 58.0, color)
    brush.ring(at, 48.0, "#9db7d1", 4.0)
    brush.ring(at, 34.0, "rgb(0 0 0 / 0.07)", 2.0)
  }

  brush.stroke("M-105 0 V-130 M105 0 V-130 M-105 -37 H105 M-105 -5 H105", "#8b99a3", 3.5)
}

fn draw_tap(brush: Brush, seconds: F64) {
  sink = kitchen.sink
  brush.blend(area(-sink.width() / 2.0 - 8.0, 0.0, sink.width() / 2.0 + 8.0, sink.height() + 8.0), [
    "#9fb0b3", "#cfdadb",
  ])
  brush.stroke("M30 0 V-48 C30 -80 -14 -80 -14 -50 M8 -10 H52", "#8e9ba3", 10.0)
  brush.stroke("M28 -16 V-48 C28 -76 -12 -76 -15 -54", "#d5dde2", 3.0)
  fall = (seconds * 0.4).floor_mod(1.0)
  brush.oval(
    -14.0,
    -42.0 + ramp(fall, 0.78, 1.0).powi(2) * 158.0,
    1.0 + fall * 2.0,
    1.0 + fall * 3.5,
    "#7fc4ee",
  )
}

fn draw_basil(brush: Brush) {
  for leaf in 0..14 {
    at = xy((scatter(leaf, 41) - 0.5) * 62.0, -48.0 - scatter(leaf, 42) * 52.0)
    brush.line([xy(0.0, -34.0), at], "#55803f", 2.0)
    color = if leaf % 2 == 0 { "#6b9e4e" } else { "#85b562" }
    brush.at(at, () => brush.oval(0.0, 0.0, 8.0, 13.0, color), turn: at.x / 30.0)
  }

  brush.shape("M-26 -42 H26 V-32 H22 L17 0 H-17 L-22 -32 H-26 Z", "#c9764f")
}

fn draw_pans(brush: Brush) {
  brush.stroke("M-130 0 H20", "#6b5a48", 6.0)
  for (x, radius) in [(-100.0, 38.0), (-18.0, 29.0)] {
    brush.stroke("M{x} 4 V70", "#5a5148", 9.0)
    brush.disc(x, 62.0 + radius, radius, "#b9744a")
    brush.disc(x, 62.0 + radius, radius - 7.0, "#d39366")
  }
}

fn draw_kettle(brush: Brush) {
  brush.stroke("M-30 -68 C-34 -118 34 -118 30 -68", "#4a4038", 7.0)
  brush.stroke("M40 -32 C60 -36 60 -58 70 -66", "#c4523f", 12.0)
  brush.shape("M-50 0 C-60 -44 -36 -78 0 -78 C36 -78 60 -44 50 0 Z", "#d8604a")
  brush.stroke("M-38 -26 C-38 -46 -28 -60 -16 -65", "#f0a08c", 5.0)
  brush.disc(0.0, -82.0, 7.0, "#4a4038")
}

fn draw_steam(brush: Brush, seconds: F64) {
  for puff in 0..6 {
    age = (seconds * 0.45 + F64(puff) / 6.0).floor_mod(1.0)
    x = 74.0 + age * 22.0 + (age * 7.0 + F64(puff)).sin() * 4.0
    brush.faded(
      0.8 * (1.0 - age),
      () => brush.disc(x, -74.0 - age * 64.0, 4.0 + age * 14.0, "#fff"),
    )
  }
}

fn draw_stockpot(brush: Brush) {
  brush.stroke("M-68 -70 H68", "#35506e", 9.0)
  brush.blend(
    area(-56.0, -88.0, 56.0, 2.0),
    ["#4d76a1", "#7ba3c9", "#4d76a1", "#3c5f85"],
    corner: 9.0,
    is_across: true,
  )
  brush.shape("M-60 -86 C-40 -104 40 -104 60 -86 Z", "#35506e")
  brush.disc(0.0, -103.0, 7.0, "#4a4038")
}

fn draw_garlic(brush: Brush) {
  brush.stroke("M0 0 V150", "#b39868", 4.0)
  for bulb in 0..6 {
    brush.at(xy(if bulb % 2 == 0 { -11.0 } else { 11.0 }, 40.0 + F64(bulb) * 22.0), () => {
      brush.shape("M0 -20 C4 -10 16 -8 16 4 C16 18 -16 18 -16 4 C-16 -8 -4 -10 0 -20 Z", "#f7efe2")
      brush.stroke("M-3 -8 C-8 0 -8 8 -4 13 M3 -8 C8 0 8 8 4 13", "#d5bfb5", 1.5)
    })
  }
}

fn draw_cloth(brush: Brush) {
  brush.shape("M-128 -58 C-100 -84 -60 -70 -20 -76 C30 -86 80 -70 124 -76 V0 H-124 Z", "#f1e6d2")
  brush.stroke("M-116 -58 C-92 -74 -60 -62 -20 -67 C30 -76 80 -61 116 -67", "#cf6a55", 3.0)
}

fn draw_tin(brush: Brush) {
  tin = area(-20.0, -kitchen.pasta_tin.height() + 10.0, kitchen.pasta_tin.right, 0.0)
  brush.blend(tin, ["#3c5f85", "#6f97bf", "#3c5f85"], corner: 8.0, is_across: true)
  brush.box(tin.left, tin.top, tin.width(), 22.0, "#2c4766", corner: 8.0)
  brush.oval(54.0, -76.0, 44.0, 26.0, "#f4ead2")
  brush.write("PASTA", 54.0, -75.0, 19.0, "#3c5f85")
}

fn draw_jar(brush: Brush, ticks: Int, seconds: F64) {
  brush.box(4.0, 0.0, 148.0, 108.0, "rgb(200 232 240 / 0.16)", corner: 14.0)
  brush.stroke("M9 7 V88 Q9 104 24 104 H132 Q147 104 147 88 V7", "rgb(176 214 224 / 0.92)", 13.0)
  brush.stroke("M6 14 V84 M144 14 V84 M32 16 V44", "rgb(255 255 255 / 0.6)", 3.0)
  brush.stroke("M3 34 H153", "rgb(214 92 70 / 0.85)", 3.0)
  rattle = ramp((seconds * 1.9).sin(), 0.6, 1.0) * (seconds * 24.0).sin().abs() * 0.05
  flung = 1.0 - (1.0 - ramp(F64(ticks), 0.0, 30.0)).powi(3)
  brush.at(
    xy(8.0, 0.0),
    () => {
      brush.box(-4.0, -15.0, 152.0, 15.0, "#d9b35c", corner: 5.0)
      brush.box(-4.0, -5.0, 152.0, 5.0, "#a9853a", corner: 2.0)
    },
    turn: if ticks == 0 { -0.09 - rattle } else { -0.09 - flung * 1.42 },
  )
}

fn draw_bowls(brush: Brush) {
  for bowl, color in ["#587f4a", "#e9c46a", "#d1604a", "#5b83a8"] {
    brush.at(xy(0.0, 58.0 - F64(bowl) * 19.4), () => {
      brush.shape("M0 3 H110 C108 18 98 26 88 26 H22 C12 26 2 18 0 3 Z", color)
      brush.stroke("M3 3 H107", "#f8f0dc", 6.0)
    })
  }
}

fn draw_books(brush: Brush) {
  for book, color in ["#b5483a", "#e0b252", "#587f4a"] {
    brush.box(F64(book) * 24.0, 0.0, 24.0, 94.0, color, corner: 3.0)
    for y in [14.0, 74.0] { brush.box(F64(book) * 24.0 + 3.0, y, 18.0, 4.0, "#fbf0d5") }
  }
}

// The front is low, so that the dough shows above it.
fn draw_basket(brush: Brush) {
  brush.box(0.0, 0.0, 18.0, 60.0, "#c9964f", corner: 8.0)
  brush.box(228.0, 0.0, 18.0, 60.0, "#c9964f", corner: 8.0)
  for coil in 0..5 {
    y = 5.0 + F64(coil) * 12.0
    sag = if coil < 3 { 44.0 - F64(coil) * 14.0 } else { 30.0 - F64(coil) * 7.0 }
    path = "M6 {y} C50 {y + sag} 196 {y + sag} 240 {y}"
    brush.stroke(path, "#a8742f", 12.0)
    brush.stroke(path, "#e2b56e", 8.0)
  }
}

fn draw_bread_bin(brush: Brush) {
  brush.blend(area(0.0, 0.0, 240.0, 132.0), ["#f4ead2", "#d9cba9"], corner: 20.0)
  brush.box(0.0, 30.0, 240.0, 4.0, "#3c5f85")
  brush.write("BREAD", 104.0, 80.0, 30.0, "#3c5f85")
}

fn draw_cat(brush: Brush, seconds: F64) {
  breath = (seconds * 1.6).sin() * 1.5
  brush.shape("M-48 0 C-56 {-62.0 - breath} 72 {-76.0 - breath} 72 0 Z", "#d98a45")
  brush.stroke("M6 -48 l-2 16 M26 -47 l-4 16 M46 -38 l-6 13", "#b3652c", 5.0)
  brush.stroke("M66 -7 C50 -4 30 -6 4 -7", "#b3652c", 13.0)
  brush.shape("M-72 -30 L-70 -56 L-52 -42 H-40 L-24 -56 L-20 -30 C-14 8 -78 8 -72 -30 Z", "#e79c57")
  brush.stroke("M-63 -24 q5 5 10 0 M-39 -24 q5 5 10 0 M-48 -15 l2 2 l2 -2", "#5c3517", 2.0)
}
