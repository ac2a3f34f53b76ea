// The stove, the fridge and the toaster.
import ../rules/climate
import ../rules/kitchen { counter_top, room }
import ../rules/solid { area }
import ../rules/vector { xy }
import ./brush { Brush, scatter }
import ./camera { Camera }

const steel = "#b9c3c9"
const dark_steel = "#7d8991"
const iron = "#33363c"

pub const oven_window = area(2270.0, 815.0, 2580.0, 930.0)

pub fn draw(brush: Brush, camera: Camera) {
  if not camera.sees(2170.0, kitchen.toaster.right + 20.0) { return }
  draw_stove(brush)
  draw_hood(brush)
  draw_fridge(brush)
  draw_toaster(brush)
}

fn draw_stove(brush: Brush) {
  brush.blend(area(2180.0, counter_top, 2670.0, room.bottom), ["#f2e9d4", "#d9ceb4"], corner: 4.0)
  brush.box(2176.0, counter_top, 498.0, 14.0, iron, corner: 4.0)
  for knob in 0..5 {
    x = 2265.0 + F64(knob) * 80.0
    brush.disc(x, 760.0, 13.0, iron)
    brush.line([xy(x, 760.0), xy(x + if knob == 2 { 9.0 } else { 0.0 }, 752.0)], "#f2e9d4", 3.0)
  }

  brush.line([xy(2250.0, 795.0), xy(2600.0, 795.0)], dark_steel, 8.0)
  brush.blend(oven_window, ["#3a1d12", "#a8481a", "#f09a36"], corner: 14.0)
  brush.line([xy(2284.0, 885.0), xy(2566.0, 885.0)], "#52270f", 3.0)
}

fn draw_hood(brush: Brush) {
  hood = kitchen.hood
  brush.blend(hood, ["#a85e38", "#dd9461", "#c4774a", "#98522f"], corner: 8.0, is_across: true)
  for y in [hood.bottom - 46.0, 330.0] {
    brush.box(hood.left, y, hood.width(), 20.0, "#7f4325")
    for rivet in 0..10 {
      brush.disc(hood.left + 24.0 + F64(rivet) * 36.0, y + 10.0, 3.0, "#f0b888")
    }
  }
}

fn draw_fridge(brush: Brush) {
  fridge = area(kitchen.fridge.left, kitchen.fridge.top, kitchen.fridge.right, room.bottom)
  brush.blend(fridge, ["#e9a79c", "#f6c5b9", "#eeb1a5", "#d48f86"], corner: 20.0, is_across: true)
  brush.box(fridge.left, 520.0, fridge.width(), 5.0, "#b9746d")
  for (top, height) in [(430.0, 66.0), (550.0, 110.0)] {
    brush.box(fridge.left + 22.0, top, 11.0, height, "#f7f3ee", corner: 5.0)
  }

  brush.at(xy(2880.0, 620.0), () => draw_reminder(brush), turn: 0.06)
  for (x, y, color) in [
    (2850.0, 420.0, "#e9c46a"), (2900.0, 450.0, "#5aa9a3"), (2930.0, 400.0, "#d1604a"),
  ] {
    brush.disc(x, y, 10.0, color)
  }
}

fn draw_reminder(brush: Brush) {
  brush.box(-56.0, -52.0, 112.0, 108.0, "#fffbe9", corner: 2.0)
  brush.disc(0.0, -48.0, 7.0, "#5aa9a3")
  for line, words in ["eggs, butter", "feed starter", "SHUT THE LID"] {
    brush.write(
      words,
      0.0,
      -20.0 + F64(line) * 26.0,
      13.0,
      if line == 2 { "#c0492f" } else { "#55617c" },
    )
  }
}

fn draw_toaster(brush: Brush) {
  toaster =
    area(kitchen.toaster.left, kitchen.toaster.top, kitchen.toaster.right, counter_top + 2.0)
  brush.blend(toaster, ["#eef2f4", steel, dark_steel], corner: 20.0)
  brush.box(toaster.left + 2.0, counter_top - 14.0, toaster.width() - 4.0, 15.0, iron, corner: 4.0)
  for slot in 0..3 {
    brush.box(
      toaster.left + 22.0,
      toaster.top + 22.0 + F64(slot) * 16.0,
      62.0,
      6.0,
      "#ff8a3c",
      corner: 3.0,
    )
  }

  brush.box(toaster.right - 27.0, toaster.top + 20.0, 5.0, 50.0, iron, corner: 2.0)
  brush.box(toaster.right - 36.0, toaster.top + 54.0, 23.0, 9.0, "#d1604a", corner: 4.0)
}

// The gas ring gives its own light, so it's drawn over the night.
pub fn draw_flame(brush: Brush, seconds: F64) {
  flame = climate.flame
  brush.glow(xy(flame.center().x, flame.bottom - 10.0), 80.0, "90 150 255", 0.3)
  for tongue in 0..9 {
    flicker = 0.85 + 0.2 * (seconds * (9.0 + 6.0 * scatter(tongue, 31)) + F64(tongue) * 2.0).sin()
    brush.at(xy(flame.left + 6.0 + F64(tongue) * 11.0, flame.bottom), () => {
      brush.shape("M-5 0 C-9 -12 -2 -22 0 -36 C2 -22 9 -12 5 0 Z", "rgb(255 160 70 / 0.85)")
      brush.shape("M-5 0 C-8 -9 -2 -15 0 -23 C2 -15 8 -9 5 0 Z", "#5aa2ff")
      brush.shape("M-2.5 0 C-4 -5 -1 -8 0 -12 C1 -8 4 -5 2.5 0 Z", "#d9f0ff")
    }, scale: flicker)
  }
}
