// The fitted parts of the kitchen that dough can touch. They're drawn over the dough, so that its
// skin lies flat against them.
import ../rules/kitchen { counter_top, room }
import ../rules/solid { Area, area }
import ../rules/vector { xy }
import ./brush { Brush, scatter }
import ./camera { Camera }
import ./walls

pub const wood = "#c98c4e"
pub const dark_wood = "#94602f"
const paint = "#3f8581"
const dark_paint = "#2c6563"
const brass = "#e9c46a"

pub fn draw(brush: Brush, camera: Camera, seconds: F64) {
  draw_counter(brush, camera)
  for cupboard in kitchen.cupboards { draw_cupboard(brush, cupboard) }
  for shelf in [kitchen.jar_shelf, kitchen.sink_shelf, kitchen.spoon_shelf, kitchen.seed_shelf] {
    brush.blend(shelf, ["#e2ac6d", wood, dark_wood], corner: 6.0)
  }

  if camera.sees(kitchen.rack.left - 20.0, kitchen.sink.right + 100.0) {
    draw_rack_bars(brush)
    draw_sink(brush, seconds)
  }
}

fn draw_counter(brush: Brush, camera: Camera) {
  sink = kitchen.sink
  for (left, right) in [(room.left, sink.left), (sink.right, room.right)] {
    brush.fill(area(left, counter_top + 20.0, right, room.bottom), dark_paint)
  }

  brush.fill(area(sink.left - 1.0, sink.bottom, sink.right + 1.0, room.bottom), dark_paint)
  (first, last) = walls.visible_steps(camera, 200.0)
  for door in max(first, 0)..=min(last, 21) {
    left = F64(door) * 200.0
    is_under_sink = left < sink.right + 30.0 and left + 200.0 > sink.left - 30.0
    top = if is_under_sink { sink.bottom + 34.0 } else { counter_top + 42.0 }
    draw_door(brush, area(left + 7.0, top, left + 193.0, room.bottom - 24.0))
    brush.disc(left + if door % 2 == 0 { 181.0 } else { 19.0 }, top + 36.0, 6.0, brass)
  }

  for (left, right) in [(room.left, sink.left), (sink.right, room.right)] {
    brush.blend(
      area(left, counter_top, right, counter_top + 30.0),
      ["#e6b273", wood, wood, dark_wood],
      corner: 8.0,
    )
  }
}

fn draw_door(brush: Brush, door: Area) {
  brush.fill(door, paint, corner: 4.0)
  panel = area(door.left + 24.0, door.top + 22.0, door.right - 24.0, door.bottom - 22.0)
  brush.blend(panel, ["#316f6c", "#397b77"], corner: 3.0)
}

fn draw_cupboard(brush: Brush, cupboard: Area) {
  brush.fill(cupboard, dark_paint, corner: 8.0)
  draw_door(brush, area(cupboard.left + 8.0, 70.0, cupboard.right - 8.0, 300.0))
  draw_door(brush, area(cupboard.left + 8.0, 308.0, cupboard.right - 8.0, cupboard.bottom - 10.0))
  for y in [270.0, cupboard.bottom - 44.0] { brush.disc(cupboard.left + 20.0, y, 6.0, brass) }
}

fn draw_rack_bars(brush: Brush) {
  for bar in kitchen.rack_bars {
    brush.disc(bar.x, bar.y, kitchen.rack_bar_radius + 1.0, "#5d6b75")
    brush.disc(bar.x - 0.5, bar.y - 0.8, kitchen.rack_bar_radius - 1.5, "#dfe8ee")
    brush.disc(bar.x - 2.0, bar.y - 2.5, 2.0, "#fff")
  }
}

// The suds show which side is too slippery to climb.
fn draw_sink(brush: Brush, seconds: F64) {
  sink = kitchen.sink
  basin =
    "M{sink.left - 7.0} {sink.top + 8.0} V{sink.bottom + 7.0} H{sink.right + 7.0} V{sink.top + 8.0}"
  brush.stroke(basin, "#f4f6f4", 15.0)
  for sud in 0..22 {
    at = xy(sink.right + 5.0 - scatter(sud, 21) * 11.0, sink.top + 12.0 + F64(sud) * 5.0)
    radius = 3.0 + scatter(sud, 22) * 5.0 + (seconds * 1.5 + F64(sud)).sin() * 0.6
    brush.disc(at.x, at.y, radius, "rgb(225 243 255 / 0.7)")
    brush.ring(at, radius, "#9fcdea", 1.0)
  }
}
