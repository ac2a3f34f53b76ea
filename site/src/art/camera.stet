// Which part of the kitchen is on the screen.
import ../rules/kitchen { counter_top, fridge, room, sink }
import ../rules/solid { Area, area }
import ../rules/vector { Vector, mix, ramp, xy }

// The screen's size is in CSS pixels, and the zoom is in those pixels to a kitchen unit.
pub data Camera { center: Vector, zoom: F64, screen: Vector }

// How many pixels the gauges take up with the order, and the hint with the lump button, as
// style.css lays them out.
fn header_height(screen: Vector) -> F64 {
  if screen.x > 704.0 { 72.0 } else { 108.0 }
}

fn footer_height(screen: Vector) -> F64 {
  if screen.x > 704.0 { 112.0 } else { 184.0 }
}

// How far the dough stands above its middle.
const dough_height = 60.0

// A close view of a point, which leans toward the counter and never shows past the kitchen's walls.
pub fn Camera.on(point: Vector, screen: Vector) -> Camera {
  zoom = max(min(screen.y / 580.0, screen.x / 520.0), screen.y / room.height())
  half = screen / (2.0 * zoom)
  x = max(min(point.x, room.right - half.x), half.x)
  leaning = mix(point.y, counter_top, 0.4) - 110.0

  // The view drops until the flour below is clear of the hint, but keeps the dough under the
  // gauges. From as high as the top of the fridge, the counter is too far down to show.
  floor = mix(counter_top, sink.bottom, ramp((point.x - sink.center().x).abs(), 400.0, 200.0))
  clear = floor + footer_height(screen) / zoom - half.y
  lowest = point.y - dough_height - header_height(screen) / zoom + half.y
  drop = max(min(clear, lowest) - leaning, 0.0) * ramp(point.y, fridge.top, fridge.top + 50.0)

  // In a small window, even leaning could put the dough behind the order.
  y = max(min(min(leaning + drop, lowest + dough_height / 2.0), room.bottom - half.y), half.y)
  Camera { center: xy(x, y), zoom, screen }
}

// In the morning the loaf takes up the rest of the screen, as style.css says.
const morning_share = 0.48

// How much of the kitchen shows beyond each end of the trail, and at least how much above and
// below.
const margin = 240.0
const headroom = 40.0

// A wide view of part of the kitchen, in the top of the screen. It has that part's whole height. If
// it's too long to show at once, it shows a stretch that's the given share of the way along.
pub fn Camera.survey(shown: Area, along: F64, screen: Vector) -> Camera {
  height = screen.y * morning_share
  widest = max(height / 880.0, screen.x / room.width())
  closest = height / (shown.height() + 2.0 * headroom)
  zoom = min(max(min(screen.x / (shown.width() + 2.0 * margin), height / 560.0), widest), closest)
  half = screen.x / (2.0 * zoom)
  spare = max(shown.width() / 2.0 + margin - half, 0.0)
  x = shown.center().x + mix(-spare, spare, along)
  bottom = max(min(900.0, 620.0 + 0.3 * height / zoom), shown.bottom + headroom)
  top = min(bottom - height / zoom, shown.top - headroom)
  center = xy(max(min(x, room.right - half), half), top + screen.y / (2.0 * zoom))
  Camera { center, zoom, screen }
}

// Glides part of the way to another view. Zooms blend by how much they show, so that a point
// that's in both views stays on the screen.
pub fn Camera.toward(self, other: Camera, share: F64) -> Camera {
  zoom = 1.0 / (1.0 / @zoom + (1.0 / other.zoom - 1.0 / @zoom) * share)
  Camera { center: @center.toward(other.center, share), zoom, screen: other.screen }
}

pub fn Camera.to_kitchen(self, pixel: Vector) -> Vector {
  @center + (pixel - @screen / 2.0) / @zoom
}

pub fn Camera.seen(self) -> Area {
  (from, to) = (@to_kitchen(Vector {}), @to_kitchen(@screen))
  area(from.x, from.y, to.x, to.y)
}

// Whether any of the kitchen between two distances from its left wall is on the screen.
pub fn Camera.sees(self, left: F64, right: F64) -> Bool {
  seen = @seen()
  left <= seen.right and seen.left <= right
}

test "the view stays inside the room on any screen" {
  screen = each(xy(1280.0, 720.0), xy(390.0, 844.0), xy(2560.0, 700.0))
  seen = Camera.on(each(xy(0.0, 0.0), xy(4400.0, 1000.0)), screen).seen()
  expect room.has(xy(seen.left, seen.top), margin: 0.01)
  expect room.has(xy(seen.right, seen.bottom), margin: 0.01)
}

test "a pixel is mapped to the place that it shows" {
  camera = Camera { center: xy(1000.0, 500.0), zoom: 2.0, screen: xy(800.0, 600.0) }
  expect camera.to_kitchen(xy(500.0, 100.0)) == xy(1050.0, 400.0)
}

test "the morning shows both ends of the trail on any screen" {
  screen = each(xy(1280.0, 720.0), xy(390.0, 844.0), xy(2560.0, 700.0))
  trail = area(190.0, 490.0, 4090.0, 690.0)
  expect Camera.survey(trail, 0.0, screen).seen().has(xy(190.0, 490.0))
  expect Camera.survey(trail, 1.0, screen).seen().has(xy(4090.0, 690.0))
}
