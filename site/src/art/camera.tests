import ../rules/day { Day }
import ../rules/flour
import ../rules/kitchen { sink }

// How far up the window the hint and the lump button may reach. The page is tested against this.
pub fn most_footer_height(width: F64) -> F64 {
  if width > 704.0 { 112.0 } else { 184.0 }
}

// How far down the gauges and the order may reach. The page is tested against this.
pub fn most_header_height(width: F64) -> F64 {
  if width > 704.0 { 72.0 } else { 108.0 }
}

// The heaps on one level that are behind the hint's bar or out of the picture below it.
fn hidden_heaps(level: F64, dough: Vector, screen: Vector) -> List<flour.Heap> {
  footer = screen - xy(0.0, most_footer_height(screen.x))
  lowest_seen = Camera.on(dough, screen).to_kitchen(footer).y
  spills = Day.all.flat_map(day => flour.spills(day))
  spills.filter(heap => heap.at.y == level and heap.at.y > lowest_seen + 0.001)
}

type Along = Int where 0 <= it <= 4400
type Level = Int where 60 <= it <= 840
type Pixels = Int where 320 <= it <= 3840
type Wide = Int where 705 <= it <= 3840
type Tall = Int where 620 <= it <= 2160

// The tallest dough on the second spoon has its middle below this.
type LowLevel = Int where 380 <= it <= 840

test "in a window of any size from 705 by 620, the flour below the dough is clear of the hint" (
  width: Wide,
  height: Tall,
  x: Along,
  y: LowLevel,
) {
  screen = xy(F64(width), F64(height))
  expect hidden_heaps(counter_top, xy(F64(x), F64(y)), screen) == []

  // From the sink, either of its rims, or the shelf over it.
  by_sink = xy(sink.left - 100.0 + F64(x % 380), F64(max(y, 500)))
  expect hidden_heaps(sink.bottom, by_sink, screen) == []
}

test "on an upright phone or tablet, the flour on the counter is clear of the hint" (
  x: Along,
  y: LowLevel,
) {
  for screen in [xy(360.0, 640.0), xy(390.0, 844.0), xy(600.0, 960.0), xy(768.0, 1024.0)] {
    expect hidden_heaps(counter_top, xy(F64(x), F64(y)), screen) == []
  }
}

test "on any screen, the dough stays in view, below the gauges unless it's at the ceiling" (
  width: Pixels,
  height: Pixels,
  x: Along,
  y: Level,
) {
  dough = xy(F64(x), F64(y))
  camera = Camera.on(dough, xy(F64(width), F64(height)))
  expect camera.seen().has(dough, margin: 0.001)
  header = xy(0.0, most_header_height(F64(width)))
  expect camera.seen().top < 0.001 or dough.y - camera.to_kitchen(header).y > 20.0
}

test "in the smallest window, the view rises to keep dough clear of the order, up to the ceiling" {
  screen = xy(320.0, 320.0)
  header = xy(0.0, most_header_height(320.0))
  expect Camera.on(xy(0.0, 240.0), screen).to_kitchen(header).y < 240.0 - 20.0
  expect Camera.on(xy(0.0, 187.0), screen).seen().top < 0.001
}
