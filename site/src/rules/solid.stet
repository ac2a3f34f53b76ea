// The things that dough can't pass through. Each is a box with rounded corners.
import ./vector { Vector, xy }

pub data Area { left: F64, top: F64, right: F64, bottom: F64 }

pub fn area(left: F64, top: F64, right: F64, bottom: F64) -> Area {
  Area { left, top, right, bottom }
}

// The smallest area that has all of some points in it, if there are any.
pub fn area_around(points: [Vector]) -> Area? {
  (xs, ys) = (points.map(point => point.x), points.map(point => point.y))
  area(try xs.min(), try ys.min(), try xs.max(), try ys.max())
}

pub fn Area.width(self) -> F64 { @right - @left }

pub fn Area.height(self) -> F64 { @bottom - @top }

pub fn Area.center(self) -> Vector { xy((@left + @right) / 2.0, (@top + @bottom) / 2.0) }

pub fn Area.has(self, point: Vector, margin: F64 = 0.0) -> Bool {
  @left - margin <= point.x <= @right + margin and @top - margin <= point.y <= @bottom + margin
}

pub data Solid {
  bounds: Area,
  corner: F64 = 5.0,
  // Dough can stand on a slick solid, but can't cling to it.
  is_slick: Bool = false,
  // A spoon's bowl keeps dough on it, in the ways that bowl.stet gives.
  is_bowl: Bool = false,
}

// How far a point is outside a solid, which is negative inside it, and the shortest way out.
pub data Clearance { distance: F64, normal: Vector }

pub fn Solid.clearance(self, point: Vector) -> Clearance {
  offset = point - @bounds.center()
  side = xy(if offset.x < 0.0 { -1.0 } else { 1.0 }, if offset.y < 0.0 { -1.0 } else { 1.0 })
  past_x = offset.x.abs() - @bounds.width() / 2.0 + @corner
  past_y = offset.y.abs() - @bounds.height() / 2.0 + @corner
  if past_x > 0.0 and past_y > 0.0 {
    from_corner = xy(past_x * side.x, past_y * side.y)
    Clearance { distance: from_corner.length() - @corner, normal: from_corner.unit() }
  } else if past_x > past_y {
    Clearance { distance: past_x - @corner, normal: xy(side.x, 0.0) }
  } else {
    Clearance { distance: past_y - @corner, normal: xy(0.0, side.y) }
  }
}

test "a point is pushed out by the nearest side or corner" {
  block = Solid { bounds: area(0.0, 0.0, 100.0, 40.0) }
  expect block.clearance(xy(50.0, -3.0)) == Clearance { distance: 3.0, normal: xy(0.0, -1.0) }
  expect block.clearance(xy(98.0, 20.0)) == Clearance { distance: -2.0, normal: xy(1.0, 0.0) }
  expect block.clearance(xy(-1.0, 43.0)) == Clearance { distance: 5.0, normal: xy(-0.6, 0.8) }
}
