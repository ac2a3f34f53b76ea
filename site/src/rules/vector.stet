// A point or a direction in the kitchen, with y pointing down.
pub data Vector { x: F64 = 0.0, y: F64 = 0.0 }
pub Vector is vector

pub fn xy(x: F64, y: F64) -> Vector { Vector { x, y } }

pub fn Vector.along(self, other: Vector) -> F64 { @x * other.x + @y * other.y }

pub fn Vector.length(self) -> F64 { (@x * @x + @y * @y).sqrt() }

pub fn Vector.distance_to(self, other: Vector) -> F64 { (other - self).length() }

// The same direction at a length of one. Zero has no direction, and stays zero.
pub fn Vector.unit(self) -> Vector {
  length = @length()
  if length == 0.0 { self } else { self / length }
}

pub fn Vector.limited_to(self, most: F64) -> Vector {
  length = @length()
  if length <= most { self } else { self * (most / length) }
}

// The point that is the given share of the way to `other`.
pub fn Vector.toward(self, other: Vector, share: F64) -> Vector { self + (other - self) * share }

pub fn average(points: [Vector]) -> Vector {
  var total = Vector {}
  for point in points { total += point }
  total / F64(max(points.size, 1))
}

// The number that is the given share of the way from one to another.
pub fn mix(from: F64, to: F64, share: F64) -> F64 { from + (to - from) * share }

// How far a value has come from `from` to `to`, as a share from 0 to 1.
pub fn ramp(value: F64, from: F64, to: F64) -> F64 {
  ((value - from) / (to - from)).clamp(0.0, 1.0)
}

expect xy(3.0, 4.0).limited_to(2.5) == xy(1.5, 2.0)
expect Vector {}.unit() == Vector {}
expect average([xy(0.0, 2.0), xy(4.0, 4.0)]) == xy(2.0, 3.0)
expect ramp(15.0, 20.0, 0.0) == 0.25
