// The skin round a piece of dough. Each blob spreads a soft field about itself, and the skin runs
// where the fields add up to a half. It's traced by marching squares.
import ../rules/shape { Body }
import ../rules/vector { Vector, xy }

const cell = 4.0
const level = 0.5

// With this spread, two blobs look joined at about the distance where they touch.
const spread = 2.8

data Field { origin: Vector, columns: Int, rows: Int, values: List<F64> }

// One closed loop round the outside, and one more for each hole.
pub fn loops(bodies: [Body]) -> List<List<Vector>> {
  if bodies.is_empty() { return [] }
  field = Field(bodies)
  var next_edge = field.crossings(), found = List<List<Vector>>()
  for start in 0..next_edge.size {
    if next_edge[start] is none { continue }
    var points = List<Vector>(), edge: Int = start
    while next_edge[edge].take() is some(next) {
      points.push(field.point_on(edge))
      edge = next
    }

    found.push(smoothed(smoothed(points)))
  }

  found
}

fn Field.new(bodies: [Body]) -> Field {
  border = (bodies.map(body => body.radius).max() else 0.0) * spread + 2.0 * cell
  (xs, ys) = (bodies.map(body => body.at.x), bodies.map(body => body.at.y))
  origin = xy((xs.min() else 0.0) - border, (ys.min() else 0.0) - border)
  columns = cells((xs.max() else 0.0) + border - origin.x) + 1
  rows = cells((ys.max() else 0.0) + border - origin.y) + 1
  var field = Field { origin, columns, rows, values: List.filled(columns * rows, 0.0) }
  for body in bodies { field.add(body.at - origin, body.radius * spread) }
  field
}

fn cells(distance: F64) -> Int { (distance / cell).to_int_clamped() }

fn Field.add(edit self, at: Vector, radius: F64) {
  for row in cells(at.y - radius)..=cells(at.y + radius) {
    for column in cells(at.x - radius)..=cells(at.x + radius) {
      (dx, dy) = (F64(column) * cell - at.x, F64(row) * cell - at.y)
      nearness = 1.0 - (dx * dx + dy * dy) / (radius * radius)
      if nearness > 0.0 { @values[row * @columns + column] += nearness * nearness }
    }
  }
}

// For each edge of the grid that the skin crosses, the edge that it crosses next. Grid point n has
// edge 2n on its right and edge 2n + 1 below it.
fn Field.crossings(self) -> List<Int?> {
  var next_edge = List<Int?>.filled(@values.size * 2, none)
  for row in 0..@rows - 1 {
    for column in 0..@columns - 1 {
      n = row * @columns + column
      corners = [n, n + 1, n + 1 + @columns, n + @columns]
      inside = corners.count(corner => @values[corner] > level)
      if inside == 0 or inside == 4 { continue }

      // Going clockwise round the cell, each way out of the dough is joined to the next way in.
      edges = [2 * n, 2 * (n + 1) + 1, 2 * (n + @columns), 2 * n + 1]
      for side in 0..4 {
        if @values[corners[side]] <= level or @values[corners[(side + 1) % 4]] > level { continue }
        var entry = (side + 1) % 4
        while @values[corners[(entry + 1) % 4]] <= level { entry = (entry + 1) % 4 }
        next_edge[edges[side]] = edges[entry]
      }
    }
  }

  next_edge
}

fn Field.point_on(self, edge: Int) -> Vector {
  from = edge / 2
  (to, way) = if edge % 2 == 0 { (from + 1, xy(1.0, 0.0)) } else { (from + @columns, xy(0.0, 1.0)) }
  share = (level - @values[from]) / (@values[to] - @values[from])
  @origin + (xy(F64(from % @columns), F64(from / @columns)) + way * share) * cell
}

fn smoothed(points: [Vector]) -> List<Vector> {
  size = points.size
  List.filled_by(
    size,
    i => (points[(i + size - 1) % size] + points[i] + points[(i + 1) % size]) / 3.0,
  )
}
