import ../rules/night { night_with }
import ../rules/support/play { heap_at, rest }
import ../rules/vector { xy }

// The night of some dough that's dropped, and sleeps where it lands.
fn dropped(places: [Vector]) -> Night {
  var staged = night_with(places)
  rest(edit staged, 90)
  staged.sleep()
  staged
}

// Those of some points that never show above the loaf, in the first ten seconds of a morning.
fn missed_by_morning(staged: Night, screen: Vector, take points: List<Vector>) -> List<Vector> {
  var shot = Shot { camera: Camera.on(staged.dough.lead().center, screen) }
  for _ in 0..100 {
    shot.follow(staged, none, screen, 0.1)
    if shot.traced() == 0.0 { continue }
    (seen, loaf_top) = (shot.camera.seen(), shot.camera.to_kitchen(screen * 0.48).y)
    points.retain(point => not seen.has(point) or point.y > loaf_top)
  }

  points
}

test "the morning shows dough that fell in the sink" {
  staged = dropped(heap_at(xy(1250.0, 680.0), size: 8))
  expect missed_by_morning(staged, xy(1280.0, 720.0), [staged.dough.lead().center]) == []
}

type Pixels = Int where 320 <= it <= 3840

// Over the shelf and under it, by the window, on the fridge and by the basket.
const drops = [
  xy(1250.0, 90.0),
  xy(1250.0, 680.0),
  xy(600.0, 90.0),
  xy(2850.0, 90.0),
  xy(3880.0, 700.0),
]

test "on any screen, the morning shows all of the trail and every blob" (
  width: Pixels,
  height: Pixels,
  drop: u8,
  has_lump_in_sink: Bool,
) {
  from = drops[drop % 5]
  lump = heap_at(xy(1340.0, 840.0), size: if has_lump_in_sink and from.x == 1250.0 { 2 } else { 0 })
  staged = dropped(heap_at(from, size: 4) + lump)
  points = staged.trail.legs.flat_map(leg => leg) + staged.dough.shape.bodies.map(body => body.at)
  expect missed_by_morning(staged, xy(F64(width), F64(height)), points) == []
}
