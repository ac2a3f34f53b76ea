import ../rules/night { heap_at, night_with }
import ../rules/vector { xy }

// The night of some dough that's dropped from a point, and sleeps where it lands.
fn dropped_from(x: F64, y: F64) -> Night {
  var staged = night_with(heap_at(x, y, size: 8))
  for _ in 0..90 { _ = staged.step(none) }
  staged.sleep()
  staged
}

// Those of some points that never show above the loaf, in the first ten seconds of a morning.
fn missed_by_morning(staged: Night, screen: Vector, take points: List<Vector>) -> List<Vector> {
  var shot = Shot { camera: Camera.on(staged.dough.lead().center, screen) }
  for _ in 0..100 {
    shot.follow(staged, none, screen, 0.1)
    if shot.traced() == 0.0 { continue }
    (seen, loaf_top) = (shot.camera.seen(), shot.camera.to_kitchen(screen * 0.48).y)
    points.retain(point => not seen.has(point) or point.y > loaf_top)
  }

  points
}

test "the morning shows dough that fell in the sink" {
  staged = dropped_from(1250.0, 680.0)
  expect missed_by_morning(staged, xy(1280.0, 720.0), [staged.dough.lead().center]) == []
}
