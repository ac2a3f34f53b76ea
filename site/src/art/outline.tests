fn row_of(places: [F64]) -> List<Body> { places.map(x => Body { at: xy(x, 50.0), radius: 10.0 }) }

test "one blob has a round skin" {
  [skin] = loops(row_of([30.0])) else panic("there should be one loop")
  expect skin.all(point => 14.0 < point.distance_to(xy(30.0, 50.0)) < 15.5)
}

test "blobs that touch share a skin, and blobs that are apart don't" {
  expect loops(row_of([0.0, 37.0])).size == 1
  expect loops(row_of([0.0, 42.0])).size == 2
}
