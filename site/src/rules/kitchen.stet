// Where everything in the kitchen is, from the jar on the left to the basket on the right. The
// pictures are drawn from these same areas.
import ./solid { Area, Solid, area }
import ./vector { Vector, xy }

pub const room = area(0.0, 0.0, 4400.0, 1000.0)
pub const counter_top = 720.0
pub const ceiling = 60.0

pub const jar_shelf = area(-50.0, 520.0, 410.0, 540.0)
pub const pasta_tin = area(-50.0, 350.0, 114.0, 530.0)
pub const jar = area(112.0, 410.0, 268.0, 520.0)
pub const jar_inside = area(130.0, 410.0, 250.0, 510.0)

pub const rack = area(780.0, 540.0, 990.0, 720.0)
pub const rack_bar_radius = 7.0

pub const bowls = area(1060.0, 636.0, 1170.0, 730.0)
pub const sink = area(1195.0, 720.0, 1375.0, 840.0)
pub const sink_shelf = area(1020.0, 574.0, 1470.0, 594.0)
pub const cookbooks = area(1020.0, 480.0, 1092.0, 584.0)

pub const hood = area(2190.0, 0.0, 2560.0, 578.0)
pub const fridge = area(2730.0, 330.0, 2980.0, 740.0)
pub const spoon_shelf = area(2970.0, 480.0, 3340.0, 500.0)
pub const seed_shelf = area(3230.0, 330.0, 3400.0, 350.0)
pub const toaster = area(3320.0, 622.0, 3450.0, 740.0)

pub const basket = area(3960.0, 660.0, 4220.0, 720.0)
pub const basket_inside = area(4000.0, 640.0, 4202.0, 720.0)
pub const bread_bin = area(4202.0, 590.0, 4450.0, 740.0)

pub const cupboards: List<Area> = [
  area(740.0, 0.0, 1030.0, 545.0),
  area(1880.0, 0.0, 2060.0, 560.0),
  area(3630.0, 0.0, 3790.0, 560.0),
]

// The rack's bars run toward the viewer, so from the side they're two columns of dots.
pub const rack_bars: List<Vector> =
  [rack.left, rack.right].flat_map(x => [xy(x, 683.0), xy(x, 639.0), xy(x, 595.0)])

pub const solids: List<Solid> = walls() + counters() + furniture() + rack_bars.map(bar)

// Where something that's dropped from a point comes to rest.
pub fn ground_below(at: Vector) -> Vector {
  below = solids.filter(it => it.bounds.left <= at.x <= it.bounds.right and it.bounds.top >= at.y)
  xy(at.x, below.map(it => it.bounds.top).min() else at.y)
}

expect ground_below(xy(300.0, 100.0)) == xy(300.0, 520.0)
expect ground_below(xy(300.0, 600.0)) == xy(300.0, 720.0)
expect ground_below(xy(1300.0, 700.0)) == xy(1300.0, 840.0)

// Whether a point is on something that never moves, unlike a spoon or a gate.
pub fn is_fixed(at: Vector) -> Bool { solids.any(it => it.bounds.has(at, margin: 1.0)) }

// Where the starter's blobs are when the night begins.
pub fn jar_places(blobs: Size) -> List<Vector> {
  List.filled_by(
    blobs,
    i => xy(140.0 + F64(i % 8) * 14.0 + F64(i / 8 % 2) * 3.0, 503.0 - F64(i / 8) * 12.5),
  )
}

fn walls() -> List<Solid> {
  [
    area(-200.0, -200.0, room.left, room.bottom),
    area(room.right, -200.0, room.right + 200.0, room.bottom),
    area(-200.0, -200.0, room.right + 200.0, ceiling),
  ].map(bounds => Solid { bounds, is_slick: true })
}

// The far side of the sink is soapy, so the only way on is under the shelf.
fn counters() -> List<Solid> {
  [
    Solid { bounds: area(-200.0, counter_top, sink.left, room.bottom), corner: 12.0 },
    Solid { bounds: area(sink.left - 50.0, sink.bottom, sink.right + 50.0, room.bottom) },
    Solid {
      bounds: area(sink.right, counter_top, room.right + 200.0, room.bottom),
      corner: 12.0,
      is_slick: true,
    },
  ]
}

fn furniture() -> List<Solid> {
  jar_glass = [
    area(jar.left - 20.0, jar.top, jar_inside.left, jar.bottom + 10.0),
    area(jar_inside.right, jar.top, jar.right, jar.bottom + 10.0),
    area(jar.left, jar_inside.bottom, jar.right, jar.bottom + 10.0),
  ]

  basket_side = area(basket.left, basket.top, basket.left + 18.0, basket.bottom + 20.0)
  shelves = [jar_shelf, sink_shelf, spoon_shelf, seed_shelf]
  square = cupboards + jar_glass + shelves + [pasta_tin, bowls, cookbooks, hood, basket_side]
  rounded = [fridge, toaster, bread_bin]
  square.map(bounds => Solid { bounds, corner: 8.0 })
    + rounded.map(bounds => Solid { bounds, corner: 20.0 })
}

fn bar(at: Vector) -> Solid {
  radius = rack_bar_radius
  bounds = area(at.x - radius, at.y - radius, at.x + radius, at.y + radius)
  Solid { bounds, corner: radius, is_slick: true }
}
