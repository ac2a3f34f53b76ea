import ./solid { area }
import ./vector { xy }

const floor = Solid { bounds: area(-2000.0, 0.0, 2000.0, 200.0) }

// Some dough in a room of its own.
data Trial { dough: Dough, solids: List<Solid>, hold: Hold = Hold {}, ticks: Int = 0 }

// Forty blobs, left to settle on whatever is at the origin.
fn settled(take solids: List<Solid>, gas: dough.Gas = 0, size: Size = 40) -> Trial {
  places = List.filled_by(size, i => xy(F64(i % 10) * 13.0 - 58.0, F64(i / 10) * -13.0 - 8.0))
  var trial = Trial { dough: Dough(places, gas), solids }
  trial.draw(0.0, 0.0, 1.0)
  trial
}

fn Trial.draw(edit self, x: F64, y: F64, seconds: F64) {
  for _ in 0..(seconds * 60.0).to_int_clamped() {
    advance(edit @dough, edit @hold, xy(x, y).limited_to(1.0), @solids, @ticks)
    @ticks += 1
  }
}

fn Trial.center(self) -> Vector { @dough.lead().center }

fn Trial.height(self) -> F64 { -(@dough.shape.bodies.map(body => body.at.y).min() else 0.0) }

fn Trial.is_whole(self) -> Bool { @dough.shape.lumps().is_empty() }

fn block(left: F64, top: F64, right: F64, bottom: F64) -> Solid {
  Solid { bounds: area(left, top, right, bottom) }
}

test "dough that's left alone stays in one heap, where it is" {
  var trial = settled([floor], gas: each(0, 1000))
  trial.draw(0.0, 0.0, 3.0)
  expect trial.is_whole() and trial.center().x.abs() < 10.0
}

test "it crawls the way that it's drawn" {
  way = each(-1.0, 1.0)
  var trial = settled([floor])
  trial.draw(way, 0.0, 2.0)
  expect trial.is_whole() and 200.0 < trial.center().x * way < 300.0
}

test "risen dough stands about twice as tall as flat dough, and neither can fly" {
  var flat = settled([floor]), risen = settled([floor], gas: 1000)
  flat.draw(0.0, -1.0, 3.0)
  risen.draw(0.0, -1.0, 3.0)
  expect 60.0 < flat.height() < 95.0 and 150.0 < risen.height() < 200.0
  expect flat.hold.footing.is_standing and risen.hold.footing.is_standing
}

test "it pours over an edge" {
  var trial = settled([block(-200.0, 0.0, 100.0, 20.0), block(-900.0, 200.0, 900.0, 300.0)])
  var longest = 0.0
  for _ in 0..25 {
    trial.draw(1.0, 0.0, 0.1)
    if trial.hold.footing.is_standing { longest = max(longest, trial.dough.lead().height) }
  }

  // It hangs from the edge in a tongue, instead of toppling off in a ball.
  expect longest > 70.0
  expect trial.is_whole() and 170.0 < trial.center().y < 200.0
}

test "it pours over a low step without being told to climb" {
  var trial = settled([floor, block(120.0, -60.0, 160.0, 50.0)])
  trial.draw(1.0, 0.0, 4.0)
  expect trial.center().x > 200.0 and trial.dough.lead().size >= 38
}

test "it squeezes between bars that are closer together than it is tall" {
  bars = [-36.0, -79.0, -122.0, -165.0].map(y => Solid {
    bounds: area(150.0, y - 7.0, 164.0, y + 7.0),
    corner: 7.0,
    is_slick: true,
  })

  var trial = settled(bars + [floor], gas: 1000)
  expect trial.height() > 50.0
  trial.draw(1.0, 0.0, 4.0)
  expect trial.center().x > 250.0 and trial.dough.lead().size >= 38
}

test "it clings under a shelf, but only briefly" {
  var trial = settled([block(-200.0, 0.0, 60.0, 900.0), block(-200.0, -85.0, 900.0, -65.0)])
  trial.draw(0.0, -1.0, 1.0)
  trial.draw(1.0, -0.3, 2.0)
  expect trial.center().x > 180.0 and trial.center().y < -30.0
  trial.draw(1.0, -0.3, 2.0)
  expect trial.center().y > 50.0 and trial.hold.grip == 0.0
}

// The highest that dough gets in five seconds of trying to go up a wall.
fn best_climb(gas: dough.Gas, is_slick: Bool = false) -> F64 {
  var trial = settled([floor, Solid { ..block(90.0, -900.0, 300.0, 50.0), is_slick }], gas: gas)
  var best = 0.0
  for _ in 0..20 {
    trial.draw(1.0, -1.0, 0.25)
    best = max(best, -trial.center().y)
  }

  best
}

test "light dough climbs much higher than flat dough, and none climbs a slick wall" {
  expect 170.0 < best_climb(0) < 260.0
  expect best_climb(1000) > 480.0
  expect best_climb(1000, is_slick: true) < 120.0
}

test "a neck tears when the rest pulls away from planted blobs" {
  var trial = settled([floor])
  by_x = List.filled_by(40, i => Int(i)).sorted_by(i => trial.dough.shape.bodies[i].at.x)
  trial.dough.plant(by_x[..12])
  trial.draw(1.0, 0.0, 2.0)
  expect trial.dough.shape.lumps().size == 1 and 25 <= trial.dough.lead().size <= 28
}
