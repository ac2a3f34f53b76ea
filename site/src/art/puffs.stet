// Short-lived puffs of flour, gas and smoke.
import ../rules/night { Event, Happening }
import ../rules/vector { Vector, xy }
import ./brush { Brush, scatter }

const lifetime = 0.9

pub data Puff { what: Happening, at: Vector, velocity: Vector, age: F64 = 0.0 }

table count_for(what: Happening) -> Int {
  :ate     => 3
  :landed  => 1
  :dried   => 3
  :latched => 12
  else     => 0
}

// The salt only has to differ from one event to the next.
pub fn puffs_for(event: Event, salt: Int) -> List<Puff> {
  List.filled_by(count_for(event.what), i => Puff {
    what: event.what,
    at: event.at,
    velocity: xy((scatter(i, salt) - 0.5) * 190.0, -30.0 - scatter(i, salt + 1) * 110.0),
  })
}

pub fn drift(edit puffs: List<Puff>, seconds: F64) {
  for edit puff in puffs {
    puff.at += puff.velocity * seconds * (1.0 - puff.age / lifetime)
    puff.age += seconds
  }

  puffs.retain(puff => puff.age < lifetime)
}

pub fn draw(brush: Brush, puff: Puff) {
  (at, age) = (puff.at, puff.age / lifetime)
  brush.faded(1.0 - age, () => match puff.what {
    :landed => brush.ring(at, 2.0 + age * 7.0, "#fff6e0", 1.3)
    :dried => brush.disc(at.x, at.y, 3.0 + age * 9.0, "rgb(120 100 90 / 0.6)")
    :latched => brush.disc(at.x, at.y, 2.5, "#ffd45e")
    else => brush.disc(at.x, at.y, 1.5 + age * 3.5, "rgb(255 255 255 / 0.7)")
  })
}

test "puffs fade away" {
  var puffs = puffs_for(Event { what: :ate, at: Vector {} }, 1)
  drift(edit puffs, 0.5)
  expect puffs.size == 3 and puffs.all(puff => puff.at.y < 0.0)
  drift(edit puffs, 0.5)
  expect puffs.is_empty()
}
