// What the kitchen does to dough: warmth fills it with gas, a fall knocks the gas out, and air or
// flame dries it.
import ./dough { Dough, Exposure }
import ./shape { Body }
import ./solid { Area, area }
import ./vector { Vector }

// By the kettle, by the stockpot and round the toaster.
pub const warm_places: List<Area> = [
  area(2180.0, 480.0, 2350.0, 720.0),
  area(2490.0, 480.0, 2670.0, 720.0),
  area(3280.0, 505.0, 3500.0, 720.0),
]

pub const flame = area(2370.0, 696.0, 2470.0, 720.0)

const gas_a_tick = 3

// Dough can come to a stop from this speed without losing any gas.
const safe_fall_speed = 230.0
const gas_lost_per_speed = 2.6

pub fn is_warm(at: Vector) -> Bool { warm_places.any(place => place.has(at)) }

// What the last tick did to each blob, given where the blobs were before it.
pub fn exposures(dough: Dough, before: [Body]) -> List<Exposure> {
  List.filled_by(dough.blobs.size, i => {
    body = dough.shape.bodies[i]
    rise = if is_warm(body.at) { gas_a_tick } else { 0 }
    Exposure {
      gas: rise - knock(before[i].velocity.y, body.velocity.y),
      thirst: thirst(flame.has(body.at), dough.shape.leads(i)),
    }
  })
}

// The gas that a blob loses when its downward speed drops.
fn knock(speed_before: F64, speed_after: F64) -> Int {
  lost = speed_before - max(speed_after, safe_fall_speed)
  (lost * gas_lost_per_speed).to_int_clamped(0, dough.full_gas)
}

// The player's piece keeps itself moist by turning over, and a lump can't.
table thirst(is_in_flame: Bool, is_led: Bool) -> Int {
  true  | _     => 75
  false | true  => -12
  false | false => 1
}
