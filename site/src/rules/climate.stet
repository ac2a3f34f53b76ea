// What the kitchen does to dough: warmth fills it with gas, a fall knocks the gas out, and air or
// flame dries it.
import ./day { Day }
import ./dough { Dough, Exposure }
import ./shape { Body }
import ./solid { Area, area }
import ./vector { Vector }

const by_kettle = area(2180.0, 480.0, 2350.0, 720.0)
const by_pot = area(2490.0, 480.0, 2670.0, 720.0)
const by_toaster = area(3280.0, 505.0, 3500.0, 720.0)

// The kettle is first, so that it can be left off.
const heated_places: List<Area> = [by_kettle, by_pot, by_toaster]

pub const flame = area(2370.0, 696.0, 2470.0, 720.0)

const gas_a_tick = 3

// A tick in the flame dries a blob as much as this many in still air.
pub const flame_thirst = 75

// Dough can come to a stop from this speed without losing any gas.
const safe_fall_speed = 230.0
const gas_lost_per_speed = 2.6

pub fn warm_places(day: Day) -> [Area] {
  heated_places[if day.is_kettle_hot { 0 } else { 1 }..]
}

pub fn is_warm(day: Day, at: Vector) -> Bool {
  claim result
    == (by_pot.has(at) or by_toaster.has(at) or (by_kettle.has(at) and day != :wednesday))

  warm_places(day).any(place => place.has(at))
}

// What the last tick did to each blob, given where the blobs were before it.
pub fn exposures(day: Day, dough: Dough, before: [Body]) -> List<Exposure> {
  require before.size == dough.blobs.size
  claim result.size == dough.blobs.size
  claim every i, exposure in result {
    is_gas_explained(day, exposure.gas, before[i], dough.shape.bodies[i])
      and is_thirst_explained(day, exposure.thirst, dough.shape.bodies[i], dough.shape.leads(i))
  }

  List.filled_by(dough.blobs.size, i => {
    body = dough.shape.bodies[i]
    rise = if is_warm(day, body.at) { gas_a_tick } else { 0 }
    Exposure {
      gas: rise - knock(before[i].velocity.y, body.velocity.y),
      thirst: thirst(day, flame.has(body.at), dough.shape.leads(i)),
    }
  })
}

pub spec fn warmth_at(day: Day, at: Vector) -> Int {
  if is_warm(day, at) { gas_a_tick } else { 0 }
}

// How much a tick in the open air dries a lump.
pub spec fn air_thirst(day: Day) -> Int {
  if day == :thursday { 2 } else { 1 }
}

// Whether a blob was falling fast, and has been slowed.
pub spec fn has_landed(speed_before: F64, speed_after: F64) -> Bool {
  speed_before > safe_fall_speed and speed_after < speed_before
}

// Whether it was falling faster still, and has been stopped.
spec fn has_landed_hard(speed_before: F64, speed_after: F64) -> Bool {
  speed_before >= 240.0 and speed_after <= 0.0
}

// Warmth adds gas, and nothing else does. Only a landing takes any away, and a hard one always
// does.
pub spec fn is_gas_explained(day: Day, change: Int, before: Body, after: Body) -> Bool {
  warmth = warmth_at(day, after.at)
  if change == warmth {
    not has_landed_hard(before.velocity.y, after.velocity.y)
  } else {
    change < warmth and has_landed(before.velocity.y, after.velocity.y)
  }
}

// The flame dries any blob. Away from it, the air dries a lump, and the player's piece recovers.
pub spec fn is_thirst_explained(day: Day, change: Int, body: Body, is_led: Bool) -> Bool {
  if flame.has(body.at) {
    change == flame_thirst
  } else if is_led {
    change < 0
  } else {
    change == air_thirst(day)
  }
}

// The gas that a blob loses when its downward speed drops.
fn knock(speed_before: F64, speed_after: F64) -> Int {
  claim result >= 0
  claim if result > 0 { has_landed(speed_before, speed_after) }
  claim if has_landed_hard(speed_before, speed_after) { result > 0 }

  lost = speed_before - max(speed_after, safe_fall_speed)
  (lost * gas_lost_per_speed).to_int_clamped(0, dough.full_gas)
}

// The player's piece keeps itself moist by turning over, and a lump can't.
table thirst(day: Day, is_in_flame: Bool, is_led: Bool) -> Int {
  _ | true  | _     => flame_thirst
  _ | false | true  => -12
  _ | false | false => Int(day.draft)
}
