// A line of advice about whatever the dough has come to.
import ./climate
import ./kitchen
import ./night { Night }
import ./shape { Shape }
import ./spoon { Spoon }

pub table Hint | words: Literal {
  steer        | "Press and hold to the right of the jar, and you'll pour out over the rim."
  eat          | "Flour makes you bigger. The basket is at the far end of the kitchen."
  squeeze      | "No bones, no problem. Push on through the rack."
  cling        | "Aim up and ahead to cling under the shelf, and cross before your grip runs out."
  soap         | "That side is soapy. Climb back up the left, and cross under the shelf."
  find_spoon   | "The gate is tied to a spoon. Go and sit in its bowl."
  leave_lump   | "Your weight lifts the gate. Leave a lump here to hold it."
  too_small    | "You're too small to spare that much. Find more flour, or fetch an old lump."
  pull_away    | "Now pull away, until the neck tears."
  too_light    | "Your lump is too light. Take it back, and find more flour."
  go_through   | "The gate is up. Go through before your lump dries."
  too_flat     | "That ring latches the gate. Warm up first, to be tall enough to reach it."
  ring         | "Stretch up to the ring to latch the gate, and you can go back for your lump."
  fetch        | "The gate is latched. Touch your lump to take it back."
  warm_up      | "Wait in the warmth by the kettle or the pot, and you'll rise tall and light."
  flame        | "The flame dries you out. Reach up, and cross under the hood."
  climb        | "You're light enough for the fridge now. Aim up its side."
  descend      | "A fall knocks the gas out. Warm up again at the toaster."
  climb_back   | "Warm up on the toaster and stretch to the shelf. Aim just above its end, and then for the spoon."
  light_above  | "Your lump is too light. Warm up on the toaster and stretch to the shelf, take it back, and find more flour."
  basket       | "There's the basket. Climb in when you're as big and as light as you want."
  nestle       | "Stay in the basket to settle down until morning."
}

// How risen dough has to be, to be sure of reaching the hood or the top of the fridge.
const light_enough = 0.85

// The same, for a ring.
const tall_enough = 0.5

// A lump that's left farther than this from the middle of a bowl can slide off its rim.
const well_seated = 48.0

pub fn hint_for(night: Night) -> Hint {
  lead = night.dough.lead()
  x = lead.center.x
  if night.nestled_ticks > 0 { return :nestle }
  if night.is_tearing() { return :pull_away }
  if kitchen.jar.has(lead.center) { return :steer }
  if x < kitchen.rack.left - 80.0 { return :eat }
  if x < kitchen.rack.right { return :squeeze }
  if kitchen.sink.has(lead.center) { return :soap }
  if x < kitchen.sink.right { return :cling }
  if x < kitchen.hood.left - 40.0 { return near_spoon(night, night.spoons[0]) else :warm_up }
  if x < kitchen.fridge.left {
    if climate.flame.has(lead.center, margin: 50.0) { return :flame }
    if lead.rise() < light_enough { return :warm_up }
    return if x < kitchen.hood.right - 60.0 { :flame } else { :climb }
  }

  if x < kitchen.fridge.right { return :descend }
  near_spoon(night, night.spoons[1]) else :basket
}

// This is none once there's nothing left to do with the spoon.
fn near_spoon(night: Night, spoon: Spoon) -> Hint? {
  (lead, shape) = (night.dough.lead(), night.dough.shape)
  has_lump = shape.lumps().any(lump => spoon.holds(night.dough.piece(lump).center))
  if spoon.is_latched {
    return if has_lump { :fetch } else { none }
  }

  if lead.center.x > spoon.gate_x {
    if not has_lump { return none }
    return if lead.rise() < tall_enough { :too_flat } else { :ring }
  }

  if spoon.holds(lead.center) and (lead.center.x - spoon.base.x).abs() < well_seated {
    return if lead.size > 2 * Int(spoon.needs) { :leave_lump } else { :too_small }
  }

  is_too_light = has_lump and left_on(spoon, shape) < spoon.needs
  is_below_shelf =
    lead.center.x >= kitchen.fridge.right and lead.center.y > kitchen.spoon_shelf.bottom
  if is_below_shelf and not spoon.is_down() {
    return if is_too_light { :light_above } else { :climb_back }
  }

  if is_too_light { return :too_light }
  if has_lump { :go_through } else { :find_spoon }
}

// The spoon's load, without any of the player's piece that still trails over the bowl.
fn left_on(spoon: Spoon, shape: Shape) -> Int {
  shape.lumps().sum(lump => Int(shape.members(lump).count(i => spoon.holds(shape.bodies[i].at))))
}
