// A line of advice about whatever the dough has come to.
import ./climate
import ./dough { Piece }
import ./kitchen
import ./loaf
import ./night { Night }
import ./order { Part }
import ./shape { Shape }
import ./spoon { Spoon }
import ./vector { Vector }

pub table Hint   | words: Literal {
  steer          | "Press and hold to the right of the jar, and you'll pour out over the rim."
  eat            | "Flour makes you bigger. The basket is at the far end of the kitchen."
  squeeze        | "No bones, no problem. Push on through the rack."
  cling          | "Aim up and ahead to cling under the shelf, and cross before your grip runs out."
  soap           | "That side is soapy. Climb back up the left, and cross under the shelf."
  find_spoon     | "The gate is tied to a spoon. Go and sit in its bowl."
  leave_lump     | "Your weight lifts the gate. Leave a lump here to hold it."
  too_small      | "You're too small to spare that much. Find more flour, or fetch an old lump."
  pull_away      | "Now pull away, until the neck tears."
  too_light      | "Your lump is too light. Take it back, and find more flour."
  go_through     | "The gate is up. Go through before your lump dries."
  too_flat       | "That ring latches the gate. Warm up first, to be tall enough to reach it."
  flat_and_cold  | "That ring latches the gate. Warm up first by the pot, past the flame, to be tall enough to reach it."
  ring           | "Stretch up to the ring to latch the gate, and you can go back for your lump."
  fetch          | "The gate is latched. Touch your lump to take it back."
  warm_up        | "Wait in the warmth by the kettle or the pot, and you'll rise tall and light."
  dash           | "The kettle is cold. Dash through the flame, which will cost some blobs, and warm up by the pot."
  by_the_pot     | "Wait in the warmth by the pot, and you'll rise tall and light."
  flame          | "The flame dries you out. Reach up, and cross under the hood."
  climb          | "You're light enough for the fridge now. Aim up its side."
  descend        | "A fall knocks the gas out. Warm up again at the toaster."
  stay_dense     | "A fall knocks the gas out, as the order asks. You can leap off the bread bin later for more."
  climb_back     | "Warm up on the toaster and stretch to the shelf. Aim just above its end, and then for the spoon."
  light_above    | "Your lump is too light. Warm up on the toaster and stretch to the shelf, take it back, and find more flour."
  basket         | "There's the basket. Climb in when you're as big and as light as you want."
  check_order    | "There's the basket. Climb in when you meet the rest of the order."
  leap           | "You're too risen. Climb the bread bin, and leap back off it, aiming high, until you're dense."
  nestle         | "Stay in the basket to settle down until morning."
  not_as_ordered | "Staying here will miss the order. Climb out, or let go to settle down until morning."
  too_risen      | "You're too risen, so staying will miss the order. Climb the bread bin and leap off, or let go to settle."
}

// How risen dough has to be, to be sure of reaching the hood or the top of the fridge.
const light_enough = 0.85

// The same, for a ring.
const tall_enough = 0.5

// A lump that's left farther than this from the middle of a bowl can slide off its rim.
const well_seated = 48.0

// Dough whose middle is this near the flame may have its edge in it.
const flame_margin = 50.0

// The hints about the rack and the stove begin this far before the rack and the hood.
const before_the_rack = 80.0
const before_the_hood = 40.0

// Risen dough that's this near the hood's far end has crossed the flame.
const end_of_the_hood = 60.0

const past_the_last_ring = 3830.0

// The parts of the kitchen that have their own hints, from left to right.
type Stretch =
  | jar
  | counter
  | rack
  | sink
  | over_the_sink
  | first_gate
  | stove
  | fridge
  | second_gate

pub fn hint_for(night: Night) -> Hint {
  // Only one hint sends the player to the kettle, and never when it's cold.
  claim night.day != :wednesday or result != :warm_up

  // The player is never told to settle down in a loaf that would miss the order.
  claim result != :nestle or order.is_filled(night.day, loaf.bake_now(night))

  // In the basket with such a loaf, they're always warned, and told how to settle all the same.
  claim if loaf.bake_now(night).is_from_basket
      and not order.is_filled(night.day, loaf.bake_now(night)) {
    result.words.contains("miss the order") and result.words.contains("let go to settle")
  }

  lead = night.dough.lead()
  missed = order.missed(night.day, loaf.bake_now(night))

  // The first of these that applies wins.
  if night.is_in_basket() { return in_the_basket(missed) }
  if night.is_tearing() { return :pull_away }
  if missed.has(:dense) and lead.center.x > past_the_last_ring { return :leap }
  usual = on_the_way(night, lead)
  if night.day.is_kettle_hot { usual } else { with_a_cold_kettle(usual, lead) }
}

fn in_the_basket(missed: [Part]) -> Hint {
  if missed.is_empty() { return :nestle }
  if missed.has(:dense) { :too_risen } else { :not_as_ordered }
}

fn stretch_at(at: Vector) -> Stretch {
  if kitchen.jar.has(at) { return :jar }
  if at.x < kitchen.rack.left - before_the_rack { return :counter }
  if at.x < kitchen.rack.right { return :rack }
  if kitchen.sink.has(at) { return :sink }
  if at.x < kitchen.sink.right { return :over_the_sink }
  if at.x < kitchen.hood.left - before_the_hood { return :first_gate }
  if at.x < kitchen.fridge.left { return :stove }
  if at.x < kitchen.fridge.right { :fridge } else { :second_gate }
}

// The hint for where the dough is, as long as the kettle is hot.
fn on_the_way(night: Night, lead: Piece) -> Hint {
  match stretch_at(lead.center) {
    :jar => :steer
    :counter => :eat
    :rack => :squeeze
    :sink => :soap
    :over_the_sink => :cling
    :first_gate => near_spoon(night, night.spoons[0]) else :warm_up
    :stove => near_stove(lead)
    :fridge => if order.parts(night.day).has(:dense) { :stay_dense } else { :descend }
    :second_gate => {
      is_below_shelf = lead.center.y > kitchen.spoon_shelf.bottom
      near_spoon(night, night.spoons[1], is_below_shelf: is_below_shelf)
        else (if night.day == :monday { :basket } else { :check_order })
    }
  }
}

// With the kettle cold, the first warmth is by the pot, past the flame. Dough that's light
// enough already is only told how to cross it.
fn with_a_cold_kettle(usual: Hint, lead: Piece) -> Hint {
  is_past_the_flame = lead.center.x > climate.flame.right + flame_margin
  to_the_pot = if is_past_the_flame { Hint.by_the_pot } else { Hint.dash }
  match usual {
    :too_flat if stretch_at(lead.center) == :first_gate => :flat_and_cold
    :warm_up | :flame if lead.rise() < light_enough => to_the_pot
    :warm_up => :flame
    else => usual
  }
}

fn near_stove(lead: Piece) -> Hint {
  if climate.flame.has(lead.center, margin: flame_margin) { return :flame }
  if lead.rise() < light_enough { return :warm_up }
  if lead.center.x < kitchen.hood.right - end_of_the_hood { :flame } else { :climb }
}

// This is none once there's nothing left to do with the spoon. Only one that's on a shelf can have
// the dough below it.
fn near_spoon(night: Night, spoon: Spoon, is_below_shelf: Bool = false) -> Hint? {
  (lead, shape) = (night.dough.lead(), night.dough.shape)
  has_lump = shape.lumps().any(lump => spoon.holds(night.dough.piece(lump).center))
  if spoon.is_latched {
    return if has_lump { :fetch } else { none }
  }

  if lead.center.x > spoon.gate_x {
    if not has_lump { return none }
    return if lead.rise() >= tall_enough { :ring } else { :too_flat }
  }

  if spoon.holds(lead.center) and (lead.center.x - spoon.base.x).abs() < well_seated {
    return if lead.size > 2 * Int(spoon.needs) { :leave_lump } else { :too_small }
  }

  is_too_light = has_lump and left_on(spoon, shape) < spoon.needs
  if is_below_shelf and not spoon.is_down() {
    return if is_too_light { :light_above } else { :climb_back }
  }

  if is_too_light { return :too_light }
  if has_lump { :go_through } else { :find_spoon }
}

// The spoon's load, without any of the player's piece that still trails over the bowl.
fn left_on(spoon: Spoon, shape: Shape) -> Int {
  shape.lumps().sum(lump => Int(shape.members(lump).count(i => spoon.holds(shape.bodies[i].at))))
}
