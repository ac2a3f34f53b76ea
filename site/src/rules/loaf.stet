// The loaf that the player's piece would make. Lumps that were left behind aren't in it.
import json { Json }
import ./dough { Dough, Grain }
import ./night { Night }

const grams_a_blob = 8

pub data Loaf {
  blobs: Int,
  rise_percent: Int,
  wholemeal: Int = 0,
  rye: Int = 0,
  seeds: Int = 0,
  is_from_basket: Bool = false,
}

pub fn bake(night: Night) -> Loaf {
  claim result.blobs == night.dough.shape.lead_size()
  claim result.wholemeal == led_with(night.dough, :wholemeal)
  claim result.rye == led_with(night.dough, :rye)
  claim result.seeds == led_with(night.dough, :seeds)
  claim result.is_from_basket == (night.ending == :in_basket)

  made_of(night.dough, night.ending == :in_basket)
}

// The loaf that the player would get by going to sleep now.
pub fn bake_now(night: Night) -> Loaf { made_of(night.dough, night.is_in_basket()) }

pub fn made_of(dough: Dough, is_from_basket: Bool) -> Loaf {
  grains = dough.shape.members(dough.shape.lead).map(i => dough.blobs[i].grain)
  Loaf {
    blobs: dough.shape.lead_size(),
    rise_percent: dough.lead().rise_percent(),
    wholemeal: grains.count(grain => grain == :wholemeal),
    rye: grains.count(grain => grain == :rye),
    seeds: grains.count(grain => grain == :seeds),
    is_from_basket,
  }
}

// What the order marks as met is what the morning would find. Nothing calls this.
pub fn sleeping_bakes_what_was_shown(night: Night) -> ProofOnly<Bool> {
  claim result

  var slept = copy night
  slept.sleep()
  (shown, baked) = (bake_now(night), bake(slept))
  proof_only(night.ending is not none or shown == baked)
}

// How many blobs of the player's piece are of one grain.
spec fn led_with(dough: Dough, grain: Grain) -> Int {
  dough.shape.members(dough.shape.lead).count(i => dough.blobs[i].grain == grain)
}

pub fn Loaf.grams(self) -> Int { @blobs * grams_a_blob }

// A dark flour gives the loaf its name once it's an eighth of the dough.
pub fn Loaf.flour(self) -> Grain {
  if max(@rye, @wholemeal) * 8 < max(@blobs, 1) {
    :white
  } else if @rye >= @wholemeal {
    :rye
  } else {
    :wholemeal
  }
}

pub fn Loaf.is_seeded(self) -> Bool { @seeds > 0 and @seeds * 16 >= @blobs }

pub fn Loaf.name(self) -> Text {
  if @blobs == 0 { return "A scattering of crackers" }
  seeded = if @is_seeded() { "seeded " } else { "" }
  "{crumb_word(@rise_percent)} {seeded}{@flour().label} {size_word(@blobs)}"
}

table crumb_word(rise_percent: Int) -> Str {
  0..=19  => "A dense"
  20..=49 => "A chewy"
  50..=74 => "A springy"
  else    => "A lofty"
}

table size_word(blobs: Int) -> Str {
  0..=24  => "roll"
  25..=59 => "cob"
  60..=89 => "boule"
  else    => "miche"
}

pub table Rosette | goal: Literal {
  tucked_in       | "Reach the basket"
  hefty           | "Weigh 720 g"
  airy            | "Rise to 75%"
}

pub fn Loaf.wins(self, rosette: Rosette) -> Bool {
  match rosette {
    :tucked_in => @is_from_basket
    :hefty => @grams() >= 720
    :airy => @rise_percent >= 75
  }
}

// What's remembered of a loaf from one night to the next.
pub data Score { name: Text, grams: Int, rosettes: Int }
Score is Json

pub fn Loaf.score(self) -> Score {
  Score { name: @name(), grams: @grams(), rosettes: Rosette.all.count(rosette => @wins(rosette)) }
}

// Rosettes count first, and then weight. In a tie, the old loaf stays.
pub fn better(best: Score?, latest: Score) -> Score {
  claim result == latest or result == best

  // A better night always sets a new record, and one that's only as good never does.
  claim result.rosettes >= latest.rosettes
  claim result.rosettes > latest.rosettes or result.grams >= latest.grams
  claim if best is some(before)
      and before.rosettes == latest.rosettes
      and before.grams == latest.grams {
    result == before
  }

  // A worse night never costs the player their record.
  claim if best is some(before) {
    result.rosettes > before.rosettes
      or (result.rosettes == before.rosettes and result.grams >= before.grams)
  }

  before = best else return latest
  if (latest.rosettes, latest.grams) > (before.rosettes, before.grams) { latest } else { before }
}
