// The starter that a night begins with, and how the baker makes tomorrow's from tonight's lumps.
import json { Json }
import ./dough { Dough, Grain }

const least = 24
const most = 48

type Blobs = Int where 0 <= it <= most

// How many blobs there are of each flour.
pub data Jar { white: Blobs, wholemeal: Blobs, rye: Blobs, seeds: Blobs }
  where least <= white + wholemeal + rye + seeds <= most

Jar is Json

pub fn all_white(blobs: Blobs) -> Jar {
  require blobs >= least

  Jar { white: blobs, wholemeal: 0, rye: 0, seeds: 0 }
}

pub const mondays = all_white(36)

pub fn Jar.size(self) -> Int { @white + @wholemeal + @rye + @seeds }

pub fn Jar.blobs_of(self, grain: Grain) -> Blobs {
  match grain {
    :white => @white
    :wholemeal => @wholemeal
    :rye => @rye
    :seeds => @seeds
  }
}

// The flour of each blob, from the bottom of the jar up.
pub fn Jar.grains(self) -> List<Grain> {
  claim result.size == @size()
  claim every grain: Grain { result.count(it => it == grain) == @blobs_of(grain) }

  List.filled(@white, Grain.white)
    + List.filled(@wholemeal, Grain.wholemeal)
    + List.filled(@rye, Grain.rye)
    + List.filled(@seeds, Grain.seeds)
}

// Tomorrow's jar, and how many blobs went into the making of it.
pub data Scraping { jar: Jar, scraped: Int, fed: Int, left_to_dry: Int }

pub fn scrape(dough: Dough) -> Scraping { Scraping(lump_grains(dough)) }

// The flour of every blob that's outside the player's piece.
fn lump_grains(dough: Dough) -> List<Grain> {
  claim result.size == dough.blobs.size - dough.shape.lead_size()
  claim result == range_list(0, dough.blobs.size)
    .filter(i => not dough.shape.leads(i))
    .map(i => dough.blobs[i].grain)

  var grains = List<Grain>()
  for i, blob in dough.blobs {
    if not dough.shape.leads(i) { grains.push(blob.grain) }
  }

  grains
}

fn Scraping.new(lumps: [Grain]) -> Scraping {
  // Every blob is scraped up, and is then either kept or left to dry.
  claim result.scraped == lumps.size
  claim result.jar.size() == result.scraped - result.left_to_dry + result.fed

  // The baker only feeds up to 24, and only leaves what won't fit in 48.
  claim result.fed == max(24 - result.scraped, 0)
  claim result.left_to_dry == max(result.scraped - 48, 0)

  // No blob changes its flour, and the only new ones are white.
  claim every grain: Grain { 0 <= result.kept(grain) <= lumps.count(it => it == grain) }

  // A blob is only left to dry if the jar is full, and has none of a flour that comes after it.
  claim every grain: Grain {
    result.kept(grain) == lumps.count(it => it == grain)
      or (result.jar.size() == 48 and every other: Grain {
        place_of(other) <= place_of(grain) or result.kept(other) == 0
      })
  }

  seeds = min(lumps.count(it => it == :seeds), most)
  rye = min(lumps.count(it => it == :rye), most - seeds)
  wholemeal = min(lumps.count(it => it == :wholemeal), most - seeds - rye)
  white = min(lumps.count(it => it == :white), most - seeds - rye - wholemeal)
  kept = seeds + rye + wholemeal + white
  fed = max(least - kept, 0)
  Scraping {
    jar: Jar { white: white + fed, wholemeal, rye, seeds },
    scraped: lumps.size,
    fed,
    left_to_dry: lumps.size - kept,
  }
}

// How many of the jar's blobs of one flour came from the lumps.
spec fn Scraping.kept(self, grain: Grain) -> Int {
  @jar.blobs_of(grain) - if grain == :white { @fed } else { 0 }
}

// The order in which the baker keeps the flours.
spec fn place_of(grain: Grain) -> Int {
  match grain {
    :seeds => 1
    :rye => 2
    :wholemeal => 3
    :white => 4
  }
}
