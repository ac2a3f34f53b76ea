// How far the player has come through the week, and what a morning does to that.
import json { Json }
import ./day { Day }
import ./jar { Jar, Scraping }
import ./loaf
import ./night { Night }
import ./order

// A night is open if it has a jar, which it only gets when the order before it is filled. So the
// jars also say which orders have been filled, apart from Friday's.
pub type Week {
  // From Tuesday's on.
  jars: List<Jar>,
  is_finished: Bool,
}
  claim @jars.size <= 4
  claim @jars.size == 4 or not @is_finished

pub Week is Json

pub fn Week.new() -> Week {
  claim every day: Day {
    result.is_open(day) == (day == :monday) and not result.has_filled(day)
  }

  Week { jars: [], is_finished: false }
}

pub fn Week.jar_for(self, day: Day) -> Jar? {
  claim day != :monday or result == Jar { white: 36, wholemeal: 0, rye: 0, seeds: 0 }

  if day == :monday { jar.mondays } else { @jars.get(Int(day) - 1) }
}

pub fn Week.is_open(self, day: Day) -> Bool { @jar_for(day) is not none }

pub fn Week.has_filled(self, day: Day) -> Bool {
  if day.next() is some(next) { @is_open(next) } else { @is_finished }
}

pub fn Week.latest(self) -> Day {
  claim every day: Day { @is_open(day) == (Int(day) <= Int(result)) }

  Day.all[@jars.size]
}

// Takes note of a night that has ended. If it isn't open, the saved week was lost while it was
// being played, and it counts for nothing.
pub fn Week.record(edit self, night: Night) {
  spec counts = old @is_open(night.day) and is_filled(night)

  // Filling an order marks it, and sets the next night's jar. Nothing else changes.
  claim every day: Day {
    @has_filled(day) == (old @has_filled(day) or (counts and day == night.day))
  }

  claim every day: Day {
    if counts and night.day.next() == day {
      @jar_for(day) == jar.scrape(night.dough).jar
    } else {
      @jar_for(day) == old @jar_for(day)
    }
  }

  // However a night goes, the player never loses one that was open, or an order that they filled.
  claim every day: Day { @is_open(day) or not old @is_open(day) }
  claim every day: Day { @has_filled(day) or not old @has_filled(day) }

  if not @is_open(night.day) or not is_filled(night) { return }
  if night.day == :friday {
    @is_finished = true
  } else if Int(night.day) < @jars.size {
    @jars[Int(night.day)] = jar.scrape(night.dough).jar
  } else {
    @jars.push(jar.scrape(night.dough).jar)
  }
}

pub fn is_filled(night: Night) -> Bool { order.is_filled(night.day, loaf.bake(night)) }

// The night that the morning offers after this one.
pub fn suggestion(night: Night) -> Day {
  if is_filled(night) { night.day.next() else :monday } else { night.day }
}

// What the baker makes of the lumps, on a morning that sets a jar.
pub fn scraping_after(night: Night) -> Scraping? {
  claim (result is not none) == (is_filled(night) and night.day != :friday)
  claim if result is some(scraping) { scraping == jar.scrape(night.dough) }

  // Every blob that the night had is baked, kept or dried, and only the baker's feeding is new.
  claim if result is some(scraping) {
    night.dough.started + night.dough.fed + scraping.fed
      == loaf.bake(night).blobs + scraping.jar.size() + night.crusts.size + scraping.left_to_dry
  }

  if is_filled(night) and night.day != :friday { jar.scrape(night.dough) } else { none }
}

// A reload finds the week just as it was saved.
pub proof fn reads_back(week: Week) { claim json.try_decode<Week>(json.encode(week)) == week }
