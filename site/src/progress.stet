// The week, as the browser keeps it. It's apart from the best loaf, so damage to one spares the
// other.
import storage
import ./rules/day { Day }
import ./rules/night { Night }
import ./rules/week { Week }

live saved = storage.slot("week", Week())
pub live week = @saved.value

pub fn record(night: Night) { @saved.change(it => it.record(night)) }

// A night that was on offer is only shut if the saved week has been lost since.
pub fn open_or_latest(day: Day) -> Day {
  if @week.is_open(day) { day } else { @week.latest() }
}

pub fn night_for(wanted: Day) -> Night {
  day = open_or_latest(wanted)
  Night(day, @week.jar_for(day) else panic("an open night has a jar"))
}
