// The nights of the baker's week, and how the kitchen differs on each.

// A night starts so many hours after the midnight before it, so 26 is two in the morning. Lumps dry
// `draft` times as fast as they do in still air.
pub table Day | title: Literal | spoons_need: (u8, u8) | is_kettle_hot: Bool | draft: u8
    | start_hour: u8 {
  monday    | "Monday"    | (12, 20) | true  | 1 | 22
  tuesday   | "Tuesday"   | (18, 28) | true  | 1 | 22
  wednesday | "Wednesday" | (12, 20) | false | 1 | 22
  thursday  | "Thursday"  | (12, 20) | true  | 2 | 22
  friday    | "Friday"    | (12, 20) | true  | 1 | 26
}

pub fn Day.is_window_open(self) -> Bool { @draft > 1 }

// Friday has no night after it.
pub fn Day.next(self) -> Day? { Day.all.get(Int(self) + 1) }

// What the player is told is different.
pub fn Day.news(self) -> Str? {
  match self {
    :monday => none
    :tuesday => "The spoons need 18 and 28 blobs."
    :wednesday => "The kettle is cold."
    :thursday => "A window is open, so lumps dry twice as fast."
    :friday => "It starts at 2 am, so you have four minutes."
  }
}
