// The kitchen clock, on which each second of play is a minute.
import ./flow { ticks_a_second }

const start_hour = 22
const hours_of_night = 8

pub const dawn = hours_of_night * 60 * ticks_a_second

// The minutes since the midnight before the night began.
pub fn minutes(ticks: Int) -> Int { start_hour * 60 + ticks / ticks_a_second }

pub fn time_of_night(ticks: Int) -> Text {
  (hour, minute) = (minutes(ticks) / 60 % 24, minutes(ticks) % 60)
  "{(hour + 11) % 12 + 1}:{minute.zero_pad(2)} {if hour < 12 { "am" } else { "pm" }}"
}

test time_of_night {
  0     => "10:00 pm"
  7199  => "11:59 pm"
  7200  => "12:00 am"
  11100 => "1:05 am"
  dawn  => "6:00 am"
}
