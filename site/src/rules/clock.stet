// The kitchen clock, on which each second of play is a minute.
import ./day { Day }
import ./flow { ticks_a_second }

// Six in the morning, in hours since the midnight before the night began.
const dawn_hour = 30

// How many ticks a night lasts.
pub fn dawn(day: Day) -> Int {
  claim result == ticks_a_second * 60 * if day == :friday { 4 } else { 8 }

  (dawn_hour - Int(day.start_hour)) * 60 * ticks_a_second
}

// The minutes since the midnight before the night began.
pub fn minutes(day: Day, ticks: Int) -> Int { Int(day.start_hour) * 60 + ticks / ticks_a_second }

pub fn time_of_night(day: Day, ticks: Int) -> Text {
  (hour, minute) = (minutes(day, ticks) / 60 % 24, minutes(day, ticks) % 60)
  "{(hour + 11) % 12 + 1}:{minute.zero_pad(2)} {if hour < 12 { "am" } else { "pm" }}"
}

test time_of_night {
  :monday, 0             => "10:00 pm"
  :monday, 7199          => "11:59 pm"
  :monday, 7200          => "12:00 am"
  :monday, 11100         => "1:05 am"
  :monday, dawn(:monday) => "6:00 am"
  :thursday, 0           => "10:00 pm"
  :friday, 0             => "2:00 am"
  :friday, dawn(:friday) => "6:00 am"
}
