// Times as the house's clock shows them. The page only deals in these, so it shows the same times
// wherever its reader is. A time of day is a count of minutes since midnight.
import time

pub const step = 30
pub const day_begins = 7 * 60
pub const day_ends = 21 * 60
pub const weeks_ahead = 26

pub type ClockTime = Int
  where day_begins <= it <= day_ends and it % step == 0,
    "Choose a time on the hour or half hour, from 07:00 to 21:00."

pub data Slot { day: time.Date, from: Int, to: Int }

// "Tue 2 Mar, 09:00–11:30"
pub fn Slot.text(self) -> Text { "{day_text(@day)}, {@hours_text()}" }

pub fn Slot.hours_text(self) -> Text { "{clock_text(@from)}–{clock_text(@to)}" }

pub fn clock_text(minutes: Int) -> Text {
  "{(minutes / 60).zero_pad(2)}:{(minutes % 60).zero_pad(2)}"
}

pub fn day_text(day: time.Date) -> Text { "{weekday_text(day)} {day.day} {month_text(day)}" }

pub fn weekday_text(day: time.Date) -> Text {
  Text(["Mon", "Tue", "Wed", "Thu", "Fri", "Sat", "Sun"][day.weekday() - 1])
}

pub fn month_text(day: time.Date) -> Text { Text(time.month_names[day.month - 1].first_bytes(3)) }

// Every half hour from `first` to `last`, including both.
pub fn steps(first: Int, last: Int) -> List<Int> {
  var times = List<Int>()
  for minutes in first..=last by step { times.push(minutes) }
  times
}

expect Slot { day: time.Date { year: 2027, month: 3, day: 7 }, from: 540, to: 690 }.text()
  == "Sun 7 Mar, 09:00–11:30"
