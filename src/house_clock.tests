// The claims about which time is offered or reserved rest on these conversions, which aren't
// proved.
import sim
import ../share/slot { step }

type DaysAhead = Int where 0 <= it < 3660
type HalfHour = Int where 14 <= it <= 42

fn date(year: Int, month: Int, day: Int) -> time.Date {
  time.Date.of(year, month, day) else panic("there's no such date")
}

fn in_utc(time_zone: Str, day: time.Date, minutes: ClockTime) -> Duration {
  HouseClock(House { time_zone }).moment(day, minutes) - day.start_of_day()
}

// British Summer Time runs from the last Sunday in March to the last Sunday in October.
fn is_summer(day: time.Date) -> Bool {
  (march, october) = (date(day.year, 3, 31), date(day.year, 10, 31))
  date(day.year, 3, 31 - march.weekday() % 7)
    <= day
    < date(day.year, 10, 31 - october.weekday() % 7)
}

test "London's hours are the right instants, on every day for ten years" {
  clock = HouseClock(House {})
  for day in date(2027, 1, 1).through(date(2036, 12, 31)) {
    ahead = if is_summer(day) { 1h } else { 0h }
    period = clock.period(day, 7 * 60, 20 * 60 + 30)
    expect period.start - day.start_of_day() == 7h - ahead
    expect period.end - day.start_of_day() == 20h + 30m - ahead
  }
}

test "a zone's hours may fall between London's, or on another date" {
  day = date(2027, 1, 15)
  expect in_utc("Asia/Kathmandu", day, 9 * 60) == 3h + 15m
  expect in_utc("Pacific/Auckland", day, 7 * 60) == -6h
  expect in_utc("America/Los_Angeles", day, 21 * 60) == 29h
}

test "a time that the clock shows twice is the first, and one that it skips is refused" {
  expect in_utc("Pacific/Easter", date(2027, 4, 3), 21 * 60) == 26h
  expect in_utc("Pacific/Apia", date(2011, 12, 30), 9 * 60) fails e and e.message.contains("skip")
}

test "in every zone, a time is shown as it was entered" (ahead: DaysAhead, half_hour: HalfHour) {
  zones = tzdata.names()
  clock = HouseClock(House { time_zone: zones[Sim.below(zones.size)] })
  day = date(2027, 1, 1).plus_days(ahead) else panic("it's within ten years")
  moment = clock.moment(day, half_hour * step)
  expect clock.day(moment) == day and clock.minutes(moment) == half_hour * step
}
