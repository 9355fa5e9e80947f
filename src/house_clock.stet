// Converts between the instants that are saved and the house's clock, which people read and enter.
import calls
import time
import tzdata
import zone { LocalTime, Zone }
import ../share/house { House }
import ../share/slot { ClockTime, Slot }
import ./periods { Period }

pub type HouseClock { time_zone: Zone }

pub fn HouseClock.new(house: House) -> HouseClock {
  time_zone = tzdata.load(house.time_zone) else panic("a zone is checked before it's saved")
  HouseClock { time_zone }
}

pub fn HouseClock.day(self, moment: Moment) -> time.Date { @time_zone.to_local(moment).date }

pub fn HouseClock.minutes(self, moment: Moment) -> Int {
  shown = @time_zone.to_local(moment).time
  shown.hour * 60 + shown.minute
}

pub fn HouseClock.slot(self, period: Period) -> Slot {
  Slot { day: @day(period.start), from: @minutes(period.start), to: @minutes(period.end) }
}

// A time that the clock shows twice, when it goes back, is taken to be the first.
pub fn HouseClock.moment(self, day: time.Date, minutes: ClockTime) -> Moment {
  wall = LocalTime { date: day, time: time.TimeOfDay.from_ms_since_midnight(minutes * 60_000) }
  match @time_zone.to_moment(wall) {
    :unique(moment) | :ambiguous(moment, _) => moment
    :skipped(_, _) => fail calls.invalid("The clocks skip that time, so choose another.")
  }
}

pub fn HouseClock.period(self, day: time.Date, from: ClockTime, to: ClockTime) -> Period {
  (start, end) = (@moment(day, from), @moment(day, to))
  if end <= start {
    fail calls.invalid("The end has to be after the start.", field: "to")
  }

  Period { start, end }
}
