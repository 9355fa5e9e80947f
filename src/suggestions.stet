// The times that the landlord can choose from for a repair, a week at a time.
import time
import server/backend { Now, Staff }
import ../share/flat { Flat }
import ../share/slot { Slot }
import ./access { Viewer }
import ./calendar { Week }
import ./door { Door, doors_for }
import ./finder
import ./house_clock { HouseClock }
import ./periods { Period }
import ./state { State }

// A stretch of one day that suits every flat, and the times in it at which a visit could start.
pub data Stretch { slot: Slot, starts: List<Int> }

// `if_offered` would work if this flat offered it.
pub data Hint { key flat: Flat, has_offered: Bool, if_offered: Slot? }

// `stretches` has this week's, and `next` is the first time after those. With `other_weeks`, the
// page can tell whether any chosen time still suits. There are only `hints` if no time works in any
// week.
pub data Suggestions {
  week: Week,
  stretches: List<Stretch>,
  other_weeks: List<Stretch>,
  next: Slot?,
  hints: List<Hint>,
}

// Without `from`, it's the seven days from today, or from the first time that works if that's
// later.
export query for_repair(
  landlord: Staff,
  db: State,
  now: Now,
  id: Text,
  from: time.Date?,
) -> Suggestions {
  (job, clock) = (access.repair(db, landlord, id).job, HouseClock(db.house))
  viewer = access.as_landlord(landlord)
  doors = doors_for(db, viewer, id, job, now)
  current = db.visits_for(id, now).values().first()?.period
  slots = finder.openings(doors, job.length(), now)
    .filter(period => some(period) != current)
    .map(period => clock.slot(period))

  week = calendar.week_for(db, viewer, job.flats, from else first_day(slots, clock.day(now)), now)
  (first, last) = (week.days[0].date, week.days[6].date)
  Suggestions {
    week,
    stretches: stretches(slots.filter(it => first <= it.day <= last)),
    other_weeks: stretches(slots.filter(it => it.day < first or last < it.day)),
    next: slots.first_where(it => last < it.day),
    hints: if slots.is_empty() {
      hints(db, viewer, with_held_hours_busy(db, viewer, doors, now), job.length(), now)
    } else {
      []
    },
  }
}

fn first_day(slots: [Slot], today: time.Date) -> time.Date {
  if slots.first() is some(first) and time.days_between(today, first.day) >= 7 {
    first.day
  } else {
    today
  }
}

// Joins up slots that overlap or touch.
fn stretches(slots: [Slot]) -> List<Stretch> {
  var joined = List<Stretch>()
  for next in slots {
    if joined.last() is some(last) and last.slot.day == next.day and next.from <= last.slot.to {
      edit stretch = joined[joined.size - 1]
      stretch.slot.to = next.to
      stretch.starts.push(next.from)
    } else {
      joined.push(Stretch { slot: next, starts: [next.from] })
    }
  }

  joined
}

// So that no flat is asked about hours that it has given to one visit alone.
fn with_held_hours_busy(db: State, viewer: Viewer, doors: [Door], now: Moment) -> List<Door> {
  doors.map(door => {
    held = access.permission(db, viewer, door.flat).held_hours(db.visits_to(door.flat, now))
    Door { ..door, busy: door.busy + held.map(offer => offer.period) }
  })
}

fn hints(db: State, viewer: Viewer, doors: [Door], length: Duration, now: Moment) -> List<Hint> {
  clock = HouseClock(db.house)
  near_misses = finder.near_misses(doors, length, now, flat => declined(db, viewer, flat))
  doors.map(door => Hint {
    flat: door.flat,
    has_offered: not finder.openings([copy door], length, now).is_empty(),
    if_offered: near_misses
      .first_where(it => it.flat == door.flat)
      .map(it => clock.slot(it.period)),
  })
}

// The times that a flat's no stands to, for any repair.
fn declined(db: State, viewer: Viewer, flat: Flat) -> List<Period> {
  access.replies(db, viewer, flat)
    .filter((question, reply) => reply.answer is :no and db.is_asking(question))
    .map((question, _) => question.period)
}
