// Seven days of offers, with a lane for each flat that the viewer may see, and a tenant's yeses.
import time
import server/backend { Now, User }
import ../share/entry { Entry }
import ../share/flat { Flat }
import ../share/slot { Slot, weeks_ahead }
import ./access { Viewer }
import ./house_clock { HouseClock }
import ./periods { Offer }
import ./permission { Permission }
import ./request_cards { RequestCard }
import ./state { State }
import ./visit { Visit }

pub data BookedTime { title: Text, slot: Slot, is_confirmed: Bool }
pub data OfferedTime { slot: Slot, entry: Entry, is_for_one_visit: Bool, visits: List<BookedTime> }
pub data Lane { key flat: Flat, offers: List<OfferedTime> }

// A flat's yes to an asked time that's neither reserved nor over.
pub data OpenYes { repair_id: Text, title: Text, slot: Slot, entry: Entry }

pub data Day { key date: time.Date, lanes: List<Lane>, yeses: List<OpenYes> }

// `earlier` and `later` are the first days of the weeks on either side, if there are any.
pub data Week {
  days: List<Day>,
  today: time.Date,
  minutes_now: Int,
  earlier: time.Date?,
  later: time.Date?,
}

// `visits` has the flat's standing visits, of which this keeps those that need the offer.
pub fn OfferedTime.new(
  clock: HouseClock,
  offer: Offer,
  is_for_one_visit: Bool,
  visits: Map<Text, Visit>,
  now: Moment,
) -> OfferedTime {
  inside = visits.values().filter(visit => offer.period.overlaps(visit.period))
  OfferedTime {
    slot: clock.slot(offer.period),
    entry: offer.entry,
    is_for_one_visit,
    visits: inside.sorted_by(visit => visit.period.start).map(visit => BookedTime {
      title: visit.title,
      slot: clock.slot(visit.period),
      is_confirmed: visit.status(now) is :confirmed,
    }),
  }
}

// The week starts on `from`, or else today.
export query week(user: User, db: State, now: Now, from: time.Date?) -> Week {
  claim succeeds == access.is_in_house(db, user)
  claim if succeeds {
    every day in result.days {
      every lane in day.lanes { access.is_concerned(db, user, [lane.flat]) }
    }
  }

  viewer = access.viewer(db, user)
  week_for(db, viewer, viewer.flats(), from, now)
}

pub fn week_for(db: State, viewer: Viewer, flats: [Flat], from: time.Date?, now: Moment) -> Week {
  clock = HouseClock(db.house)
  today = clock.day(now)
  last = 7 * weeks_ahead
  first = time.days_between(today, from else today).clamp(0, last)
  lanes = flats.map(flat => Lane {
    flat,
    offers: offered_times(clock, access.permission(db, viewer, flat), db.visits_to(flat, now), now),
  })

  yeses = open_yeses(request_cards.cards(db, viewer, now))
  Week {
    days: List.filled_by(7, index => day_of(lanes, yeses, days_after(today, first + index))),
    today,
    minutes_now: clock.minutes(now),
    earlier: if first > 0 { days_after(today, max(0, first - 7)) } else { none },
    later: if first + 7 <= last { days_after(today, first + 7) } else { none },
  }
}

fn offered_times(
  clock: HouseClock,
  allowed: Permission,
  visits: Map<Text, Visit>,
  now: Moment,
) -> List<OfferedTime> {
  held = allowed.held_hours(visits)
  (allowed.offers + held)
    .filter(offer => now < offer.period.end)
    .sorted_by(offer => offer.period.start)
    .map(offer => OfferedTime(clock, offer, held.has(offer), visits, now))
}

fn open_yeses(cards: [RequestCard]) -> List<OpenYes> {
  yeses = cards.flat_map(card => {
    card.times.filter(it => not it.has_passed).filter_map(it => OpenYes {
      repair_id: card.repair_id,
      title: card.job.title,
      slot: it.slot,
      entry: try it.answer?.entry(),
    })
  })

  yeses.sorted_by(yes => yes.slot.from)
}

fn days_after(today: time.Date, count: Int) -> time.Date {
  today.plus_days(count) else panic("the year 9999 is far off")
}

fn day_of(lanes: [Lane], yeses: [OpenYes], date: time.Date) -> Day {
  Day {
    date,
    lanes: lanes.map(lane => Lane {
      flat: lane.flat,
      offers: lane.offers.filter(offer => offer.slot.day == date),
    }),
    yeses: yeses.filter(yes => yes.slot.day == date),
  }
}
