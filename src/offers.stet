// A tenant offers times for their flat, and takes them back.
import calls { Seen }
import time
import server/backend { Tx, User }
import server/private_rows { Private }
import ../share/entry { Entry }
import ../share/flat { Flat }
import ../share/slot { ClockTime, weeks_ahead }
import ./access
import ./calendar { OfferedTime }
import ./house_clock { HouseClock }
import ./periods { Offer }
import ./state { State }

pub type Weeks = Int where 1 <= it <= 12, "Choose from 1 to 12 weeks."

// The same hours are offered on that day of the week, for this many weeks running.
pub data NewOffer { day: time.Date, from: ClockTime, to: ClockTime, entry: Entry, weeks: Weeks = 1 }

export mutation add(user: User, edit db: State, edit tx: Tx, offer: NewOffer) {
  viewer = access.viewer(db, user)
  flat = viewer.own_flat()
  var offers = access.offers(db, viewer, flat)
  for added in weekly_offers(HouseClock(db.house), offer, tx.now) {
    offers = periods.with_offer(offers, added)
  }

  save(edit db, flat, offers, tx.now)
}

fn weekly_offers(clock: HouseClock, offer: NewOffer, now: Moment) -> List<Offer> {
  days_away = time.days_between(clock.day(now), offer.day)
  if days_away + 7 * (offer.weeks - 1) > 7 * weeks_ahead {
    fail calls.invalid("You can offer times up to {weeks_ahead} weeks ahead.", field: "day")
  }

  if clock.period(offer.day, offer.from, offer.to).end <= now {
    fail calls.invalid("That time has already passed.", field: "day")
  }

  List.filled_by(offer.weeks, week => {
    day = offer.day.plus_days(7 * week) else panic("it's within half a year of today")
    Offer { period: clock.period(day, offer.from, offer.to), entry: offer.entry }
  })
}

export mutation take_back(user: User, edit db: State, edit tx: Tx, seen: Seen<OfferedTime>) {
  viewer = access.viewer(db, user)
  flat = viewer.own_flat()
  (clock, offers) = (HouseClock(db.house), access.offers(db, viewer, flat))
  offer = offers.first_where(it => clock.slot(it.period) == seen.value.slot)
    else fail calls.not_found("That time has been changed or taken back already.")

  seen.check_unchanged(OfferedTime(clock, offer))
  save(edit db, flat, periods.without(offers, offer.period), tx.now)
}

// Offers that are over are dropped, so that no record builds up of when a home was empty.
fn save(edit db: State, flat: Flat, offers: [Offer], now: Moment) {
  if db.standing_visits(now)
      .any((_, it) => it.flats.has(flat) and not periods.covers(offers, it.period)) {
    fail calls.invalid("A visit has been reserved in that time.")
  }

  db.offers.put(flat, Private("{flat}", offers.filter(offer => now < offer.period.end)))
}
