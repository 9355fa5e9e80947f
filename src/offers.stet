// A tenant offers times for their flat, and takes them back.
import calls { Seen }
import time
import server/backend { Tx, User }
import server/private_rows { Private }
import ../share/entry { Entry }
import ../share/flat { Flat }
import ../share/slot { ClockTime, weeks_ahead }
import ./access { Viewer }
import ./calendar { OfferedTime }
import ./house_clock { HouseClock }
import ./news
import ./periods { Offer, Period, adds_only, covers }
import ./state { State }
import ./visit { Ending, Visit }

pub type Weeks = Int where 1 <= it <= 12, "Choose from 1 to 12 weeks."

// The same hours are offered on that day of the week, for this many weeks running.
pub data NewOffer { day: time.Date, from: ClockTime, to: ClockTime, entry: Entry, weeks: Weeks = 1 }

export mutation add(user: User, edit db: State, edit tx: Tx, offer: NewOffer) {
  claim every id: Text { db.visits.row(id) == (old db).visits.row(id) }
  claim if succeeds {
    db.tenancies.row(user.id) is some(own)
      and adds_only(
        (old db).offered(own.flat),
        weekly_offers(HouseClock(db.house), offer, tx.now),
        db.offered(own.flat),
      )
  }

  viewer = access.viewer(db, user)
  flat = viewer.own_flat()
  put_in(edit db, edit tx, viewer, flat, weekly_offers(HouseClock(db.house), offer, tx.now))
}

// Adds to a flat's offers. That can change the way in for a visit, but never calls one off.
pub fn put_in(edit db: State, edit tx: Tx, viewer: Viewer, flat: Flat, added: [Offer]) {
  claim if succeeds { adds_only((old db).offered(flat), added, db.offered(flat)) }
  claim every id: Text { db.visits.row(id) == (old db).visits.row(id) }

  earlier = access.offers(db, viewer, flat)
  var offers = copy earlier
  for at, offer in added {
    invariant adds_only(earlier, added[..at], offers)
    invariant if periods.in_order(earlier) { periods.in_order(offers) }

    offers = periods.with_offer(offers, offer)
  }

  for id, visit in db.visits_to(flat, tx.now) {
    entry = periods.entry_during(offers, visit.period) else fail calls.invalid(
      "That would change the way in partway through “{visit.title}”. Include all of that visit, or none of it."
    )

    if periods.entry_during(earlier, visit.period) != some(entry) {
      news.tell_of_new_way_in(db, edit tx, flat, id)
    }
  }

  replace(edit db, edit tx, flat, offers)
}

fn weekly_offers(clock: HouseClock, offer: NewOffer, now: Moment) -> List<Offer> {
  days_away = time.days_between(clock.day(now), offer.day)
  if days_away + 7 * (offer.weeks - 1) > 7 * weeks_ahead {
    fail calls.invalid("You can offer times up to {weeks_ahead} weeks ahead.", field: "day")
  }

  if clock.period(offer.day, offer.from, offer.to).end <= now {
    fail calls.invalid("That time has already passed.", field: "day")
  }

  List.filled_by(offer.weeks, week => {
    day = offer.day.plus_days(7 * week) else panic("it's within half a year of today")
    Offer { period: clock.period(day, offer.from, offer.to), entry: offer.entry }
  })
}

// This withdraws from the offer's visits, so it's refused if there's one that the tenant hasn't
// seen.
export mutation take_back(user: User, edit db: State, edit tx: Tx, seen: Seen<OfferedTime>) {
  claim if succeeds {
    db.tenancies.row(user.id) is some(own) and any offer in (old db).offered(own.flat) {
      HouseClock(db.house).slot(offer.period) == seen.value.slot
        and every kept in db.offered(own.flat) {
          not kept.period.overlaps(offer.period)
            and periods.is_offered((old db).offered(own.flat), kept.period, kept.entry)
        }
    }
  }

  viewer = access.viewer(db, user)
  flat = viewer.own_flat()
  (clock, offers) = (HouseClock(db.house), access.offers(db, viewer, flat))
  offer = offers.first_where(it => clock.slot(it.period) == seen.value.slot)
    else fail calls.not_found("That time has been changed or taken back already.")

  seen.check_unchanged(OfferedTime(clock, offer, db.visits_to(flat, tx.now), tx.now))
  replace(edit db, edit tx, flat, periods.without(offers, offer.period))
}

// Saves a flat's offers for one of its tenants, and withdraws from any visit that they leave out.
pub fn replace(edit db: State, edit tx: Tx, flat: Flat, offers: [Offer], reason: Str = "") {
  claim every offer in db.offered(flat) { offers.has(offer) }
  claim every offer in offers {
    if tx.now < offer.period.end { db.offered(flat).has(offer) }
  }

  // An offer that's over is kept only while a visit in it could come back.
  claim every offer in db.offered(flat) {
    tx.now < offer.period.end or any id: Text {
      db.visits.row(id) is some(visit)
        and visit.can_stand()
        and visit.flats.has(flat)
        and offer.period.contains(visit.period)
    }
  }

  claim if periods.in_order(offers) { periods.in_order(db.offered(flat)) }
  claim db.offers.differs_only_at(old db.offers, flat)
  claim every id: Text {
    db.visits.row(id) == (old db).visits.row(id)
      or ((old db).visits.row(id) is some(was)
        and was.is_standing(tx.now)
        and was.flats.has(flat)
        and not covers(offers, was.period)
        and db.visits.row(id) == some(Visit {
          ..was,
          ending: Ending { cause: :withdrawn(flat), by: tx.user_id, at: tx.now, reason },
        }))
  }

  claim every id: Text {
    if db.visits.row(id) is some(visit) and visit.is_standing(tx.now) and visit.flats.has(flat) {
      covers(db.offered(flat), visit.period)
    }
  }

  var left_out = db.visits_to(flat, tx.now)
  left_out.retain((_, visit) => not covers(offers, visit.period))
  db.call_off(left_out, Ending { cause: :withdrawn(flat), by: tx.user_id, at: tx.now, reason })

  kept = periods.still_needed(offers, revivable_periods(db, flat, tx.now), tx.now)
  db.offers.put(flat, Private("{flat}", kept))

  // No visit to come needed a dropped one, since an offer lasts as long as any visit inside it.
  prove every offer in offers {
    if tx.now < offer.period.end { db.offered(flat).has(offer) }
  }

  prove every id: Text {
    if db.visits.row(id) is some(visit) and visit.is_standing(tx.now) and visit.flats.has(flat) {
      covers(offers, visit.period) and covers(db.offered(flat), visit.period)
    }
  }
}

// The times of the flat's visits that are over, but could come back.
fn revivable_periods(db: State, flat: Flat, now: Moment) -> List<Period> {
  claim every period in result {
    any id: Text {
      db.visits.row(id) is some(visit)
        and visit.can_stand()
        and visit.flats.has(flat)
        and visit.period == period
    }
  }

  db.revivable_visits(now)
    .values()
    .filter(visit => visit.flats.has(flat))
    .map(visit => visit.period)
}

// Whoever lives in the flat next hasn't agreed to anything.
pub fn clear_for_next_tenant(edit db: State, edit tx: Tx, flat: Flat) {
  ending = Ending { cause: :tenant_left, by: tx.user_id, at: tx.now }
  visits = db.visits_to(flat, tx.now)
  db.call_off(visits, ending)
  db.offers.remove(flat)
}
