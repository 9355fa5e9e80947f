// A tenant offers times for their flat, and takes them back.
import calls { Seen }
import time
import server/backend { Tx, User }
import ../share/entry { Entry }
import ../share/slot { ClockTime, weeks_ahead }
import ./access
import ./calendar { OfferedTime }
import ./house_clock { HouseClock }
import ./past_visits
import ./periods { Offer, adds_only }
import ./permission { Permission }
import ./permission_specs { adds_no_answer, adds_no_hold, is_own_change, is_taken_out, stays_out }
import ./saved_permission
import ./state { State }

pub type Weeks = Int where 1 <= it <= 12, "Choose from 1 to 12 weeks."

// The same hours are offered on that day of the week, for this many weeks running.
pub data NewOffer { day: time.Date, from: ClockTime, to: ClockTime, entry: Entry, weeks: Weeks = 1 }

// An offer can change the way in for a visit, but never calls one off.
export mutation add(user: User, edit db: State, edit tx: Tx, offer: NewOffer) {
  claim every id: Text { db.visits.row(id) == (old db).visits.row(id) }
  claim if succeeds {
    db.tenancies.row(user.id) is some(own)
      and adds_only(
        (old db).offered(own.flat),
        weekly_offers(HouseClock(db.house), offer, tx.now),
        db.offered(own.flat),
      )
      and every id: Text { adds_no_hold(old db, db, own.flat, id) }
  }

  claim if succeeds
      and db.tenancies.row(user.id) is some(own)
      and weekly_offers(HouseClock(db.house), offer, tx.now).last() is some(last)
      and tx.now < last.period.end {
    periods.is_offered(db.offered(own.flat), last.period, last.entry)
  }

  // A yes with the other way in gives way.
  claim every id: Text {
    if succeeds
        and db.tenancies.row(user.id) is some(own)
        and db.visits.row(id) is some(visit)
        and visit.can_stand()
        and db.yes_to(own.flat, visit) is some(said) {
      every added in weekly_offers(HouseClock(db.house), offer, tx.now) {
        added.entry == said or not added.period.overlaps(visit.period)
      }
    }
  }

  // The proofs of the rules go by these three.
  claim if (old db).is_valid() { db.is_valid() }
  claim if succeeds and db.tenancies.row(user.id) is some(own) {
    adds_no_answer(old db, db, own.flat) and is_own_change(old db, db, own.flat, tx.now)
  }

  claim if succeeds and past_visits.all_could_go_ahead(old db) {
    past_visits.coming_are_sound(db, tx.now)
  }

  viewer = access.viewer(db, user)
  var allowed = access.permission(db, viewer, viewer.own_flat())
  allowed.add_offers(db, weekly_offers(HouseClock(db.house), offer, tx.now))
  saved_permission.save_keeping_visits(edit db, edit tx, viewer, allowed)
}

fn weekly_offers(clock: HouseClock, offer: NewOffer, now: Moment) -> List<Offer> {
  days_away = time.days_between(clock.day(now), offer.day)
  if days_away + 7 * (offer.weeks - 1) > 7 * weeks_ahead {
    fail calls.invalid("You can offer times up to {weeks_ahead} weeks ahead.", field: "day")
  }

  if clock.period(offer.day, offer.from, offer.to).end <= now {
    fail calls.invalid("That time has already passed.", field: "day")
  }

  List.filled_by(offer.weeks, week => {
    day = offer.day.plus_days(7 * week) else panic("it's within half a year of today")
    Offer { period: clock.period(day, offer.from, offer.to), entry: offer.entry }
  })
}

// This withdraws from the offer's visits, so it's refused if there's one that the tenant hasn't
// seen.
export mutation take_back(user: User, edit db: State, edit tx: Tx, seen: Seen<OfferedTime>) {
  claim if succeeds {
    db.tenancies.row(user.id) is some(own) and any offer: Offer {
      ((old db).offered(own.flat).has(offer)
          or access.permission(old db, access.viewer(old db, user), own.flat)
            .held_hours((old db).visits_to(own.flat, tx.now))
            .has(offer))
        and HouseClock(db.house).slot(offer.period) == seen.value.slot
        and is_taken_out(old db, db, own.flat, offer.period)
        and stays_out(db, own.flat, offer.period)
    }
  }

  // The proofs of the rules go by these three.
  claim every id: Text { db.visits.row(id)?.flats == (old db).visits.row(id)?.flats }
  claim if succeeds and db.tenancies.row(user.id) is some(own) {
    is_own_change(old db, db, own.flat, tx.now)
  }

  claim if succeeds and past_visits.all_could_go_ahead(old db) {
    past_visits.coming_are_sound(db, tx.now)
  }

  viewer = access.viewer(db, user)
  var allowed = access.permission(db, viewer, viewer.own_flat())
  offer = offer_as_seen(db, allowed, seen, tx.now)
  allowed.take_out(db, offer.period, tx.now)
  saved_permission.save(edit db, edit tx, allowed)
}

fn offer_as_seen(db: State, allowed: Permission, seen: Seen<OfferedTime>, now: Moment) -> Offer {
  (clock, visits) = (HouseClock(db.house), db.visits_to(allowed.flat, now))
  held = allowed.held_hours(visits)
  offers = allowed.offers + held

  // A yes may have the same hours as an offer with the other way in.
  matching = offers.filter(it => clock.slot(it.period) == seen.value.slot)
  offer = matching.first_where(it => it.entry == seen.value.entry)
    else matching.first()
    else fail calls.not_found("That time has been changed or taken back already.")

  seen.check_unchanged(OfferedTime(clock, offer, held.has(offer), visits, now))
  offer
}
