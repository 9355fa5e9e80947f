// A tenant offers times for their flat, and takes them back.
import calls { Seen }
import time
import server/backend { Tx, User }
import ../share/entry { Entry }
import ../share/flat { Flat }
import ../share/slot { ClockTime, weeks_ahead }
import ./access { Viewer }
import ./calendar { OfferedTime }
import ./holds { Hold }
import ./house_clock { HouseClock }
import ./news
import ./past_visits
import ./periods { Offer, Period, adds_only }
import ./permission
import ./permission_specs {
  adds_no_answer, adds_no_hold, allows_no_more, is_own_change, is_taken_out, stays_out,
}
import ./saved_permission
import ./state { State }
import ./visit { Ending, Visit }

pub type Weeks = Int where 1 <= it <= 12, "Choose from 1 to 12 weeks."

// The same hours are offered on that day of the week, for this many weeks running.
pub data NewOffer { day: time.Date, from: ClockTime, to: ClockTime, entry: Entry, weeks: Weeks = 1 }

export mutation add(user: User, edit db: State, edit tx: Tx, offer: NewOffer) {
  claim every id: Text { db.visits.row(id) == (old db).visits.row(id) }
  claim if succeeds {
    db.tenancies.row(user.id) is some(own)
      and adds_only(
        (old db).offered(own.flat),
        weekly_offers(HouseClock(db.house), offer, tx.now),
        db.offered(own.flat),
      )
      and every id: Text { adds_no_hold(old db, db, own.flat, id) }
  }

  viewer = access.viewer(db, user)
  flat = viewer.own_flat()
  put_in(edit db, edit tx, viewer, flat, weekly_offers(HouseClock(db.house), offer, tx.now))
}

// Adds to a flat's offers. That can change the way in for a visit, but never calls one off.
fn put_in(edit db: State, edit tx: Tx, viewer: Viewer, flat: Flat, added: [Offer]) {
  claim if succeeds { adds_only((old db).offered(flat), added, db.offered(flat)) }
  claim every id: Text { adds_no_hold(old db, db, flat, id) }
  claim every id: Text { db.visits.row(id) == (old db).visits.row(id) }
  claim adds_no_answer(old db, db, flat)
  claim if succeeds { is_own_change(old db, db, flat, tx.now) }
  claim if (old db).is_valid() { db.is_valid() }

  claim if succeeds and added.last() is some(last) and tx.now < last.period.end {
    periods.is_offered(db.offered(flat), last.period, last.entry)
  }

  // A yes with the other way in gives way.
  claim every id: Text {
    if succeeds
        and db.visits.row(id) is some(visit)
        and visit.can_stand()
        and db.yes_to(flat, visit) is some(said) {
      every offer in added {
        offer.entry == said or not offer.period.overlaps(visit.period)
      }
    }
  }

  var allowed = access.permission(db, viewer, flat)

  // The other way in ends a visit's yes. The offers that it outranked mustn't step in for the rest.
  overruled = db.reserved_questions().filter(question => {
    allowed.replies.get(question)?.answer.entry() is some(said)
      and added.any(offer => offer.entry != said and offer.period.overlaps(question.period))
  })

  allowed.replies.retain((question, _) => not overruled.has(question))
  left = periods.without_all(allowed.offers, overruled.map(question => question.period))
  allowed.offers = periods.with_offers(left, added)
  saved_permission.save_keeping_visits(edit db, edit tx, viewer, allowed)
}

// Changes the way in for one visit. The key is for that visit alone. So is being home, apart from
// the hours that are on ordinary offer, or were until the key was lent.
pub fn switch_way_in(
  edit db: State,
  edit tx: Tx,
  viewer: Viewer,
  flat: Flat,
  id: Str,
  visit: Visit,
  entry: Entry,
) {
  claim every other: Text { db.visits.row(other) == (old db).visits.row(other) }
  claim adds_no_answer(old db, db, flat)
  claim if succeeds { is_own_change(old db, db, flat, tx.now) }
  claim if succeeds and entry is :key {
    every kept in db.offered(flat) { not kept.period.overlaps(visit.period) }
  }

  claim if succeeds and db.yes_to(flat, visit) is some(said) { said == entry }
  claim if succeeds {
    periods.is_offered(db.offered(flat), visit.period, entry) or db.hold(flat, id)?.entry == entry
  }

  claim every other: Text { other == id or adds_no_hold(old db, db, flat, other) }
  claim adds_only((old db).offered(flat), [Offer { period: visit.period, entry }], db.offered(flat))
  claim allows_no_more(old db, db, flat)
  claim if (old db).is_valid() { db.is_valid() }
  proved require viewer.may_see(flat)
  proved require db.visits.row(id) == some(visit)
    and visit.is_standing(tx.now)
    and visit.flats.has(flat)

  var allowed = access.permission(db, viewer, flat)
  own_hours = periods.inside(allowed.offers.map(it => it.period), visit.period)
    + holds.lent_hours(allowed.holds, flat, id, visit)
  allowed.offers = periods.without(allowed.offers, visit.period)
  if entry is :home {
    allowed.offers =
      periods.with_offers(allowed.offers, own_hours.map(period => Offer { period, entry }))
  }

  // Any offer that's now around the visit has the new way in.
  prove every offer in allowed.offers {
    if offer.period.contains(visit.period) {
      periods.lets_in(allowed.offers, visit.period.start, offer.entry) and offer.entry == entry
    }
  }

  allowed.holds[id] = Hold { entry, lent: :hours(if entry is :key { own_hours } else { [] }) }
  if visit.question() is some(question) { allowed.replies.swap_remove(question) }
  saved_permission.save_keeping_visits(edit db, edit tx, viewer, allowed)
}

fn weekly_offers(clock: HouseClock, offer: NewOffer, now: Moment) -> List<Offer> {
  days_away = time.days_between(clock.day(now), offer.day)
  if days_away + 7 * (offer.weeks - 1) > 7 * weeks_ahead {
    fail calls.invalid("You can offer times up to {weeks_ahead} weeks ahead.", field: "day")
  }

  if clock.period(offer.day, offer.from, offer.to).end <= now {
    fail calls.invalid("That time has already passed.", field: "day")
  }

  List.filled_by(offer.weeks, week => {
    day = offer.day.plus_days(7 * week) else panic("it's within half a year of today")
    Offer { period: clock.period(day, offer.from, offer.to), entry: offer.entry }
  })
}

// This withdraws from the offer's visits, so it's refused if there's one that the tenant hasn't
// seen.
export mutation take_back(user: User, edit db: State, edit tx: Tx, seen: Seen<OfferedTime>) {
  claim if succeeds {
    db.tenancies.row(user.id) is some(own) and any offer: Offer {
      ((old db).offered(own.flat).has(offer)
          or access.permission(old db, access.viewer(old db, user), own.flat)
            .held_hours((old db).visits_to(own.flat, tx.now))
            .has(offer))
        and HouseClock(db.house).slot(offer.period) == seen.value.slot
        and is_taken_out(old db, db, own.flat, offer.period)
        and stays_out(db, own.flat, offer.period)
    }
  }

  // The proofs of the rules go by these three.
  claim every id: Text { db.visits.row(id)?.flats == (old db).visits.row(id)?.flats }
  claim if succeeds and db.tenancies.row(user.id) is some(own) {
    is_own_change(old db, db, own.flat, tx.now)
  }

  claim if succeeds and past_visits.all_could_go_ahead(old db) {
    past_visits.coming_are_sound(db, tx.now)
  }

  viewer = access.viewer(db, user)
  flat = viewer.own_flat()
  offer = offer_as_seen(db, viewer, flat, seen, tx.now)
  take_out(edit db, edit tx, viewer, flat, offer.period)
}

fn offer_as_seen(
  db: State,
  viewer: Viewer,
  flat: Flat,
  seen: Seen<OfferedTime>,
  now: Moment,
) -> Offer {
  (allowed, visits) = (access.permission(db, viewer, flat), db.visits_to(flat, now))
  (clock, held) = (HouseClock(db.house), allowed.held_hours(visits))
  offers = allowed.offers + held

  // A yes may have the same hours as an offer with the other way in.
  matching = offers.filter(it => clock.slot(it.period) == seen.value.slot)
  offer = matching.first_where(it => it.entry == seen.value.entry)
    else matching.first()
    else fail calls.not_found("That time has been changed or taken back already.")

  seen.check_unchanged(OfferedTime(clock, offer, held.has(offer), visits, now))
  offer
}

// Ends all of a flat's permission for `gap`, which withdraws from any visit that needs some of it.
pub fn take_out(
  edit db: State,
  edit tx: Tx,
  viewer: Viewer,
  flat: Flat,
  gap: Period,
  reason: Str = "",
) {
  claim is_taken_out(old db, db, flat, gap)
  claim stays_out(db, flat, gap)
  claim is_own_change(old db, db, flat, tx.now)
  claim every id: Text {
    db.visits.row(id) == (old db).visits.row(id)
      or ((old db).visits.row(id) is some(was)
        and was.is_standing(tx.now)
        and was.flats.has(flat)
        and db.visits.row(id) == some(Visit {
          ..was,
          ending: Ending { cause: :withdrawn(flat), by: tx.user_id, at: tx.now, reason },
        }))
  }

  var allowed = access.permission(db, viewer, flat)
  allowed.offers = periods.without(allowed.offers, gap)
  allowed.holds.retain(
    (id, _) => db.visits.get(id) is some(visit) and not visit.period.overlaps(gap)
  )

  // A visit that's only partly in the gap is withdrawn from as a whole.
  withdrawn =
    db.visits_to(flat, tx.now).values().map(it => it.period).filter(it => it.overlaps(gap))
  allowed.replies.retain((question, reply) => {
    reply.answer is :no
      or not (question.period.overlaps(gap) or withdrawn.any(it => question.period.overlaps(it)))
  })

  saved_permission.save(edit db, edit tx, allowed, reason: reason)
}
