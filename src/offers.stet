// A tenant offers times for their flat, and takes them back.
import calls { Seen }
import time
import server/backend { Tx, User }
import server/private_rows { Private }
import ../share/entry { Entry }
import ../share/flat { Flat }
import ../share/slot { ClockTime, weeks_ahead }
import ./access { Viewer }
import ./calendar { OfferedTime }
import ./holds { Hold, Holds, SavedHolds }
import ./house_clock { HouseClock }
import ./news
import ./past_visits
import ./periods { Offer, Period, adds_only, covers }
import ./permission { admits, entry_for }
import ./request { Question, Replies }
import ./state { State }
import ./visit { Ending, Visit }

pub type Weeks = Int where 1 <= it <= 12, "Choose from 1 to 12 weeks."

// The same hours are offered on that day of the week, for this many weeks running.
pub data NewOffer { day: time.Date, from: ClockTime, to: ClockTime, entry: Entry, weeks: Weeks = 1 }

export mutation add(user: User, edit db: State, edit tx: Tx, offer: NewOffer) {
  claim every id: Text { db.visits.row(id) == (old db).visits.row(id) }
  claim if succeeds {
    db.tenancies.row(user.id) is some(own)
      and adds_only(
        (old db).offered(own.flat),
        weekly_offers(HouseClock(db.house), offer, tx.now),
        db.offered(own.flat),
      )
      and every id: Text { adds_no_hold(old db, db, own.flat, id) }
  }

  viewer = access.viewer(db, user)
  flat = viewer.own_flat()
  put_in(edit db, edit tx, viewer, flat, weekly_offers(HouseClock(db.house), offer, tx.now))
}

// Adds to a flat's offers. That can change the way in for a visit, but never calls one off.
fn put_in(edit db: State, edit tx: Tx, viewer: Viewer, flat: Flat, added: [Offer]) {
  claim if succeeds { adds_only((old db).offered(flat), added, db.offered(flat)) }
  claim every id: Text { adds_no_hold(old db, db, flat, id) }
  claim every id: Text { db.visits.row(id) == (old db).visits.row(id) }
  claim adds_no_answer(old db, db, flat)
  claim if succeeds { is_own_change(old db, db, flat, tx.now) }
  claim if (old db).is_valid() { db.is_valid() }

  claim if succeeds and added.last() is some(last) and tx.now < last.period.end {
    periods.is_offered(db.offered(flat), last.period, last.entry)
  }

  // A yes with the other way in gives way.
  claim every id: Text {
    if succeeds
        and db.visits.row(id) is some(visit)
        and visit.can_stand()
        and db.yes_to(flat, visit) is some(said) {
      every offer in added {
        offer.entry == said or not offer.period.overlaps(visit.period)
      }
    }
  }

  earlier = access.offers(db, viewer, flat)
  var replies = access.replies(db, viewer, flat)

  // The other way in ends a visit's yes. The offers that it outranked mustn't step in for the rest.
  overruled = db.reserved_questions().filter(question => {
    replies.get(question)?.answer.entry() is some(said)
      and added.any(offer => offer.entry != said and offer.period.overlaps(question.period))
  })

  replies.retain((question, _) => not overruled.has(question))
  left = periods.without_all(earlier, overruled.map(question => question.period))
  offers = periods.with_offers(left, added)
  held = access.holds(db, viewer, flat)
  review_ways_in(db, edit tx, viewer, flat, offers, held, replies)
  replace(edit db, edit tx, flat, offers, held, replies)
}

// Changes the way in for one visit. The key is for that visit alone. So is being home, apart from
// the hours that are on ordinary offer, or were until the key was lent.
pub fn switch_way_in(
  edit db: State,
  edit tx: Tx,
  viewer: Viewer,
  flat: Flat,
  id: Str,
  visit: Visit,
  entry: Entry,
) {
  claim every other: Text { db.visits.row(other) == (old db).visits.row(other) }
  claim adds_no_answer(old db, db, flat)
  claim if succeeds { is_own_change(old db, db, flat, tx.now) }
  claim if succeeds and entry is :key {
    every kept in db.offered(flat) { not kept.period.overlaps(visit.period) }
  }

  claim if succeeds and db.yes_to(flat, visit) is some(said) { said == entry }
  claim if succeeds {
    periods.is_offered(db.offered(flat), visit.period, entry) or db.hold(flat, id)?.entry == entry
  }

  claim every other: Text { other == id or adds_no_hold(old db, db, flat, other) }
  claim adds_only((old db).offered(flat), [Offer { period: visit.period, entry }], db.offered(flat))
  claim allows_no_more(old db, db, flat)
  claim if (old db).is_valid() { db.is_valid() }
  proved require viewer.may_see(flat)
  proved require db.visits.row(id) == some(visit)
    and visit.is_standing(tx.now)
    and visit.flats.has(flat)

  var held = access.holds(db, viewer, flat), replies = access.replies(db, viewer, flat)
  var offers = access.offers(db, viewer, flat)
  own_hours = periods.inside(offers.map(it => it.period), visit.period)
    + holds.lent_hours(held, flat, id, visit)
  offers = periods.without(offers, visit.period)
  if entry is :home {
    offers = periods.with_offers(offers, own_hours.map(period => Offer { period, entry }))
  }

  // Any offer that's now around the visit has the new way in.
  prove every offer in offers {
    if offer.period.contains(visit.period) {
      periods.lets_in(offers, visit.period.start, offer.entry) and offer.entry == entry
    }
  }

  held[id] = Hold { entry, lent: :hours(if entry is :key { own_hours } else { [] }) }
  if visit.question() is some(question) { replies.swap_remove(question) }
  review_ways_in(db, edit tx, viewer, flat, offers, held, replies)
  replace(edit db, edit tx, flat, offers, held, replies)
}

// Fails if these offers, holds and answers would leave a visit with no way in, and mails any that
// they change.
fn review_ways_in(
  db: State,
  edit tx: Tx,
  viewer: Viewer,
  flat: Flat,
  offers: [Offer],
  held: Holds,
  replies: Replies,
) {
  claim every id: Text {
    if succeeds
        and db.visits.row(id) is some(it)
        and it.is_standing(tx.now)
        and it.flats.has(flat) {
      admits(offers, held.get(id)?.entry, it.entry_by_yes(replies), it.period)
    }
  }

  (earlier, held_earlier) = (access.offers(db, viewer, flat), access.holds(db, viewer, flat))
  replies_earlier = access.replies(db, viewer, flat)
  for id, visit in db.visits_to(flat, tx.now) {
    (yes, yes_earlier) = (visit.entry_by_yes(replies), visit.entry_by_yes(replies_earlier))
    entry = entry_for(offers, held.get(id)?.entry, yes, visit.period) else fail calls.invalid(
      "That would change the way in partway through “{visit.title}”. Include all of that visit, or none of it."
    )

    if entry_for(earlier, held_earlier.get(id)?.entry, yes_earlier, visit.period) != some(entry) {
      news.tell_of_new_way_in(db, edit tx, flat, id)
    }
  }
}

fn weekly_offers(clock: HouseClock, offer: NewOffer, now: Moment) -> List<Offer> {
  days_away = time.days_between(clock.day(now), offer.day)
  if days_away + 7 * (offer.weeks - 1) > 7 * weeks_ahead {
    fail calls.invalid("You can offer times up to {weeks_ahead} weeks ahead.", field: "day")
  }

  if clock.period(offer.day, offer.from, offer.to).end <= now {
    fail calls.invalid("That time has already passed.", field: "day")
  }

  List.filled_by(offer.weeks, week => {
    day = offer.day.plus_days(7 * week) else panic("it's within half a year of today")
    Offer { period: clock.period(day, offer.from, offer.to), entry: offer.entry }
  })
}

// This withdraws from the offer's visits, so it's refused if there's one that the tenant hasn't
// seen.
export mutation take_back(user: User, edit db: State, edit tx: Tx, seen: Seen<OfferedTime>) {
  claim if succeeds {
    db.tenancies.row(user.id) is some(own) and any offer: Offer {
      ((old db).offered(own.flat).has(offer)
          or access.permission(old db, access.viewer(old db, user), own.flat)
            .held_hours((old db).visits_to(own.flat, tx.now))
            .has(offer))
        and HouseClock(db.house).slot(offer.period) == seen.value.slot
        and is_taken_out(old db, db, own.flat, offer.period)
        and stays_out(db, own.flat, offer.period)
    }
  }

  // The proofs of the rules go by these three.
  claim every id: Text { db.visits.row(id)?.flats == (old db).visits.row(id)?.flats }
  claim if succeeds and db.tenancies.row(user.id) is some(own) {
    is_own_change(old db, db, own.flat, tx.now)
  }

  claim if succeeds and past_visits.all_could_go_ahead(old db) {
    past_visits.coming_are_sound(db, tx.now)
  }

  viewer = access.viewer(db, user)
  flat = viewer.own_flat()
  offer = offer_as_seen(db, viewer, flat, seen, tx.now)
  take_out(edit db, edit tx, viewer, flat, offer.period)
}

fn offer_as_seen(
  db: State,
  viewer: Viewer,
  flat: Flat,
  seen: Seen<OfferedTime>,
  now: Moment,
) -> Offer {
  (allowed, visits) = (access.permission(db, viewer, flat), db.visits_to(flat, now))
  (clock, held) = (HouseClock(db.house), allowed.held_hours(visits))
  offers = allowed.offers + held

  // A yes may have the same hours as an offer with the other way in.
  matching = offers.filter(it => clock.slot(it.period) == seen.value.slot)
  offer = matching.first_where(it => it.entry == seen.value.entry)
    else matching.first()
    else fail calls.not_found("That time has been changed or taken back already.")

  seen.check_unchanged(OfferedTime(clock, offer, held.has(offer), visits, now))
  offer
}

// Ends all of a flat's permission for `gap`, which withdraws from any visit that needs some of it.
pub fn take_out(
  edit db: State,
  edit tx: Tx,
  viewer: Viewer,
  flat: Flat,
  gap: Period,
  reason: Str = "",
) {
  claim is_taken_out(old db, db, flat, gap)
  claim stays_out(db, flat, gap)
  claim is_own_change(old db, db, flat, tx.now)
  claim every id: Text {
    db.visits.row(id) == (old db).visits.row(id)
      or ((old db).visits.row(id) is some(was)
        and was.is_standing(tx.now)
        and was.flats.has(flat)
        and db.visits.row(id) == some(Visit {
          ..was,
          ending: Ending { cause: :withdrawn(flat), by: tx.user_id, at: tx.now, reason },
        }))
  }

  offers = periods.without(access.offers(db, viewer, flat), gap)
  var held = access.holds(db, viewer, flat)
  held.retain((id, _) => db.visits.get(id) is some(visit) and not visit.period.overlaps(gap))

  // A visit that's only partly in the gap is withdrawn from as a whole.
  withdrawn =
    db.visits_to(flat, tx.now).values().map(it => it.period).filter(it => it.overlaps(gap))
  var replies = access.replies(db, viewer, flat)
  replies.retain((question, reply) => {
    reply.answer is :no
      or not (question.period.overlaps(gap) or withdrawn.any(it => question.period.overlaps(it)))
  })

  replace(edit db, edit tx, flat, offers, held, replies, reason: reason)
}

// Whether the flat lets nobody in during `gap`, and has allowed nothing new.
pub spec fn is_taken_out(before: State, after: State, flat: Flat, gap: Period) -> Bool {
  (every kept in after.offered(flat) {
    not kept.period.overlaps(gap)
      and periods.is_offered(before.offered(flat), kept.period, kept.entry)
  })
    and (every id: Text {
      if after.hold(flat, id) is some(hold) {
        before.hold(flat, id) == some(hold)
          and before.visits.row(id) is some(visit)
          and not visit.period.overlaps(gap)
      }
    })
    and adds_no_answer(before, after, flat)
    and every question: Question {
      if after.reply(flat, question) is some(reply) and question.period.overlaps(gap) {
        reply.answer is :no
      }
    }
}

// Whether no other flat's rows have changed, and this one lets in each visit that it has to come.
pub spec fn is_own_change(before: State, after: State, flat: Flat, now: Moment) -> Bool {
  after.offers.differs_only_at(before.offers, flat)
    and after.holds.differs_only_at(before.holds, flat)
    and after.replies.differs_only_at(before.replies, flat)
    and after.visits.has_same_origin(before.visits)
    and (every other: Flat {
      every id: Text {
        every visit: Visit {
          other == flat or after.admits(other, id, visit) == before.admits(other, id, visit)
        }
      }
    })
    and every id: Text {
      if after.visits.row(id) is some(visit) and visit.is_standing(now) and visit.flats.has(flat) {
        after.admits(flat, id, visit)
      }
    }
}

pub spec fn adds_no_answer(before: State, after: State, flat: Flat) -> Bool {
  every question: Question {
    if after.reply(flat, question) is some(reply) { before.reply(flat, question) == some(reply) }
  }
}

// Whether no part of `gap` is on offer, and no switch of the way in could put it back.
pub spec fn stays_out(db: State, flat: Flat, gap: Period) -> Bool {
  every moment: Moment { not (gap.includes(moment) and db.has_offered(flat, moment)) }
}

pub spec fn allows_no_more(before: State, after: State, flat: Flat) -> Bool {
  every moment: Moment {
    if after.has_offered(flat, moment) { before.has_offered(flat, moment) }
  }
}

pub spec fn adds_no_hold(before: State, after: State, flat: Flat, visit_id: Str) -> Bool {
  if after.hold(flat, visit_id) is some(hold) { before.hold(flat, visit_id) == some(hold) }
}

// Saves a flat's offers, holds and answers for one of its tenants, and withdraws from any visit
// that they leave out.
pub fn replace(
  edit db: State,
  edit tx: Tx,
  flat: Flat,
  offers: [Offer],
  held: Holds,
  replies: Replies,
  reason: Str = "",
) {
  claim every id: Text {
    db.hold(flat, id) is none or db.hold(flat, id) == held.get(id)
  }

  claim every id: Text {
    if db.visits.row(id) is some(visit) and visit.can_stand() and not covers(offers, visit.period) {
      db.hold(flat, id) == held.get(id)
    }
  }

  claim every question: Question {
    db.reply(flat, question) == replies.get(question)
      or (db.reply(flat, question) is none and not db.is_asking(question))
  }

  claim every offer in db.offered(flat) { offers.has(offer) }
  claim every offer in offers {
    if tx.now < offer.period.end { db.offered(flat).has(offer) }
  }

  // An offer that's over is kept only while a visit in it could come back.
  claim every offer in db.offered(flat) {
    tx.now < offer.period.end or any id: Text {
      db.visits.row(id) is some(visit)
        and visit.can_stand()
        and visit.flats.has(flat)
        and offer.period.contains(visit.period)
    }
  }

  claim if periods.in_order(offers) { periods.in_order(db.offered(flat)) }
  claim is_own_change(old db, db, flat, tx.now)
  claim every id: Text {
    db.visits.row(id) == (old db).visits.row(id)
      or ((old db).visits.row(id) is some(was)
        and was.is_standing(tx.now)
        and was.flats.has(flat)
        and not admits(offers, held.get(id)?.entry, was.entry_by_yes(replies), was.period)
        and db.visits.row(id) == some(Visit {
          ..was,
          ending: Ending { cause: :withdrawn(flat), by: tx.user_id, at: tx.now, reason },
        }))
  }

  var left_out = db.visits_to(flat, tx.now)
  left_out.retain(
    (id, visit) => not admits(
      offers,
      held.get(id)?.entry,
      visit.entry_by_yes(replies),
      visit.period,
    )
  )
  db.call_off(left_out, Ending { cause: :withdrawn(flat), by: tx.user_id, at: tx.now, reason })

  kept = periods.still_needed(offers, revivable_periods(db, flat, tx.now), tx.now)
  still_held = holds_still_needed(db, offers, held)
  still_said = replies_still_needed(db, replies)

  // No visit to come needed a dropped one, since an offer lasts as long as any visit inside it.
  prove every period: Period {
    if tx.now < period.end and covers(offers, period) { covers(kept, period) }
  }

  prove every id: Text {
    if db.visits.row(id) is some(visit) and visit.is_standing(tx.now) and visit.flats.has(flat) {
      admits(offers, held.get(id)?.entry, visit.entry_by_yes(replies), visit.period)
        and admits(kept, still_held.get(id)?.entry, visit.entry_by_yes(still_said), visit.period)
    }
  }

  db.offers.put(flat, Private("{flat}", kept))
  db.holds.put(flat, Private("{flat}", SavedHolds { holds: still_held }))
  db.replies.put(flat, Private("{flat}", still_said))
}

// The answers to a request that has ended count for nothing, unless a visit was reserved on them.
fn replies_still_needed(db: State, replies: Replies) -> Replies {
  claim every question: Question {
    result.get(question) == replies.get(question)
      or (result.get(question) is none and not db.is_asking(question))
  }

  claim every id: Text {
    if db.visits.row(id) is some(visit) and visit.can_stand() {
      visit.entry_by_yes(result) == visit.entry_by_yes(replies)
    }
  }

  reserved = db.reserved_questions()
  var needed = copy replies
  needed.retain((question, _) => db.is_asking(question) or reserved.has(question))
  needed
}

// A visit that's inside an ordinary offer again mustn't fall back on a hold later.
fn holds_still_needed(db: State, offers: [Offer], held: Holds) -> Holds {
  claim every id: Text {
    if db.visits.row(id) is some(visit) and visit.can_stand() and not covers(offers, visit.period) {
      result.get(id) == held.get(id)
    } else {
      result.get(id) is none
    }
  }

  var needed = copy held
  needed.retain((id, _) => {
    db.visits.get(id) is some(visit) and visit.can_stand() and not covers(offers, visit.period)
  })

  needed
}

// The times of the flat's visits that are over, but could come back.
fn revivable_periods(db: State, flat: Flat, now: Moment) -> List<Period> {
  claim every period in result {
    any id: Text {
      db.visits.row(id) is some(visit)
        and visit.can_stand()
        and visit.flats.has(flat)
        and visit.period == period
    }
  }

  db.revivable_visits(now)
    .values()
    .filter(visit => visit.flats.has(flat))
    .map(visit => visit.period)
}

// Whoever lives in the flat next hasn't agreed to anything.
pub fn clear_for_next_tenant(edit db: State, edit tx: Tx, flat: Flat) {
  ending = Ending { cause: :tenant_left, by: tx.user_id, at: tx.now }
  visits = db.visits_to(flat, tx.now)
  db.call_off(visits, ending)
  db.offers.remove(flat)
  db.holds.remove(flat)
  db.replies.remove(flat)
}
