// Saves a flat's permission once a tenant has changed it, and keeps its visits in line with it.
import calls
import server/backend { Tx }
import server/private_rows { Private }
import ../share/flat { Flat }
import ./access { Viewer }
import ./holds { Holds, SavedHolds }
import ./news
import ./periods { Offer, Period, covers }
import ./permission { Permission }
import ./permission_specs { is_own_change }
import ./request_types { Question, Replies }
import ./state { State }
import ./visit { Ending, Visit }

// For a change that mustn't call a visit off. It fails if one would be left with no way in, and
// mails any way in that changes.
pub fn save_keeping_visits(edit db: State, edit tx: Tx, viewer: Viewer, allowed: Permission) {
  review_ways_in(db, edit tx, viewer, allowed)
  save(edit db, edit tx, allowed)
}

fn review_ways_in(db: State, edit tx: Tx, viewer: Viewer, allowed: Permission) {
  claim every id: Text {
    if succeeds
        and db.visits.row(id) is some(it)
        and it.is_standing(tx.now)
        and it.flats.has(allowed.flat) {
      allowed.admits(id, it)
    }
  }

  earlier = access.permission(db, viewer, allowed.flat)
  for id, visit in db.visits_to(allowed.flat, tx.now) {
    entry = allowed.way_in(id, visit) else fail calls.invalid(
      "That would change the way in partway through “{visit.title}”. Include all of that visit, or none of it."
    )

    if earlier.way_in(id, visit) != some(entry) {
      news.tell_of_new_way_in(db, edit tx, allowed.flat, id)
    }
  }
}

// Withdraws from any visit that's left with no way in, and drops whatever can no longer count.
pub fn save(edit db: State, edit tx: Tx, allowed: Permission, reason: Str = "") {
  claim every id: Text {
    db.hold(allowed.flat, id) is none or db.hold(allowed.flat, id) == allowed.holds.get(id)
  }

  claim every id: Text {
    if db.visits.row(id) is some(visit)
        and visit.can_stand()
        and not covers(allowed.offers, visit.period) {
      db.hold(allowed.flat, id) == allowed.holds.get(id)
    }
  }

  claim every question: Question {
    db.reply(allowed.flat, question) == allowed.replies.get(question)
      or (db.reply(allowed.flat, question) is none and not db.is_asking(question))
  }

  claim every offer in db.offered(allowed.flat) { allowed.offers.has(offer) }
  claim every offer in allowed.offers {
    if tx.now < offer.period.end { db.offered(allowed.flat).has(offer) }
  }

  // An offer that's over is kept only while a visit in it could come back.
  claim every offer in db.offered(allowed.flat) {
    tx.now < offer.period.end or any id: Text {
      db.visits.row(id) is some(visit)
        and visit.can_stand()
        and visit.flats.has(allowed.flat)
        and offer.period.contains(visit.period)
    }
  }

  claim if periods.in_order(allowed.offers) { periods.in_order(db.offered(allowed.flat)) }
  claim is_own_change(old db, db, allowed.flat, tx.now)
  claim every id: Text {
    db.visits.row(id) == (old db).visits.row(id)
      or ((old db).visits.row(id) is some(was)
        and was.is_standing(tx.now)
        and was.flats.has(allowed.flat)
        and not allowed.admits(id, was)
        and db.visits.row(id) == some(Visit {
          ..was,
          ending: Ending { cause: :withdrawn(allowed.flat), by: tx.user_id, at: tx.now, reason },
        }))
  }

  flat = allowed.flat
  var left_out = db.visits_to(flat, tx.now)
  left_out.retain((id, visit) => not allowed.admits(id, visit))
  db.call_off(left_out, Ending { cause: :withdrawn(flat), by: tx.user_id, at: tx.now, reason })

  kept = Permission {
    flat,
    offers: periods.still_needed(allowed.offers, revivable_periods(db, flat, tx.now), tx.now),
    holds: holds_still_needed(db, allowed.offers, allowed.holds),
    replies: replies_still_needed(db, allowed.replies),
  }

  // No visit to come needed a dropped one, since an offer lasts as long as any visit inside it.
  prove every period: Period {
    if tx.now < period.end and covers(allowed.offers, period) { covers(kept.offers, period) }
  }

  prove every id: Text {
    if db.visits.row(id) is some(visit) and visit.is_standing(tx.now) and visit.flats.has(flat) {
      allowed.admits(id, visit) and kept.admits(id, visit)
    }
  }

  db.offers.put(flat, Private("{flat}", take kept.offers))
  db.holds.put(flat, Private("{flat}", SavedHolds { holds: take kept.holds }))
  db.replies.put(flat, Private("{flat}", take kept.replies))
}

// Whoever lives in the flat next hasn't agreed to anything.
pub fn clear_for_next_tenant(edit db: State, edit tx: Tx, flat: Flat) {
  ending = Ending { cause: :tenant_left, by: tx.user_id, at: tx.now }
  visits = db.visits_to(flat, tx.now)
  db.call_off(visits, ending)
  db.offers.remove(flat)
  db.holds.remove(flat)
  db.replies.remove(flat)
}

// ## What can no longer count

// The answers to a request that has ended count for nothing, unless a visit was reserved on them.
fn replies_still_needed(db: State, replies: Replies) -> Replies {
  claim every question: Question {
    result.get(question) == replies.get(question)
      or (result.get(question) is none and not db.is_asking(question))
  }

  claim every id: Text {
    if db.visits.row(id) is some(visit) and visit.can_stand() {
      visit.entry_by_yes(result) == visit.entry_by_yes(replies)
    }
  }

  reserved = db.reserved_questions()
  var needed = copy replies
  needed.retain((question, _) => db.is_asking(question) or reserved.has(question))
  needed
}

// A visit that's inside an ordinary offer again mustn't fall back on a hold later.
fn holds_still_needed(db: State, offers: [Offer], held: Holds) -> Holds {
  claim every id: Text {
    if db.visits.row(id) is some(visit) and visit.can_stand() and not covers(offers, visit.period) {
      result.get(id) == held.get(id)
    } else {
      result.get(id) is none
    }
  }

  var needed = copy held
  needed.retain((id, _) => {
    db.visits.get(id) is some(visit) and visit.can_stand() and not covers(offers, visit.period)
  })

  needed
}

// The times of the flat's visits that are over, but could come back.
fn revivable_periods(db: State, flat: Flat, now: Moment) -> List<Period> {
  claim every period in result {
    any id: Text {
      db.visits.row(id) is some(visit)
        and visit.can_stand()
        and visit.flats.has(flat)
        and visit.period == period
    }
  }

  db.revivable_visits(now)
    .values()
    .filter(visit => visit.flats.has(flat))
    .map(visit => visit.period)
}
