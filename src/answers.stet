// What people do about a visit once it's reserved. A visit's time never changes, so its id says
// exactly what a tenant is answering, however old their screen is.
//
// An `Answer` to an asked time is given in replies.stet, and not here. Both files keep their names,
// since those are in their calls' addresses, which a page that's still open goes on using.
import server/backend { Staff, Tx, User }
import ../share/entry { Entry }
import ./access
import ./past_visits
import ./periods { Offer, adds_only, is_offered }
import ./permission
import ./permission_specs {
  adds_no_answer, adds_no_hold, allows_no_more, is_own_change, is_taken_out, stays_out,
}
import ./roles { landlord_rank }
import ./saved_permission
import ./state { State }
import ./visit { Ending, Yes }

pub type Reason = Text where it.char_count() <= 300, "Keep this to 300 characters."

// Whether the user lives in a flat that the visit needs, and it's neither off nor over. The rules
// would all hold if every answer were refused, so each mutation here claims when it's accepted.
spec fn may_act_on(db: State, user: User, visit_id: Str, now: Moment) -> Bool {
  user.role < landlord_rank
    and db.tenancies.row(user.id) is some(own)
    and db.visits.row(visit_id) is some(visit)
    and visit.flats.has(own.flat)
    and visit.ending is none
    and not visit.stays_over
    and now < visit.period.end
}

export mutation say_yes(user: User, edit db: State, edit tx: Tx, visit_id: Text) {
  claim succeeds == may_act_on(old db, user, visit_id, tx.now)
  claim db.visits.differs_only_at(old db.visits, visit_id)
  claim if succeeds {
    db.tenancies.row(user.id) is some(own)
      and db.visits.row(visit_id) is some(it)
      and it.ending is none
      and not it.is_waiting_for(own.flat)
  }

  viewer = access.viewer(db, user)
  flat = viewer.own_flat()
  var visit = access.standing_visit(db, viewer, visit_id, tx.now)
  if not visit.is_waiting_for(flat) { return }
  visit.yeses.push(Yes { flat, by: tx.user_id, at: tx.now })
  db.visits.put(visit_id, visit)
}

// The time comes out of the flat's offers too, so that it can't just be reserved again.
export mutation withdraw(user: User, edit db: State, edit tx: Tx, visit_id: Text, reason: Reason) {
  claim succeeds == may_act_on(old db, user, visit_id, tx.now)
  claim if succeeds {
    db.visits.row(visit_id) is some(it) and it.status(tx.now) is :called_off
  }

  claim if succeeds
      and db.tenancies.row(user.id) is some(own)
      and db.visits.row(visit_id) is some(it) {
    is_taken_out(old db, db, own.flat, it.period) and stays_out(db, own.flat, it.period)
  }

  // The proofs of the rules go by these two.
  claim if succeeds and db.tenancies.row(user.id) is some(own) {
    is_own_change(old db, db, own.flat, tx.now)
  }

  claim if succeeds and past_visits.all_could_go_ahead(old db) {
    past_visits.coming_are_sound(db, tx.now)
  }

  viewer = access.viewer(db, user)
  var allowed = access.permission(db, viewer, viewer.own_flat())
  visit = access.standing_visit(db, viewer, visit_id, tx.now)
  allowed.take_out(db, visit.period, tx.now)
  saved_permission.save(edit db, edit tx, allowed, reason: reason)
}

// For a tenant who can't be home after all, or who would rather be.
export mutation set_entry(user: User, edit db: State, edit tx: Tx, visit_id: Text, entry: Entry) {
  claim every id: Text { db.visits.row(id) == (old db).visits.row(id) }
  claim if succeeds {
    db.tenancies.row(user.id) is some(own)
      and db.visits.row(visit_id) is some(it)
      and it.ending is none
      and (is_offered(db.offered(own.flat), it.period, entry)
        or db.hold(own.flat, visit_id)?.entry == entry
        or (db.yes_to(own.flat, it) == some(entry) and identical(db, old db)))
      and if db.yes_to(own.flat, it) is some(said) { said == entry }
  }

  // It lets nobody in at any other time, and lends the key for no other visit.
  claim if succeeds
      and db.tenancies.row(user.id) is some(own)
      and db.visits.row(visit_id) is some(it) {
    adds_only(
      (old db).offered(own.flat),
      [Offer { period: it.period, entry }],
      db.offered(own.flat),
    ) and every id: Text { id == visit_id or adds_no_hold(old db, db, own.flat, id) }
  }

  // Nor does it put an hour on offer that the flat hadn't offered, now or at a later switch.
  claim if succeeds and db.tenancies.row(user.id) is some(own) {
    allows_no_more(old db, db, own.flat)
  }

  // Asking for the key leaves none of those hours to another visit, unless it changes nothing.
  claim if succeeds
      and entry is :key
      and db.tenancies.row(user.id) is some(own)
      and db.visits.row(visit_id) is some(it) {
    held = (old db).hold(own.flat, visit_id)?.entry
    yes = (old db).yes_to(own.flat, it)
    if permission.entry_for((old db).offered(own.flat), held, yes, it.period) == some(:key) {
      identical(db, old db)
    } else {
      every kept in db.offered(own.flat) { not kept.period.overlaps(it.period) }
    }
  }

  // The proofs of the rules go by these three.
  claim if (old db).is_valid() { db.is_valid() }
  claim if succeeds and db.tenancies.row(user.id) is some(own) {
    adds_no_answer(old db, db, own.flat)
      and (identical(db, old db) or is_own_change(old db, db, own.flat, tx.now))
  }

  claim if succeeds and past_visits.all_could_go_ahead(old db) {
    past_visits.coming_are_sound(db, tx.now)
  }

  viewer = access.viewer(db, user)
  var allowed = access.permission(db, viewer, viewer.own_flat())
  visit = access.standing_visit(db, viewer, visit_id, tx.now)
  if allowed.way_in(visit_id, visit) == some(entry) { return }
  allowed.switch_way_in(visit_id, visit, entry)
  saved_permission.save_keeping_visits(edit db, edit tx, viewer, allowed)
}

export mutation cancel(
  landlord: Staff,
  edit db: State,
  edit tx: Tx,
  visit_id: Text,
  reason: Reason,
) {
  claim succeeds == ((old db).visits.row(visit_id) is some(it) and it.is_standing(tx.now))
  claim db.visits.differs_only_at(old db.visits, visit_id)
  claim if succeeds {
    db.visits.row(visit_id) is some(it) and it.status(tx.now) is :called_off
  }

  var visit = access.standing_visit(db, access.as_landlord(landlord), visit_id, tx.now)
  visit.ending = Ending { cause: :cancelled, by: tx.user_id, at: tx.now, reason }
  db.visits.put(visit_id, visit)
}
