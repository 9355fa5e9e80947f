// What people do about a visit once it's reserved. A visit's time never changes, so its id says
// exactly what a tenant is answering, however old their screen is.
import server/backend { Staff, Tx, User }
import ../share/entry { Entry }
import ./access
import ./offers
import ./periods { Offer }
import ./state { State }
import ./visit { Ending, Yes }

pub type Reason = Text where it.char_count() <= 300, "Keep this to 300 characters."

export mutation say_yes(user: User, edit db: State, edit tx: Tx, visit_id: Text) {
  viewer = access.viewer(db, user)
  flat = viewer.own_flat()
  var visit = access.standing_visit(db, viewer, visit_id, tx.now)
  if not visit.is_waiting_for(flat) { return }
  visit.yeses.push(Yes { flat, by: tx.user_id, at: tx.now })
  db.visits.put(visit_id, visit)
}

// The time comes out of the flat's offers too, so that it can't just be reserved again.
export mutation withdraw(user: User, edit db: State, edit tx: Tx, visit_id: Text, reason: Reason) {
  claim if succeeds {
    db.visits.row(visit_id) is some(it) and it.status(tx.now) is :called_off
  }

  viewer = access.viewer(db, user)
  flat = viewer.own_flat()
  visit = access.standing_visit(db, viewer, visit_id, tx.now)
  remaining = periods.without(access.offers(db, viewer, flat), visit.period)
  offers.replace(edit db, edit tx, flat, remaining, reason: reason)
}

// For a tenant who can't be home after all, or who would rather be.
export mutation set_entry(user: User, edit db: State, edit tx: Tx, visit_id: Text, entry: Entry) {
  viewer = access.viewer(db, user)
  flat = viewer.own_flat()
  visit = access.standing_visit(db, viewer, visit_id, tx.now)
  offers.put_in(edit db, edit tx, viewer, flat, [Offer { period: visit.period, entry }])
}

export mutation cancel(
  landlord: Staff,
  edit db: State,
  edit tx: Tx,
  visit_id: Text,
  reason: Reason,
) {
  var visit = access.standing_visit(db, access.as_landlord(landlord), visit_id, tx.now)
  visit.ending = Ending { cause: :cancelled, by: tx.user_id, at: tx.now, reason }
  db.visits.put(visit_id, visit)
}
