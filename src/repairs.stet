// The landlord enters repairs, edits them and closes them.
import calls { Edit }
import server/backend { Now, Staff, Tx }
import ../share/flat { all_flats }
import ../share/job { Job, NeededFlats }
import ./access
import ./booking { Plan }
import ./progress { Progress }
import ./state { Repair, State }
import ./visit { Addition, Visit }
import ./visit_card { VisitCard }

pub data RepairDetails { plan: Plan, is_closed: Bool, visits: List<VisitCard>, request: Progress? }

export query one(landlord: Staff, db: State, now: Now, id: Text) -> RepairDetails {
  claim if succeeds {
    every card in result.visits { visit_card.is_true(db, card, now) }
  }

  repair = access.repair(db, landlord, id)
  viewer = access.as_landlord(landlord)
  cards = visit_card.cards(db, viewer, now)
  RepairDetails {
    plan: Plan(db, id, repair),
    is_closed: repair.is_closed,
    visits: cards.filter(card => card.repair_id == id),
    request: progress.of(db, viewer, id, now),
  }
}

// allow(mass-assignment): every field of a Job is the landlord's to set.
export mutation add(_: Staff, edit db: State, edit tx: Tx, job: Job) -> Text {
  id = tx.new_id()
  db.repairs.insert(id, Repair { job: tidied(job) })
  id
}

// A flat that's added to the repair is added to its visit too, if it has one to come.
// allow(mass-assignment): every field of a Job is the landlord's to set.
export mutation update(
  landlord: Staff,
  edit db: State,
  edit tx: Tx,
  id: Text,
  change: Edit<Job>,
) -> Job {
  repair = access.repair(db, landlord, id)
  job = tidied(change.over(repair.job))
  if job != Job { ..repair.job, worker: job.worker, note: job.note } { db.requests.remove(id) }
  if standing_visit(db, id, tx.now) is some((visit_id, visit)) {
    fitted = fitted_to(db, landlord, visit, job, tx.now)
    if fitted != visit { db.visits.put(visit_id, fitted) }
  }

  db.repairs.put(id, Repair { ..repair, job })
  job
}

fn standing_visit(db: State, repair_id: Str, now: Moment) -> (Text, Visit)? {
  visits = db.visits_for(repair_id, now)
  id = try visits.keys().first()
  if visits.any((other, _) => other != id) { panic("no repair has two visits to come") }
  (id, visits[id])
}

// The visit with any flats that its edited job adds. Fails if it can't take that edit.
fn fitted_to(db: State, landlord: Staff, visit: Visit, job: Job, now: Moment) -> Visit {
  added = visit.lacks(job.flats)
  fitted = if added.is_empty() {
    copy visit
  } else {
    additions = visit.additions + [Addition { flats: added, at: now }].list()
    Visit { ..visit, flats: job.flats, additions }
  }

  if not fitted.is_for(job) or not visit.flats.all(flat => job.flats.has(flat)) {
    fail calls.invalid(
      "Tenants have been told of the visit. Cancel the visit to change the title or the length, or to take a flat off."
    )
  }

  for flat in added { booking.check_added_flat(db, landlord, visit, flat, now) }
  fitted
}

// Puts the flats in order, with each one once.
fn tidied(job: Job) -> Job {
  flats =
    NeededFlats.of(all_flats.filter(flat => job.flats.has(flat))) else panic("a job has a flat")
  Job { ..job, flats }
}

// A repair is closed when it's done, or is no longer wanted.
export mutation set_closed(
  landlord: Staff,
  edit db: State,
  edit tx: Tx,
  id: Text,
  is_closed: Bool,
) {
  repair = access.repair(db, landlord, id)
  if is_closed and not db.visits_for(id, tx.now).is_empty() {
    fail calls.invalid("This repair still has a visit. Cancel it, or wait until it's over.")
  }

  if is_closed != repair.is_closed { db.requests.remove(id) }
  db.repairs.put(id, Repair { ..repair, is_closed })
}
