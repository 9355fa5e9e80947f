// The landlord enters repairs, edits them and closes them.
import calls { Edit }
import server/backend { Now, Staff, Tx }
import ../share/flat { Flat, all_flats }
import ../share/job { Job, NeededFlats }
import ./access
import ./door { is_free, suits }
import ./house_clock { HouseClock }
import ./past_visits
import ./periods
import ./plan { Plan }
import ./progress { Progress }
import ./state { Repair, State }
import ./visit { Addition, Visit }
import ./visit_card { VisitCard }

pub data RepairDetails { plan: Plan, is_closed: Bool, visits: List<VisitCard>, request: Progress? }

export query one(landlord: Staff, db: State, now: Now, id: Text) -> RepairDetails {
  claim if succeeds {
    every card in result.visits { visit_card.is_as_saved(db, card, now) }
  }

  repair = access.repair(db, landlord, id)
  viewer = access.as_landlord(landlord)
  cards = visit_card.cards(db, viewer, now)
  RepairDetails {
    plan: Plan(db, id, repair),
    is_closed: repair.is_closed,
    visits: cards.filter(card => card.repair_id == id),
    request: progress.of(db, viewer, id, now),
  }
}

// allow(mass-assignment): every field of a Job is the landlord's to set.
export mutation add(_: Staff, edit db: State, edit tx: Tx, job: Job) -> Text {
  id = tx.new_id()
  db.repairs.insert(id, Repair { job: tidied(job) })
  id
}

// A flat that's added to the repair is added to its visit too, if it has one to come.
// allow(mass-assignment): every field of a Job is the landlord's to set.
export mutation update(
  landlord: Staff,
  edit db: State,
  edit tx: Tx,
  id: Text,
  change: Edit<Job>,
) -> Job {
  // The rules would all hold if no flat could ever be added, so this claims just when one is.
  claim every visit_id: Text {
    if (old db).visits.row(visit_id) is some(was)
        and was.repair_id == id
        and was.is_standing(tx.now)
        and (old db).repairs.row(id) is some(saved)
        and change.over(saved.job) returns typed
        and any flat in typed.flats { not was.flats.has(flat) } {
      succeeds == may_add_flats(old db, was, typed, tx.now)
        and if succeeds {
          db.visits.row(visit_id) is some(it)
            and every flat: Flat { it.flats.has(flat) == typed.flats.has(flat) }
        }
    }
  }

  // No edit moves a visit, calls one off, or touches anyone's way in or yes.
  claim identical(db, State {
    ..old db,
    repairs: db.repairs,
    visits: db.visits,
    requests: db.requests,
  })

  claim every visit_id: Text {
    db.visits.row(visit_id) == (old db).visits.row(visit_id)
      or ((old db).visits.row(visit_id) is some(was)
        and was.repair_id == id
        and db.visits.row(visit_id) is some(it)
        and it == Visit { ..was, flats: it.flats, additions: it.additions })
  }

  // The proofs of the rules go by this.
  claim if succeeds and past_visits.all_could_go_ahead(old db) {
    past_visits.coming_are_sound(db, tx.now)
  }

  repair = access.repair(db, landlord, id)
  job = tidied(change.over(repair.job))
  if job != Job { ..repair.job, worker: job.worker, note: job.note } { db.requests.remove(id) }
  if only_visit_to_come(db, id, repair.job, tx.now) is some((visit_id, visit)) {
    fitted = fitted_to(db, landlord, visit, job, tx.now)
    if fitted != visit { db.visits.put(visit_id, fitted) }
  }

  db.repairs.put(id, Repair { ..repair, job })
  job
}

// Whether the job only adds flats to the visit, and each has offered its time and is free then.
spec fn may_add_flats(db: State, visit: Visit, job: Job, now: Moment) -> Bool {
  job.title == visit.title
    and job.length() == visit.period.end - visit.period.start
    and (every flat in visit.flats { job.flats.has(flat) })
    and every flat in job.flats {
      visit.flats.has(flat)
        or (periods.covers(db.offered(flat), visit.period)
          and is_free(db, visit.repair_id, flat, visit.period, now))
    }
}

// The repair's visit that's neither off nor over, with its id.
fn only_visit_to_come(db: State, repair_id: Str, job: Job, now: Moment) -> (Text, Visit)? {
  claim if result is some((id, visit)) {
    db.visits.row(id) == some(visit)
      and visit.repair_id == repair_id
      and visit.is_standing(now)
      and visit.is_for(job)
  }

  claim every id: Text {
    if db.visits.row(id) is some(visit)
        and visit.repair_id == repair_id
        and visit.is_standing(now) {
      result is some((found, _)) and found == id
    }
  }

  visits = db.visits_for(repair_id, now)
  id = try visits.keys().first()
  if visits.any((other, visit) => other != id or not visit.is_for(job)) {
    panic("a repair has one visit to come at most, and that's for its job")
  }

  (id, visits[id])
}

// The visit with any flats that its edited job adds. Fails if it can't take that edit.
fn fitted_to(db: State, landlord: Staff, visit: Visit, job: Job, now: Moment) -> Visit {
  claim if db.requests.row(visit.repair_id) is none and not visit.lacks(job.flats).is_empty() {
    succeeds == may_add_flats(db, visit, job, now)
  }

  claim if succeeds {
    result.is_for(job)
      and (every flat in visit.flats { job.flats.has(flat) })
      and result == Visit { ..visit, flats: result.flats, additions: result.additions }
  }

  added = visit.lacks(job.flats)
  fitted = if added.is_empty() {
    copy visit
  } else {
    additions = visit.additions + [Addition { flats: added, at: now }].list()
    Visit { ..visit, flats: job.flats, additions }
  }

  if not fitted.is_for(job) or not visit.flats.all(flat => job.flats.has(flat)) {
    fail calls.invalid(
      "Tenants have been told of the visit. Cancel the visit to change the title or the length, or to take a flat off."
    )
  }

  for flat in added { check_added_flat(db, landlord, visit, flat, now) }
  fitted
}

// For a flat that's added to a visit, that's a new one, so it has to suit as a reservation would.
fn check_added_flat(db: State, landlord: Staff, visit: Visit, flat: Flat, now: Moment) {
  claim succeeds == suits(db, visit.repair_id, flat, visit.period, now)

  viewer = access.as_landlord(landlord)
  reason = door.why_not(db, viewer, visit.repair_id, flat, visit.period, now) else return
  (name, when) = (db.house.flat_name(flat), HouseClock(db.house).slot(visit.period).text())
  fail calls.invalid("{name} can't be added to the visit on {when}. {reason}", field: "flats")
}

// Puts the flats in order, with each one once.
fn tidied(job: Job) -> Job {
  claim result == Job { ..job, flats: result.flats }
  claim every flat: Flat { result.flats.has(flat) == job.flats.has(flat) }

  flats =
    NeededFlats.of(all_flats.filter(flat => job.flats.has(flat))) else panic("a job has a flat")
  Job { ..job, flats }
}

// A repair is closed when it's done, or is no longer wanted.
export mutation set_closed(
  landlord: Staff,
  edit db: State,
  edit tx: Tx,
  id: Text,
  is_closed: Bool,
) {
  repair = access.repair(db, landlord, id)
  if is_closed and not db.visits_for(id, tx.now).is_empty() {
    fail calls.invalid("This repair still has a visit. Cancel it, or wait until it's over.")
  }

  if is_closed != repair.is_closed { db.requests.remove(id) }
  db.repairs.put(id, Repair { ..repair, is_closed })
}
