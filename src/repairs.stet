// The landlord enters repairs, edits them and closes them.
import calls { Edit }
import server/backend { Now, Staff, Tx }
import ../share/flat { all_flats }
import ../share/job { Job, NeededFlats }
import ./access
import ./booking { Plan }
import ./progress { Progress }
import ./state { Repair, State }
import ./visit_card { VisitCard }

pub data RepairDetails { plan: Plan, is_closed: Bool, visits: List<VisitCard>, request: Progress? }

export query one(landlord: Staff, db: State, now: Now, id: Text) -> RepairDetails {
  claim if succeeds {
    every card in result.visits { visit_card.is_true(db, card, now) }
  }

  repair = access.repair(db, landlord, id)
  viewer = access.as_landlord(landlord)
  cards = visit_card.cards(db, viewer, now)
  RepairDetails {
    plan: Plan(db, id, repair),
    is_closed: repair.is_closed,
    visits: cards.filter(card => card.repair_id == id),
    request: progress.of(db, viewer, id, now),
  }
}

// allow(mass-assignment): every field of a Job is the landlord's to set.
export mutation add(_: Staff, edit db: State, edit tx: Tx, job: Job) -> Text {
  id = tx.new_id()
  db.repairs.insert(id, Repair { job: tidied(job) })
  id
}

// allow(mass-assignment): every field of a Job is the landlord's to set.
export mutation update(
  landlord: Staff,
  edit db: State,
  edit tx: Tx,
  id: Text,
  change: Edit<Job>,
) -> Job {
  repair = access.repair(db, landlord, id)
  job = tidied(change.over(repair.job))
  if db.visits_for(id, tx.now).any((_, visit) => not visit.is_for(job)) {
    fail calls.invalid(
      "Tenants have been told the title, the flats and the length. Cancel the visit to change those."
    )
  }

  if job != Job { ..repair.job, worker: job.worker, note: job.note } { db.requests.remove(id) }
  db.repairs.put(id, Repair { ..repair, job })
  job
}

// Puts the flats in order, with each one once.
fn tidied(job: Job) -> Job {
  flats =
    NeededFlats.of(all_flats.filter(flat => job.flats.has(flat))) else panic("a job has a flat")
  Job { ..job, flats }
}

// A repair is closed when it's done, or is no longer wanted.
export mutation set_closed(
  landlord: Staff,
  edit db: State,
  edit tx: Tx,
  id: Text,
  is_closed: Bool,
) {
  repair = access.repair(db, landlord, id)
  if is_closed and not db.visits_for(id, tx.now).is_empty() {
    fail calls.invalid("This repair still has a visit. Cancel it, or wait until it's over.")
  }

  if is_closed != repair.is_closed { db.requests.remove(id) }
  db.repairs.put(id, Repair { ..repair, is_closed })
}
