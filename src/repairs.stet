// The landlord enters repairs, edits them and closes them.
import calls { Edit }
import server/backend { Staff, Tx }
import ../share/flat { all_flats }
import ../share/job { Job, NeededFlats }
import ./access
import ./state { Repair, State }

pub data RepairDetails { key id: Text, job: Job, is_closed: Bool }

export query one(landlord: Staff, db: State, id: Text) -> RepairDetails {
  repair = access.repair(db, landlord, id)
  RepairDetails { id, job: repair.job, is_closed: repair.is_closed }
}

// allow(mass-assignment): every field of a Job is the landlord's to set.
export mutation add(_: Staff, edit db: State, edit tx: Tx, job: Job) -> Text {
  id = tx.new_id()
  db.repairs.insert(id, Repair { job: tidied(job) })
  id
}

// allow(mass-assignment): every field of a Job is the landlord's to set.
export mutation update(landlord: Staff, edit db: State, id: Text, change: Edit<Job>) -> Job {
  repair = access.repair(db, landlord, id)
  job = tidied(change.over(repair.job))
  db.repairs.put(id, Repair { ..repair, job })
  job
}

// Puts the flats in order, with each one once.
fn tidied(job: Job) -> Job {
  flats =
    NeededFlats.of(all_flats.filter(flat => job.flats.has(flat))) else panic("a job has a flat")
  Job { ..job, flats }
}

// A repair is closed when it's done, or is no longer wanted.
export mutation set_closed(landlord: Staff, edit db: State, id: Text, is_closed: Bool) {
  repair = access.repair(db, landlord, id)
  db.repairs.put(id, Repair { ..repair, is_closed })
}
