// A repair as the landlord saw it when they reserved a time for it, or asked about some.
import calls { Seen }
import server/backend { Staff }
import ../share/job { Job }
import ./access
import ./periods { Period }
import ./state { Repair, State }

// What the landlord had in front of them. With the count of visits here, a screen that's out of
// date can't move a visit that it never showed.
pub data Plan { repair_id: Text, job: Job, visits_so_far: Int }

pub fn Plan.new(db: State, repair_id: Str, repair: Repair) -> Plan {
  Plan { repair_id, job: repair.job, visits_so_far: db.visit_count(repair_id) }
}

// Fails unless the repair is open, and as the landlord saw it.
pub fn open_job(db: State, landlord: Staff, seen: Seen<Plan>) -> Job {
  repair = access.repair(db, landlord, seen.value.repair_id)
  seen.check_unchanged(Plan(db, seen.value.repair_id, repair))
  if repair.is_closed { fail calls.invalid("This repair has been closed.") }
  repair.job
}

pub fn period_from(start: Moment, job: Job) -> Period {
  Period { start, end: start + job.length() }
}
