// The landlord asks a repair's flats about some times, or drops that request.
import calls { Seen }
import time
import server/backend { Staff, Tx }
import ../share/job { Job }
import ../share/slot { ClockTime, clock_text, day_ends, weeks_ahead }
import ./access { Viewer }
import ./door { doors_for, is_free, ruled_out }
import ./house_clock { HouseClock }
import ./periods { Period }
import ./plan { Plan, open_job, period_from }
import ./request_types { Request }
import ./state { Repair, State }

pub data Start { day: time.Date, from: ClockTime }
pub type Starts = List<Start> where 1 <= it.size <= 3, "Choose from one to three times."

// This takes the place of any request that the repair has.
// allow(mass-assignment): the Job in `seen` is only compared.
export mutation ask(
  landlord: Staff,
  edit db: State,
  edit tx: Tx,
  seen: Seen<Plan>,
  starts: Starts,
) {
  // Asking holds no hours, and leaves a visit to come standing.
  claim identical(db, State { ..old db, requests: db.requests })
  claim db.requests.differs_only_at(old db.requests, seen.value.repair_id)
  claim if succeeds {
    Plan { repair_id: id, job: seen_job, .. } = seen.value
    db.repairs.row(id) == some(Repair { job: seen_job, is_closed: false })
      and db.requests.row(id) is some(request)
      and request.times.size == starts.size
      and every period in request.times { may_ask(old db, id, seen_job, period, tx.now) }
  }

  repair_id = seen.value.repair_id
  job = open_job(db, landlord, seen)
  (viewer, clock) = (access.as_landlord(landlord), HouseClock(db.house))
  var times = List<Period>()
  for done, start in starts {
    invariant times.size == done
    invariant every asked in times { may_ask(db, repair_id, job, asked, tx.now) }

    period = within_limits(clock, start, job, tx.now)
    if objection(db, viewer, repair_id, job, period, tx.now) is some(reason) {
      fail calls.invalid("{clock.slot(period).text()}: {reason}")
    }

    if times.any(other => other.overlaps(period)) { fail calls.invalid("The times can't overlap.") }
    times.push(period)
  }

  db.requests.put(repair_id, Request { id: tx.new_id(), times: times.sorted_by(it => it.start) })
}

spec fn may_ask(db: State, repair_id: Str, job: Job, period: Period, now: Moment) -> Bool {
  period.end - period.start == job.length()
    and (every flat in job.flats { is_free(db, repair_id, flat, period, now) })
    and every id: Text {
      if db.visits.row(id) is some(own) and own.is_standing(now) and own.repair_id == repair_id {
        own.period != period
      }
    }
}

fn within_limits(clock: HouseClock, start: Start, job: Job, now: Moment) -> Period {
  if time.days_between(clock.day(now), start.day) > 7 * weeks_ahead {
    fail calls.invalid("You can ask about times up to {weeks_ahead} weeks ahead.")
  }

  if start.from + job.minutes > day_ends {
    fail calls.invalid("A visit has to end by {clock_text(day_ends)}.")
  }

  period_from(clock.moment(start.day, start.from), job)
}

// Why this time couldn't be reserved even if every flat said yes, or none if it could.
fn objection(
  db: State,
  viewer: Viewer,
  repair_id: Str,
  job: Job,
  period: Period,
  now: Moment,
) -> Text? {
  claim if result is none and viewer.is_landlord() and period.end - period.start == job.length() {
    may_ask(db, repair_id, job, period, now)
  }

  if db.visits_for(repair_id, now).any((_, visit) => visit.period == period) {
    return "The visit is at that time already."
  }

  ruled_out(db, doors_for(db, viewer, repair_id, job, now), period, now)
}

export mutation drop(landlord: Staff, edit db: State, repair_id: Text, request_id: Text) {
  claim succeeds == ((old db).requests.row(repair_id)?.id == request_id)
  claim if succeeds { db.requests.row(repair_id) is none }
  claim db.requests.differs_only_at(old db.requests, repair_id)

  _ = access.request(db, access.as_landlord(landlord), repair_id, request_id)
  db.requests.remove(repair_id)
}
