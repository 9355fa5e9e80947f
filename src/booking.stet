// The landlord reserves a time for a repair, or changes it.
import calls { Seen }
import time
import server/backend { Staff, Tx }
import ../share/flat { Flat }
import ../share/job { Job }
import ../share/slot { ClockTime }
import ./access { Viewer }
import ./door { suits }
import ./house_clock { HouseClock }
import ./past_visits
import ./periods { Period }
import ./plan { Plan, open_job, period_from }
import ./request_types { Question, Reply }
import ./state { Repair, State }
import ./visit { Ending, Visit, Yes }
import ./visit_rules

// If the repair has a visit to come, that's called off, and this one takes its place.
// allow(mass-assignment): the Job in `seen` is only compared.
export mutation reserve(
  landlord: Staff,
  edit db: State,
  edit tx: Tx,
  seen: Seen<Plan>,
  day: time.Date,
  from: ClockTime,
) {
  // The rules would all hold if every time were refused, so this claims just when one is accepted.
  claim succeeds == may_reserve(old db, seen.value, day, from, tx.now)

  // The visit is for the repair that the landlord saw, at the time that they chose.
  claim if succeeds {
    any id: Text {
      (old db).visits.row(id) is none and db.visits.row(id) is not none
    }
  }

  claim every id: Text {
    if (old db).visits.row(id) is none and db.visits.row(id) is some(visit) {
      is_as_chosen(old db, visit, seen.value, day, from) and visit.is_standing(tx.now)
    }
  }

  // A flat's yes to that time sets its way in, and is the fresh one that a later visit needs.
  claim every id: Text {
    if (old db).visits.row(id) is none and db.visits.row(id) is some(visit) {
      has_yeses(old db, visit)
    }
  }

  // No other repair loses its visit.
  claim every id: Text {
    if (old db).visits.row(id) is some(other) and other.repair_id != seen.value.repair_id {
      db.visits.row(id) == some(other)
    }
  }

  // The proofs of the rules go by these three.
  claim every id: Text {
    if (old db).visits.row(id) is some(was) {
      ending = Ending { cause: :time_changed, by: tx.user_id, at: tx.now }
      db.visits.row(id) == some(was)
        or (was.is_standing(tx.now) and db.visits.row(id) == some(Visit { ..was, ending }))
    }
  }

  claim every id: Text {
    every other_id: Text {
      if (old db).visits.row(id) is none
          and db.visits.row(id) is some(visit)
          and db.visits.row(other_id) is some(other)
          and other_id != id
          and other.is_standing(tx.now) {
        not visit_rules.clash(visit, other)
      }
    }
  }

  claim if succeeds and past_visits.all_could_go_ahead(old db) {
    past_visits.coming_are_sound(db, tx.now)
  }

  visit = checked_visit(db, landlord, seen, day, from, tx.now)
  replaced = db.visits_for(visit.repair_id, tx.now)
  db.call_off(replaced, Ending { cause: :time_changed, by: tx.user_id, at: tx.now })
  db.requests.remove(visit.repair_id)
  db.visits.insert(tx.new_id(), visit)

  // No flat's permission has changed.
  prove every flat: Flat {
    every id: Text {
      every it: Visit { db.admits(flat, id, it) == (old db).admits(flat, id, it) }
    }
  }
}

// The visit that the landlord asked for, if it can be reserved.
fn checked_visit(
  db: State,
  landlord: Staff,
  seen: Seen<Plan>,
  day: time.Date,
  from: ClockTime,
  now: Moment,
) -> Visit {
  claim succeeds == may_reserve(db, seen.value, day, from, now)
  claim if succeeds {
    is_as_chosen(db, result, seen.value, day, from) and result.is_standing(now)
  }

  claim if succeeds { has_yeses(db, result) }
  claim every id: Text {
    if succeeds {
      every flat in result.flats { db.admits(flat, id, result) }
    }
  }

  repair_id = seen.value.repair_id
  job = open_job(db, landlord, seen)
  period = period_from(HouseClock(db.house).moment(day, from), job)
  viewer = access.as_landlord(landlord)
  check_flats(db, viewer, repair_id, job, period, now)

  // It's still to come, since a job has a flat, and that has some notice.
  prove suits(db, repair_id, job.flats[0], period, now) and now < period.end
  if db.visits_for(repair_id, now).any((_, earlier) => earlier.period == period) {
    fail calls.invalid("The visit is at that time already.")
  }

  request_id = db.request_about(repair_id, period)
  Visit {
    repair_id,
    title: job.title,
    flats: job.flats,
    period,
    reserved_at: now,
    is_first: db.visit_count(repair_id) == 0,
    yeses: if request_id is some(id) {
      yeses_to(db, viewer, job.flats, Question { repair_id, request_id: id, period })
    } else {
      []
    },
    request_id,
  }
}

fn yeses_to(db: State, viewer: Viewer, flats: [Flat], question: Question) -> List<Yes> {
  claim every yes in result {
    db.reply(yes.flat, question) is some(reply)
      and reply.answer is not :no
      and reply.by == yes.by
      and reply.at == yes.at
  }

  claim every flat in flats {
    if viewer.may_see(flat)
        and db.reply(flat, question) is some(reply)
        and reply.answer is not :no {
      any yes in result { yes.flat == flat }
    }
  }

  flats.filter_map(flat => {
    Reply { answer, by, at } = try access.replies(db, viewer, flat).get(question)
    if answer is :no { none } else { Yes { flat, by, at } }
  })
}

spec fn is_as_chosen(db: State, visit: Visit, plan: Plan, day: time.Date, from: ClockTime) -> Bool {
  visit.repair_id == plan.repair_id
    and visit.is_for(plan.job)
    and HouseClock(db.house).moment(day, from) returns start
    and visit.period.start == start
    and visit.ending is none
}

spec fn has_yeses(db: State, visit: Visit) -> Bool {
  every flat in visit.flats {
    said = db.answer(flat, visit.repair_id, visit.period)?.entry()
    db.yes_to(flat, visit) == said
      and visit.yeses.any(yes => yes.flat == flat) == (said is not none)
  }
}

// Whether the plan is up to date, and the time suits every flat and isn't the visit's already.
spec fn may_reserve(db: State, plan: Plan, day: time.Date, from: ClockTime, now: Moment) -> Bool {
  db.repairs.row(plan.repair_id) == some(Repair { job: plan.job, is_closed: false })
    and db.visit_count(plan.repair_id) == plan.visits_so_far
    and HouseClock(db.house).moment(day, from) returns start
    and (every flat in plan.job.flats {
      suits(db, plan.repair_id, flat, period_from(start, plan.job), now)
    })
    and every id: Text {
      if db.visits.row(id) is some(own)
          and own.is_standing(now)
          and own.repair_id == plan.repair_id {
        own.period != period_from(start, plan.job)
      }
    }
}

fn check_flats(db: State, viewer: Viewer, repair_id: Str, job: Job, period: Period, now: Moment) {
  claim succeeds == every flat in job.flats { suits(db, repair_id, flat, period, now) }
  proved require viewer.is_landlord()

  for flat in job.flats {
    if door.why_not(db, viewer, repair_id, flat, period, now) is some(reason) {
      fail calls.invalid(reason)
    }
  }
}
