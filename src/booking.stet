// The landlord reserves a time for a repair, or changes it.
import calls { Seen }
import time
import server/backend { Staff, Tx }
import ../share/flat { Flat }
import ../share/job { Job }
import ../share/notice_hours { notice_text }
import ../share/slot { ClockTime }
import ./access { Viewer }
import ./finder { Door, Obstacle }
import ./house_clock { HouseClock }
import ./past_visits
import ./periods { Period, covers }
import ./request { Question, Replies, Reply, Request }
import ./state { Repair, State }
import ./visit { Ending, Visit, Yes }
import ./visit_rules

// What the landlord had in front of them. With the count of visits here, a screen that's out of
// date can't move a visit that it never showed.
pub data Plan { repair_id: Text, job: Job, visits_so_far: Int }

pub fn Plan.new(db: State, repair_id: Str, repair: Repair) -> Plan {
  Plan { repair_id, job: repair.job, visits_so_far: db.visit_count(repair_id) }
}

// If the repair has a visit to come, that's called off, and this one takes its place.
// allow(mass-assignment): the Job in `seen` is only compared.
export mutation reserve(
  landlord: Staff,
  edit db: State,
  edit tx: Tx,
  seen: Seen<Plan>,
  day: time.Date,
  from: ClockTime,
) {
  // The rules would all hold if every time were refused, so this claims just when one is accepted.
  claim succeeds == may_reserve(old db, seen.value, day, from, tx.now)

  // The visit is for the repair that the landlord saw, at the time that they chose.
  claim if succeeds {
    any id: Text {
      (old db).visits.row(id) is none and db.visits.row(id) is not none
    }
  }

  claim every id: Text {
    if (old db).visits.row(id) is none and db.visits.row(id) is some(visit) {
      is_as_chosen(old db, visit, seen.value, day, from) and visit.is_standing(tx.now)
    }
  }

  // A flat's yes to that time sets its way in, and is the fresh one that a later visit needs.
  claim every id: Text {
    if (old db).visits.row(id) is none and db.visits.row(id) is some(visit) {
      has_yeses(old db, visit)
    }
  }

  // No other repair loses its visit.
  claim every id: Text {
    if (old db).visits.row(id) is some(other) and other.repair_id != seen.value.repair_id {
      db.visits.row(id) == some(other)
    }
  }

  // The proofs of the rules go by these two.
  claim every id: Text {
    every other_id: Text {
      if (old db).visits.row(id) is none
          and db.visits.row(id) is some(visit)
          and db.visits.row(other_id) is some(other)
          and other_id != id
          and other.is_standing(tx.now) {
        not visit_rules.clash(visit, other)
      }
    }
  }

  claim if succeeds and past_visits.all_could_go_ahead(old db) {
    past_visits.coming_are_sound(db, tx.now)
  }

  visit = checked_visit(db, landlord, seen, day, from, tx.now)
  replaced = db.visits_for(visit.repair_id, tx.now)
  db.call_off(replaced, Ending { cause: :time_changed, by: tx.user_id, at: tx.now })
  db.requests.remove(visit.repair_id)
  db.visits.insert(tx.new_id(), visit)

  // No flat's permission has changed.
  prove every flat: Flat {
    every id: Text {
      every it: Visit { db.admits(flat, id, it) == (old db).admits(flat, id, it) }
    }
  }
}

// The visit that the landlord asked for, if it can be reserved.
fn checked_visit(
  db: State,
  landlord: Staff,
  seen: Seen<Plan>,
  day: time.Date,
  from: ClockTime,
  now: Moment,
) -> Visit {
  claim succeeds == may_reserve(db, seen.value, day, from, now)
  claim if succeeds {
    is_as_chosen(db, result, seen.value, day, from) and result.is_standing(now)
  }

  claim if succeeds { has_yeses(db, result) }
  claim every id: Text {
    if succeeds {
      every flat in result.flats { db.admits(flat, id, result) }
    }
  }

  repair_id = seen.value.repair_id
  job = open_job(db, landlord, seen)
  period = period_from(HouseClock(db.house).moment(day, from), job)
  viewer = access.as_landlord(landlord)
  check_flats(db, viewer, repair_id, job, period, now)

  // It's still to come, since a job has a flat, and that has some notice.
  prove suits(db, repair_id, job.flats[0], period, now) and now < period.end
  if db.visits_for(repair_id, now).any((_, earlier) => earlier.period == period) {
    fail calls.invalid("The visit is at that time already.")
  }

  request_id = db.request_about(repair_id, period)
  Visit {
    repair_id,
    title: job.title,
    flats: job.flats,
    period,
    reserved_at: now,
    is_first: db.visit_count(repair_id) == 0,
    yeses: if request_id is some(id) {
      yeses_to(db, viewer, job.flats, Question { repair_id, request_id: id, period })
    } else {
      []
    },
    request_id,
  }
}

fn yeses_to(db: State, viewer: Viewer, flats: [Flat], question: Question) -> List<Yes> {
  claim every yes in result {
    db.reply(yes.flat, question) is some(reply)
      and reply.answer is not :no
      and reply.by == yes.by
      and reply.at == yes.at
  }

  claim every flat in flats {
    if viewer.may_see(flat)
        and db.reply(flat, question) is some(reply)
        and reply.answer is not :no {
      any yes in result { yes.flat == flat }
    }
  }

  flats.filter_map(flat => {
    Reply { answer, by, at } = try access.replies(db, viewer, flat).get(question)
    if answer is :no { none } else { Yes { flat, by, at } }
  })
}

// Fails unless the repair is open, and as the landlord saw it.
pub fn open_job(db: State, landlord: Staff, seen: Seen<Plan>) -> Job {
  repair = access.repair(db, landlord, seen.value.repair_id)
  seen.check_unchanged(Plan(db, seen.value.repair_id, repair))
  if repair.is_closed { fail calls.invalid("This repair has been closed.") }
  repair.job
}

spec fn is_as_chosen(db: State, visit: Visit, plan: Plan, day: time.Date, from: ClockTime) -> Bool {
  visit.repair_id == plan.repair_id
    and visit.is_for(plan.job)
    and HouseClock(db.house).moment(day, from) returns start
    and visit.period.start == start
    and visit.ending is none
}

spec fn has_yeses(db: State, visit: Visit) -> Bool {
  every flat in visit.flats {
    said = db.answer(flat, visit.repair_id, visit.period)?.entry()
    db.yes_to(flat, visit) == said
      and visit.yeses.any(yes => yes.flat == flat) == (said is not none)
  }
}

// Whether the plan is up to date, and the time suits every flat and isn't the visit's already.
spec fn may_reserve(db: State, plan: Plan, day: time.Date, from: ClockTime, now: Moment) -> Bool {
  db.repairs.row(plan.repair_id) == some(Repair { job: plan.job, is_closed: false })
    and db.visit_count(plan.repair_id) == plan.visits_so_far
    and HouseClock(db.house).moment(day, from) returns start
    and (every flat in plan.job.flats {
      suits(db, plan.repair_id, flat, period_from(start, plan.job), now)
    })
    and every id: Text {
      if db.visits.row(id) is some(own)
          and own.is_standing(now)
          and own.repair_id == plan.repair_id {
        own.period != period_from(start, plan.job)
      }
    }
}

pub fn period_from(start: Moment, job: Job) -> Period {
  Period { start, end: start + job.length() }
}

fn check_flats(db: State, viewer: Viewer, repair_id: Str, job: Job, period: Period, now: Moment) {
  claim succeeds == every flat in job.flats { suits(db, repair_id, flat, period, now) }
  proved require viewer.is_landlord()

  for flat in job.flats { check_flat(db, viewer, repair_id, flat, period, now) }
}

fn check_flat(db: State, viewer: Viewer, repair_id: Str, flat: Flat, period: Period, now: Moment) {
  claim if succeeds { suits(db, repair_id, flat, period, now) }
  claim if fails { not suits(db, repair_id, flat, period, now) }
  proved require viewer.is_landlord()

  obstacle = door(db, viewer, repair_id, flat, now).obstacle(period, now) else return
  fail calls.invalid(explain(db, flat, obstacle))
}

// For a flat that's added to a visit, that's a new one, so it has to suit as a reservation would.
pub fn check_added_flat(db: State, landlord: Staff, visit: Visit, flat: Flat, now: Moment) {
  claim succeeds == suits(db, visit.repair_id, flat, visit.period, now)

  its_door = door(db, access.as_landlord(landlord), visit.repair_id, flat, now)
  obstacle = its_door.obstacle(visit.period, now) else return
  (name, when) = (db.house.flat_name(flat), HouseClock(db.house).slot(visit.period).text())
  fail calls.invalid(
    "{name} can't be added to the visit on {when}. {explain(db, flat, obstacle)}",
    field: "flats",
  )
}

// The flat has said yes, or has offered the time and not answered.
pub spec fn suits(db: State, repair_id: Str, flat: Flat, period: Period, now: Moment) -> Bool {
  is_free(db, repair_id, flat, period, now)
    and if db.answer(flat, repair_id, period) is some(answer) {
      answer is not :no
    } else {
      covers(db.offered(flat), period)
    }
}

// Whether the flat's notice and its other visits allow it.
pub spec fn is_free(db: State, repair_id: Str, flat: Flat, period: Period, now: Moment) -> Bool {
  period.start - now >= db.notice(flat).duration() and every id: Text {
    if db.visits.row(id) is some(other) and other.is_standing(now) and other.flats.has(flat) {
      other.repair_id == repair_id or not other.period.overlaps(period)
    }
  }
}

// Why a flat's notice or another visit doesn't allow this time, or none if they all do.
pub fn ruled_out(db: State, doors: [Door], period: Period, now: Moment) -> Text? {
  claim (result is none)
    == every door in doors { door.obstacle(period, now) is not some(:too_soon | :taken) }

  for door in doors {
    if door.obstacle(period, now) is some(obstacle) and obstacle is :too_soon | :taken {
      return explain(db, door.flat, obstacle)
    }
  }

  none
}

fn explain(db: State, flat: Flat, obstacle: Obstacle) -> Text {
  name = db.house.flat_name(flat)
  match obstacle {
    :too_soon => "That's too soon. The notice for {name} is {notice_text(db.notice(flat).hours)}."
    :taken => "{name} has another visit then."
    :declined => "{name} has said no to that time."
    :not_offered => "That time isn't on offer from {name}."
  }
}

// The job's flats, leaving out any that the viewer may not see.
pub fn doors(db: State, viewer: Viewer, repair_id: Str, job: Job, now: Moment) -> List<Door> {
  claim if viewer.is_landlord() {
    (every found in result {
      job.flats.has(found.flat) and is_true(db, found, repair_id, now)
    })
      and every flat in job.flats {
        any found in result { found.flat == flat }
      }
  }

  job.flats.filter(flat => viewer.may_see(flat)).map(flat => door(db, viewer, repair_id, flat, now))
}

// A repair's own visit isn't in its way, since a new one would replace that.
fn door(db: State, viewer: Viewer, repair_id: Str, flat: Flat, now: Moment) -> Door {
  claim result.flat == flat
  claim if viewer.is_landlord() { is_true(db, result, repair_id, now) }

  others = db.visits_to(flat, now).values().filter(other => other.repair_id != repair_id)
  (yeses, noes) = answered(db.requests.get(repair_id), access.replies(db, viewer, flat), repair_id)
  Door {
    flat,
    offers: access.offers(db, viewer, flat),
    notice: db.notice(flat).duration(),
    busy: others.map(other => other.period),
    yeses,
    noes,
  }
}

// The asked times that a flat has said yes to, and no to.
fn answered(request: Request?, replies: Replies, repair_id: Str) -> (List<Period>, List<Period>) {
  claim every period: Period {
    said = if request is some(it) and it.times.has(period) {
      it.answer(replies, repair_id, period)
    } else {
      none
    }

    result.0.has(period) == (said is some(:home | :key))
      and result.1.has(period) == (said is some(:no))
  }

  asked = request else return ([], [])
  (
    asked.times.filter(it => asked.answer(replies, repair_id, it) is some(:home | :key)),
    asked.times.filter(it => asked.answer(replies, repair_id, it) is some(:no)),
  )
}

// Whether the door's obstacles are just those that its flat has for this repair.
pub spec fn is_true(db: State, door: Door, repair_id: Str, now: Moment) -> Bool {
  every period: Period {
    (door.obstacle(period, now) is none) == suits(db, repair_id, door.flat, period, now)
      and (door.obstacle(period, now) is some(:too_soon | :taken))
        != is_free(db, repair_id, door.flat, period, now)
  }
}
