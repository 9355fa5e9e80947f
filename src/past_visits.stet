// A visit is over by the server's clock, which may be wrong. If that's set back, a visit comes back
// as long as it could still go ahead as its tenants were told, and otherwise stays over.
import ../share/flat { Flat }
import ./state { State }
import ./visit { Visit }
import ./visit_rules { admits, clash }

// This runs as part of every change, so that no mutation has to think about the clock.
pub fn keep_unsound_visits_over(before: State, edit db: State, now: Moment) {
  claim identical(db, State { ..old db, visits: db.visits })
  claim db.visits.has_same_origin(old db.visits)
  claim every id: Text {
    db.visits.row(id) == (old db).visits.row(id)
      or ((old db).visits.row(id) is some(was)
        and was.can_stand()
        and was.period.end <= now
        and db.visits.row(id) == some(Visit { ..was, stays_over: true }))
  }

  claim every id: Text {
    if db.visits.row(id) is some(visit) and visit.can_stand() and visit.period.end <= now {
      could_go_ahead(db, id, visit) and not is_edited(before, db, visit.repair_id)
    }
  }

  claim if coming_are_sound(old db, now) { all_could_go_ahead(db) }

  // The proof that visits stay inside the offers goes by this.
  claim every flat: Flat {
    every id: Text {
      if db.visits.row(id) is some(visit) and visit.is_standing(now) {
        (old db).visits.row(id) == some(visit)
          and db.admits(flat, id, visit) == (old db).admits(flat, id, visit)
      }
    }
  }

  proof visit_rules.clash_is_mutual()
  var unsound = db.revivable_visits(now)
  unsound.retain(
    (id, visit) => not is_sound(db, id, visit) or is_edited(before, db, visit.repair_id)
  )
  for id, visit in unsound {
    invariant db.visits.has_same_origin(old db.visits)
    invariant every key: Text {
      if unsound.get(key) is some(done) and not _rest.has(key) {
        db.visits.row(key) == some(Visit { ..done, stays_over: true })
      } else {
        db.visits.row(key) == (old db).visits.row(key)
      }
    }

    db.visits.put(id, Visit { ..visit, stays_over: true })
  }
}

// Nobody is mailed about an edit under a visit that seems over, so that visit mustn't come back.
fn is_edited(before: State, after: State, repair_id: Str) -> Bool {
  before.repairs.get(repair_id)?.job != after.repairs.get(repair_id)?.job
}

pub fn is_sound(db: State, id: Str, visit: Visit) -> Bool {
  // The rule and the code both call this, so only this claim would notice a mistake in it.
  claim result == could_go_ahead(db, id, visit)

  db.repairs.get(visit.repair_id) is some(repair)
    and not repair.is_closed
    and visit.is_for(repair.job)
    and visit.flats.all(flat => admits(db, flat, id, visit))
    and db.visits.all().to_map().all((other_id, other) => {
      other_id == id or not other.can_stand() or not clash(visit, other)
    })
}

// Whether it's the one visit for an open repair, and every flat has its time on offer, and free.
spec fn could_go_ahead(db: State, id: Str, visit: Visit) -> Bool {
  db.repairs.row(visit.repair_id) is some(repair)
    and not repair.is_closed
    and visit.is_for(repair.job)
    and (every flat in visit.flats { db.admits(flat, id, visit) })
    and every other_id: Text {
      if db.visits.row(other_id) is some(other) and other_id != id and other.can_stand() {
        not clash(visit, other)
      }
    }
}

// What keeps a visit from breaking a rule at any time that the clock might show.
pub spec fn all_could_go_ahead(db: State) -> Bool {
  every id: Text {
    if db.visits.row(id) is some(visit) and visit.can_stand() { could_go_ahead(db, id, visit) }
  }
}

// A mutation's share of that. `keep_unsound_visits_over` then deals with the visits that are over.
pub spec fn coming_are_sound(db: State, now: Moment) -> Bool {
  every id: Text {
    if db.visits.row(id) is some(visit) and visit.is_standing(now) {
      db.repairs.row(visit.repair_id) is some(repair)
        and not repair.is_closed
        and visit.is_for(repair.job)
        and (every flat in visit.flats { db.admits(flat, id, visit) })
        and every other_id: Text {
          if db.visits.row(other_id) is some(other) and other_id != id and other.is_standing(now) {
            not clash(visit, other)
          }
        }
    }
  }
}
