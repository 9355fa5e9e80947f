// Finding visits in the State, and calling them off.
part of state

// How many visits have ever been reserved for a repair.
pub fn State.visit_count(self, repair_id: Str) -> Int {
  claim (result == 0) == every id: Text { @visits.row(id)?.repair_id != repair_id }

  @visits.count_by(it => it.repair, repair_id)
}

// The visits that are still to come or under way, by id. Three flats have few enough to read all.
pub fn State.standing_visits(self, now: Moment) -> Map<Text, Visit> {
  claim every id, visit in result { @visits.row(id) == some(visit) and visit.is_standing(now) }
  claim every id: Text {
    if @visits.row(id) is some(visit) and visit.is_standing(now) { result.get(id) == some(visit) }
  }

  var standing = @visits.all().to_map()
  standing.retain((_, visit) => visit.is_standing(now))
  standing
}

// The standing visits that need this flat.
pub fn State.visits_to(self, flat: Flat, now: Moment) -> Map<Text, Visit> {
  claim every id, visit in result {
    @visits.row(id) == some(visit) and visit.is_standing(now) and visit.flats.has(flat)
  }

  claim every id: Text {
    if @visits.row(id) is some(visit) and visit.is_standing(now) and visit.flats.has(flat) {
      result.get(id) == some(visit)
    }
  }

  claim result.is_empty() == every id: Text {
    if @visits.row(id) is some(visit) and visit.flats.has(flat) { not visit.is_standing(now) }
  }

  var visits = @standing_visits(now)
  visits.retain((_, visit) => visit.flats.has(flat))
  visits
}

// The standing visits for this repair, of which the rules allow at most one.
pub fn State.visits_for(self, repair_id: Str, now: Moment) -> Map<Text, Visit> {
  claim every id, visit in result {
    @visits.row(id) == some(visit) and visit.is_standing(now) and visit.repair_id == repair_id
  }

  claim every id: Text {
    if @visits.row(id) is some(visit) and visit.is_standing(now) and visit.repair_id == repair_id {
      result.get(id) == some(visit)
    }
  }

  var visits = @standing_visits(now)
  visits.retain((_, visit) => visit.repair_id == repair_id)
  visits
}

// The visits that are over, but would stand again if the clock were set back.
pub fn State.revivable_visits(self, now: Moment) -> Map<Text, Visit> {
  claim every id, visit in result {
    @visits.row(id) == some(visit) and visit.can_stand() and not visit.is_standing(now)
  }

  claim every id: Text {
    if @visits.row(id) is some(visit) and visit.can_stand() and not visit.is_standing(now) {
      result.get(id) == some(visit)
    }
  }

  var visits = @visits.all().to_map()
  visits.retain((_, visit) => visit.can_stand() and not visit.is_standing(now))
  visits
}

// Calls off each of these visits, and leaves the rest alone.
pub fn State.call_off(edit self, visits: Map<Text, Visit>, ending: Ending) {
  claim identical(self, State { ..old self, visits: @visits })
  claim @visits.has_same_origin(old @visits)
  claim every id: Text {
    if visits.get(id) is some(visit) {
      @visits.row(id) == some(Visit { ..visit, ending })
    } else {
      @visits.row(id) == (old @visits).row(id)
    }
  }

  for id, visit in visits {
    invariant @visits.has_same_origin(old @visits)
    invariant every key: Text {
      if visits.get(key) is some(done) and not _rest.has(key) {
        @visits.row(key) == some(Visit { ..done, ending })
      } else {
        @visits.row(key) == (old @visits).row(key)
      }
    }

    @visits.put(id, Visit { ..visit, ending })
  }
}
