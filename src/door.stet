// Whether a time suits a flat for a new visit, and if it doesn't, why.
import ../share/flat { Flat }
import ../share/job { Job }
import ../share/notice_hours { notice_text }
import ./access { Viewer }
import ./periods { Offer, Period, covers }
import ./request_types { Replies, Request }
import ./state { State }

// All that decides when someone can get into one flat. `busy` has its other visits, and
// `yeses` and `noes` its answers to the times that it's being asked about for this repair.
pub data Door {
  flat: Flat,
  offers: List<Offer>,
  notice: Duration,
  busy: List<Period>,
  yeses: List<Period> = [],
  noes: List<Period> = [],
}

pub type Obstacle = too_soon | taken | declined | not_offered

// Returns why a visit that's reserved `now` can't be in this period, or none if it can. It's only
// `:not_offered` if an offer is all that's missing.
pub fn Door.obstacle(self, period: Period, now: Moment) -> Obstacle? {
  claim (result is none)
    == (period.start - now >= @notice
      and not @noes.has(period)
      and (covers(@offers, period) or @yeses.has(period))
      and every other in @busy { other.end <= period.start or period.end <= other.start })

  if period.start - now < @notice { return :too_soon }
  if @busy.any(other => other.overlaps(period)) { return :taken }
  if @noes.has(period) { return :declined }
  if not covers(@offers, period) and not @yeses.has(period) { return :not_offered }
  none
}

// ## Each flat's door

// The job's flats, leaving out any that the viewer may not see.
pub fn doors_for(db: State, viewer: Viewer, repair_id: Str, job: Job, now: Moment) -> List<Door> {
  claim if viewer.is_landlord() {
    (every found in result {
      job.flats.has(found.flat) and has_its_obstacles(db, found, repair_id, now)
    })
      and every flat in job.flats {
        any found in result { found.flat == flat }
      }
  }

  job.flats
    .filter(flat => viewer.may_see(flat))
    .map(flat => door_for(db, viewer, repair_id, flat, now))
}

// A repair's own visit isn't in its way, since a new one would replace that.
fn door_for(db: State, viewer: Viewer, repair_id: Str, flat: Flat, now: Moment) -> Door {
  claim result.flat == flat
  claim if viewer.is_landlord() { has_its_obstacles(db, result, repair_id, now) }

  others = db.visits_to(flat, now).values().filter(other => other.repair_id != repair_id)
  (yeses, noes) = answered(db.requests.get(repair_id), access.replies(db, viewer, flat), repair_id)
  Door {
    flat,
    offers: access.offers(db, viewer, flat),
    notice: db.notice(flat).duration(),
    busy: others.map(other => other.period),
    yeses,
    noes,
  }
}

// The asked times that a flat has said yes to, and no to.
fn answered(request: Request?, replies: Replies, repair_id: Str) -> (List<Period>, List<Period>) {
  claim every period: Period {
    said = if request is some(it) and it.times.has(period) {
      it.answer(replies, repair_id, period)
    } else {
      none
    }

    result.0.has(period) == (said is some(:home | :key))
      and result.1.has(period) == (said is some(:no))
  }

  asked = request else return ([], [])
  (
    asked.times.filter(it => asked.answer(replies, repair_id, it) is some(:home | :key)),
    asked.times.filter(it => asked.answer(replies, repair_id, it) is some(:no)),
  )
}

// ## Saying why not

// Why this time doesn't suit the flat, or none if it does.
pub fn why_not(
  db: State,
  viewer: Viewer,
  repair_id: Str,
  flat: Flat,
  period: Period,
  now: Moment,
) -> Text? {
  claim (result is none) == suits(db, repair_id, flat, period, now)
  proved require viewer.is_landlord()

  explain(db, flat, try door_for(db, viewer, repair_id, flat, now).obstacle(period, now))
}

// Why a flat's notice or another visit doesn't allow this time, or none if they all do.
pub fn ruled_out(db: State, doors: [Door], period: Period, now: Moment) -> Text? {
  claim (result is none)
    == every door in doors { door.obstacle(period, now) is not some(:too_soon | :taken) }

  for door in doors {
    if door.obstacle(period, now) is some(obstacle) and obstacle is :too_soon | :taken {
      return explain(db, door.flat, obstacle)
    }
  }

  none
}

fn explain(db: State, flat: Flat, obstacle: Obstacle) -> Text {
  name = db.house.flat_name(flat)
  match obstacle {
    :too_soon => "That's too soon. The notice for {name} is {notice_text(db.notice(flat).hours)}."
    :taken => "{name} has another visit then."
    :declined => "{name} has said no to that time."
    :not_offered => "That time isn't on offer from {name}."
  }
}

// ## What claims go by

// The flat has said yes, or has offered the time and not answered.
pub spec fn suits(db: State, repair_id: Str, flat: Flat, period: Period, now: Moment) -> Bool {
  is_free(db, repair_id, flat, period, now)
    and if db.answer(flat, repair_id, period) is some(answer) {
      answer is not :no
    } else {
      covers(db.offered(flat), period)
    }
}

// Whether the flat's notice and its other visits allow it.
pub spec fn is_free(db: State, repair_id: Str, flat: Flat, period: Period, now: Moment) -> Bool {
  period.start - now >= db.notice(flat).duration() and every id: Text {
    if db.visits.row(id) is some(other) and other.is_standing(now) and other.flats.has(flat) {
      other.repair_id == repair_id or not other.period.overlaps(period)
    }
  }
}

// Whether the door's obstacles are just those that its flat has for this repair.
pub spec fn has_its_obstacles(db: State, door: Door, repair_id: Str, now: Moment) -> Bool {
  every period: Period {
    (door.obstacle(period, now) is none) == suits(db, repair_id, door.flat, period, now)
      and (door.obstacle(period, now) is some(:too_soon | :taken))
        != is_free(db, repair_id, door.flat, period, now)
  }
}
