// The first screen, with what's in hand for the whole house or for one flat.
import server/backend { Now, User }
import ../share/job { Job }
import ../share/slot { Slot }
import ./access { Viewer }
import ./door { doors_for }
import ./finder
import ./house_clock { HouseClock }
import ./state { State }
import ./visit_card { VisitCard }

// An open repair that has no visit to come. For a tenant, `earliest` only goes by their own flat.
pub data WaitingRepair { key id: Text, job: Job, earliest: Slot?, last_visit: VisitCard? }

// A visit stays in `called_off` until its time has gone by, so that nobody waits in for it.
pub data Agenda {
  coming: List<VisitCard>,
  called_off: List<VisitCard>,
  waiting: List<WaitingRepair>,
}

export query mine(user: User, db: State, now: Now) -> Agenda {
  claim succeeds == access.is_in_house(db, user)
  claim if succeeds {
    viewer = access.viewer(db, user)
    (every card in result.coming { may_show(db, viewer, card, now) })
      and (every card in result.called_off { may_show(db, viewer, card, now) })
      and every waiting in result.waiting { may_list(db, viewer, waiting, now) }
  }

  // Nobody is called on without being shown the visit.
  claim every id: Text {
    if db.visits.row(id) is some(visit)
        and visit.is_standing(now)
        and access.is_concerned(db, user, visit.flats) {
      succeeds and any card in result.coming { card.id == id }
    }
  }

  viewer = access.viewer(db, user)
  cards = visit_card.cards(db, viewer, now)
  ahead =
    cards.filter(card => not card.has_passed).sorted_by(card => (card.slot.day, card.slot.from))
  var waiting = List<WaitingRepair>()
  for id, repair in access.repairs(db, viewer) {
    if repair.is_closed { continue }
    last_visit = copy cards.last_where(card => card.repair_id == id)
    if last_visit is some(card) and card.status.is_standing() { continue }
    earliest = earliest_slot(db, viewer, id, repair.job, now)
    waiting.push(WaitingRepair { id, job: repair.job, earliest, last_visit })
  }

  Agenda {
    coming: ahead.filter(card => card.status.is_standing()),
    called_off: ahead.filter(card => card.status is :called_off),
    waiting,
  }
}

spec fn may_show(db: State, viewer: Viewer, card: VisitCard, now: Moment) -> Bool {
  visit_card.is_as_saved(db, card, now) and visit_card.is_for(db, viewer, card, now)
}

spec fn may_list(db: State, viewer: Viewer, waiting: WaitingRepair, now: Moment) -> Bool {
  db.repairs.row(waiting.id)?.job == some(waiting.job)
    and viewer.is_among(waiting.job.flats)
    and if waiting.last_visit is some(card) { may_show(db, viewer, card, now) }
}

pub fn earliest_slot(db: State, viewer: Viewer, repair_id: Str, job: Job, now: Moment) -> Slot? {
  openings = finder.openings(doors_for(db, viewer, repair_id, job, now), job.length(), now)
  HouseClock(db.house).slot(try openings.first())
}
