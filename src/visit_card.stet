// A visit as one person is shown it.
import ../share/entry { Entry }
import ../share/flat { Flat }
import ../share/job { Job }
import ../share/slot { Slot }
import ../share/status { Status }
import ./access { Viewer }
import ./house_clock { HouseClock }
import ./periods
import ./state { State }
import ./visit { Ending, Visit }

// `entry` follows the flat's offers, so it's right even if a tenant has since changed the way in.
pub data WayIn { key flat: Flat, entry: Entry, is_for_one_visit: Bool, is_awaited: Bool }

// `ways_in` leaves out a tenant's neighbours, and is empty once the visit is over or off.
pub data VisitCard {
  key id: Text,
  repair_id: Text,
  job: Job,
  slot: Slot,
  status: Status,
  has_passed: Bool,
  why_off: Text,
  ways_in: List<WayIn>,
}

// The visits that the viewer may see, in the order that they were reserved.
pub fn cards(db: State, viewer: Viewer, now: Moment) -> List<VisitCard> {
  claim every card in result { is_as_saved(db, card, now) and is_for(db, viewer, card, now) }
  claim every id: Text {
    if db.visits.row(id) is some(visit)
        and visit.is_standing(now)
        and viewer.is_among(visit.flats) {
      any card in result { card.id == id }
    }
  }

  clock = HouseClock(db.house)
  access.visits(db, viewer, now).map((id, visit) => card_for(db, viewer, clock, id, visit, now))
}

// Whether a card says what's saved: the visit's job and status, and for each way in, what its flat
// offered.
pub spec fn is_as_saved(db: State, card: VisitCard, now: Moment) -> Bool {
  visit = db.visits.row(card.id) else return false
  card.repair_id == visit.repair_id
    and (if visit.is_standing(now) and db.repairs.row(visit.repair_id) is some(repair) {
      card.job == repair.job
    } else {
      card.job.title == visit.title and card.job.flats == visit.flats
    })
    and card.slot == HouseClock(db.house).slot(visit.period)
    and card.status == visit.status(now)
    and card.has_passed == visit.has_passed(now)
    and every way_in in card.ways_in {
      visit.is_standing(now) and is_permitted(db, card.id, visit, way_in)
    }
}

// The way in is that of the flat's yes to this very time, if it gave one. Otherwise it's on offer
// to any visit, or else the flat holds those hours for this very one, with that way in.
spec fn is_permitted(db: State, id: Str, visit: Visit, way_in: WayIn) -> Bool {
  (offers, yes) = (db.offered(way_in.flat), db.yes_to(way_in.flat, visit))
  visit.flats.has(way_in.flat)
    and way_in.is_awaited == visit.is_waiting_for(way_in.flat)
    and (if way_in.is_for_one_visit {
      yes is not none or db.hold(way_in.flat, id)?.entry == way_in.entry
    } else {
      periods.is_offered(offers, visit.period, way_in.entry)
    })
    and (if yes is some(entry) { way_in.entry == entry })
    and if yes is none and db.is_valid() {
      every offer in offers {
        offer.entry == way_in.entry or not offer.period.overlaps(visit.period)
      }
    }
}

// Whether a card is of a visit that needs the viewer's flat, and has nothing of a neighbour's.
// That includes the repair's later edits, once the visit is over or off. Until then it has their
// own way in, without which the page has no button to withdraw.
pub spec fn is_for(db: State, viewer: Viewer, card: VisitCard, now: Moment) -> Bool {
  visit = db.visits.row(card.id) else return false
  viewer.is_among(visit.flats)
    and (visit.is_standing(now)
      or (card.job.title == visit.title
        and card.job.note.is_empty()
        and card.job.worker.is_empty()))
    and (every way_in in card.ways_in { viewer.may_see(way_in.flat) })
    and (if visit.is_standing(now) {
      card.ways_in.map(way_in => way_in.flat) == visit.flats.filter(flat => viewer.may_see(flat))
    })
    and if visit.ending?.cause is some(:withdrawn(flat)) and not viewer.may_see(flat) {
      card.why_off == "Another flat withdrew."
    }
}

pub fn card_for(
  db: State,
  viewer: Viewer,
  clock: HouseClock,
  id: Str,
  visit: Visit,
  now: Moment,
) -> VisitCard {
  claim if db.visits.row(id) == some(visit) and identical(clock, HouseClock(db.house)) {
    is_as_saved(db, result, now)
  }

  claim if db.visits.row(id) == some(visit) and viewer.is_among(visit.flats) {
    is_for(db, viewer, result, now)
  }

  VisitCard {
    id,
    repair_id: visit.repair_id,
    job: job_of(db, visit, now),
    slot: clock.slot(visit.period),
    status: visit.status(now),
    has_passed: visit.has_passed(now),
    why_off: if visit.ending is some(ending) { why_off(db, viewer, ending) } else { "" },
    ways_in: if visit.is_standing(now) { ways_in(db, viewer, id, visit) } else { [] },
  }
}

// Once a visit is over or off, its repair may be edited, and may no longer concern the same flats.
fn job_of(db: State, visit: Visit, now: Moment) -> Job {
  if visit.is_standing(now) and db.repairs.get(visit.repair_id) is some(repair) {
    return repair.job
  }

  Job {
    title: visit.title,
    flats: visit.flats,
    minutes: (visit.period.end - visit.period.start) / 1m,
  }
}

pub fn why_off(db: State, viewer: Viewer, ending: Ending) -> Text {
  // A neighbour isn't told who withdrew, or why.
  claim if ending.cause is :withdrawn(flat) and not viewer.may_see(flat) {
    result == "Another flat withdrew."
  }

  name = db.name_of(ending.by)
  reason = if ending.reason.is_blank() { "." } else { ": “{ending.reason.trim()}”" }
  match ending.cause {
    :withdrawn(flat) if viewer.may_see(flat) =>
      "{name} withdrew for {db.house.flat_name(flat)}{reason}"
    :withdrawn(_) => "Another flat withdrew."
    :cancelled => "{name} cancelled it{reason}"
    :time_changed => "Its time was changed."
    :tenant_left => "A tenant moved out."
  }
}

fn ways_in(db: State, viewer: Viewer, id: Str, visit: Visit) -> List<WayIn> {
  claim result.map(way_in => way_in.flat) == visit.flats.filter(flat => viewer.may_see(flat))
  claim every way_in in result { is_permitted(db, id, visit, way_in) }

  visit.flats.filter(flat => viewer.may_see(flat)).map(flat => {
    allowed = access.permission(db, viewer, flat)
    entry = allowed.way_in(id, visit) else panic("the rules keep a visit inside an offer")
    is_for_one_visit = periods.entry_during(allowed.offers, visit.period) != some(entry)
    WayIn { flat, entry, is_for_one_visit, is_awaited: visit.is_waiting_for(flat) }
  })
}
