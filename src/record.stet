// The record of every visit: when it was reserved, which flats were added, who said yes, and what
// became of it.
import fields
import server/backend { Now, User }
import ../share/slot { clock_text, day_text }
import ./access { Viewer }
import ./house_clock { HouseClock }
import ./roles { landlord_rank }
import ./state { State }
import ./visit { Addition, Ending, Visit, Yes }
import ./visit_card

// The table sorts by `start` and `reserved_at`, and shows `when` and `reserved` in their place.
pub data VisitRow {
  key id: Text,
  repair_id: Text,
  title: Text,
  start: Moment,
  when: Text,
  flats: Text,
  reserved_at: Moment,
  reserved: Text,
  status: Text,
  details: Text,
}

pub VisitRow is fields.Fields

pub data ClosedRepair { key id: Text, title: Text }
pub data Record { visits: List<VisitRow>, closed: List<ClosedRepair> }

export query mine(user: User, db: State, now: Now) -> Record {
  claim succeeds == access.is_in_house(db, user)
  claim if succeeds {
    every row in result.visits {
      db.visits.row(row.id) is some(visit) and access.is_concerned(db, user, visit.flats)
    }
  }

  claim if succeeds and user.role < landlord_rank { result.closed.is_empty() }

  (viewer, clock) = (access.viewer(db, user), HouseClock(db.house))
  closed = if viewer.is_landlord() { closed_repairs(db, viewer) } else { [] }
  visits = access.visits(db, viewer, now).map((id, visit) => {
    slot = clock.slot(visit.period)
    VisitRow {
      id,
      repair_id: visit.repair_id,
      title: visit.title,
      start: visit.period.start,
      when: "{day_text(slot.day)} {slot.day.year}, {slot.hours_text()}",
      flats: visit.flats.map(flat => db.house.flat_name(flat)).join(", "),
      reserved_at: visit.reserved_at,
      reserved: stamp(clock, visit.reserved_at),
      status: visit.status(now).label(),
      details: details(db, viewer, clock, visit),
    }
  })

  Record { visits, closed }
}

fn closed_repairs(db: State, viewer: Viewer) -> List<ClosedRepair> {
  var closed = List<ClosedRepair>()
  for id, repair in access.repairs(db, viewer) {
    if repair.is_closed { closed.push(ClosedRepair { id, title: repair.job.title }) }
  }

  closed.reversed()
}

fn details(db: State, viewer: Viewer, clock: HouseClock, visit: Visit) -> Text {
  yeses = visit.yeses.filter(yes => viewer.may_see(yes.flat))
  var lines = events(db, clock, yeses, visit.additions)
  if visit.ending is some(ending) {
    lines.push("{stamp(clock, ending.at)}: {visit_card.why_off(db, viewer, ending)}")
  }

  lines.join("\n")
}

// Each addition goes before the first yes that came after it.
fn events(db: State, clock: HouseClock, yeses: [Yes], additions: [Addition]) -> List<Text> {
  var found = yeses.map(yes => (yes.at, Text("{db.name_of(yes.by)} said yes.")))
  for addition in additions {
    place = found.find_where(((at, _)) => addition.at < at) else found.size
    found.insert(place, (addition.at, "{db.house.were_added(addition.flats)}."))
  }

  found.map(((at, words)) => "{stamp(clock, at)}: {words}")
}

// A tenant's record doesn't show a neighbour's yes, or who withdrew for them and why.
pub proof fn details_hide_neighbours(
  db: State,
  viewer: Viewer,
  clock: HouseClock,
  one: Visit,
  other: Visit,
) {
  require one.yeses.filter(yes => viewer.may_see(yes.flat))
    == other.yeses.filter(yes => viewer.may_see(yes.flat))
  require one.additions == other.additions
  require one.ending == other.ending or differ_in_secret(viewer, one.ending, other.ending)
  claim details(db, viewer, clock, one) == details(db, viewer, clock, other)
}

spec fn differ_in_secret(viewer: Viewer, one: Ending?, other: Ending?) -> Bool {
  one?.at == other?.at
    and one?.cause is some(:withdrawn(flat))
    and not viewer.may_see(flat)
    and other?.cause is some(:withdrawn(other_flat))
    and not viewer.may_see(other_flat)
}

fn stamp(clock: HouseClock, moment: Moment) -> Text {
  "{day_text(clock.day(moment))}, {clock_text(clock.minutes(moment))}"
}
