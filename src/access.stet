// Who may see and do what. Queries and mutations get their rows from these functions, and don't
// test the user themselves. Those that only the landlord may call take `Staff`.
import calls
import server/backend { Staff, User }
import server/members { Member }
import server/private_rows
import ../share/flat { Flat, all_flats }
import ./holds { Holds }
import ./periods { Offer }
import ./permission { Permission, entry_for }
import ./request_types { Question, Replies, Request }
import ./roles { landlord_rank }
import ./state { Notice, Repair, Side, State }
import ./tenancy { Tenancy }
import ./visit { Visit }

// The landlord or a tenant. Only this file makes one.
pub check Viewer { pub readonly tenancy: Tenancy? }

pub fn viewer(db: State, user: User) -> Viewer {
  claim succeeds == is_in_house(db, user)
  claim if succeeds { result.is_of(db, user.id, user.role) }

  find_viewer(db, user.id, user.role) else fail calls.forbidden("You don't live in this house.")
}

pub fn as_landlord(_landlord: Staff) -> Viewer { Viewer { tenancy: none } }

// Whom a mail is written for. It's none if they've moved out.
pub fn reader_of_mail(db: State, member: Member) -> Viewer? {
  claim if result is some(reader) { reader.is_of(db, member.id, member.role) }

  find_viewer(db, member.id, member.role)
}

fn find_viewer(db: State, id: Str, role: Int) -> Viewer? {
  if role >= landlord_rank { return Viewer { tenancy: none } }
  Viewer { tenancy: some(try db.tenancies.get(id)) }
}

// The landlord sees as the landlord, and anyone else as the tenant that they are today.
spec fn Viewer.is_of(self, db: State, id: Str, role: Int) -> Bool {
  if role >= landlord_rank {
    @tenancy is none
  } else {
    @tenancy is not none and @tenancy == db.tenancies.row(id)
  }
}

pub spec fn is_in_house(db: State, user: User) -> Bool {
  user.role >= landlord_rank or db.tenancies.row(user.id) is not none
}

// Whether the user is the landlord, or lives in one of these flats.
pub spec fn is_concerned(db: State, user: User, flats: [Flat]) -> Bool {
  user.role >= landlord_rank or (db.tenancies.row(user.id) is some(own) and flats.has(own.flat))
}

pub fn Viewer.is_landlord(self) -> Bool { @tenancy is none }

pub fn Viewer.side(self) -> Side {
  if @is_landlord() { :landlord } else { :flat }
}

pub fn Viewer.may_see(self, flat: Flat) -> Bool {
  claim result == if @tenancy is some(own) { own.flat == flat }

  @is_landlord() or @tenancy?.flat == flat
}

pub fn Viewer.flats(self) -> List<Flat> { all_flats.filter(flat => @may_see(flat)) }

// For what only a tenant may do, which is to give or withdraw permission.
pub fn Viewer.own_flat(self) -> Flat {
  @tenancy?.flat else fail calls.forbidden("Only a flat's own tenants can answer for it.")
}

// All that a flat has allowed. It's empty for a neighbour.
pub fn permission(db: State, viewer: Viewer, flat: Flat) -> Permission {
  Permission {
    flat,
    offers: offers(db, viewer, flat),
    holds: holds(db, viewer, flat),
    replies: replies(db, viewer, flat),
  }
}

// This stands apart from `permission`, since privacy.stet's proofs have to look inside that.
pub proof fn way_in_is_as_saved(db: State, viewer: Viewer, flat: Flat, id: Text, visit: Visit) {
  require viewer.may_see(flat)
  claim permission(db, viewer, flat).way_in(id, visit)
    == entry_for(db.offered(flat), db.hold(flat, id)?.entry, db.yes_to(flat, visit), visit.period)
}

// A flat's offers, in order of time. It's empty for a neighbour.
pub fn offers(db: State, viewer: Viewer, flat: Flat) -> List<Offer> {
  claim if viewer.tenancy is some(tenancy) and tenancy.flat != flat {
    result.is_empty()
  } else {
    result == db.offered(flat)
  }

  if not viewer.may_see(flat) { return [] }
  stored = db.offers.get(flat) else return []
  stored.read(private_rows.read_as(stored.owner)) else panic("its owner can read it")
}

// A flat's holds for single visits. It's empty for a neighbour.
fn holds(db: State, viewer: Viewer, flat: Flat) -> Holds {
  claim every id: Text {
    if viewer.tenancy is some(tenancy) and tenancy.flat != flat {
      result.get(id) is none
    } else {
      result.get(id) == db.hold(flat, id)
    }
  }

  // privacy.stet needs to know this.
  claim if viewer.may_see(flat) and db.holds.row(flat) is some(row) {
    row.read(private_rows.read_as(row.owner)) is some(saved) and identical(result, saved.holds)
  } else {
    identical(result, Map())
  }

  if not viewer.may_see(flat) { return Map() }
  stored = db.holds.get(flat) else return Map()
  stored.read(private_rows.read_as(stored.owner))?.holds else panic("its owner can read it")
}

// A flat's answers to asked times. It's empty for a neighbour.
pub fn replies(db: State, viewer: Viewer, flat: Flat) -> Replies {
  claim every question: Question {
    if viewer.tenancy is some(tenancy) and tenancy.flat != flat {
      result.get(question) is none
    } else {
      result.get(question) == db.reply(flat, question)
    }
  }

  // A loop over it goes in the same order each time, which privacy.stet needs to know.
  claim if viewer.may_see(flat) and db.replies.row(flat) is some(row) {
    row.read(private_rows.read_as(row.owner)) is some(saved) and identical(result, saved)
  } else {
    identical(result, Map())
  }

  if not viewer.may_see(flat) { return Map() }
  stored = db.replies.get(flat) else return Map()
  stored.read(private_rows.read_as(stored.owner)) else panic("its owner can read it")
}

pub fn notice(db: State, viewer: Viewer, flat: Flat) -> Notice {
  if not viewer.may_see(flat) { fail calls.not_found() }
  db.notice(flat)
}

// The repairs that need a flat which the viewer may see, by id, with the oldest first.
pub fn repairs(db: State, viewer: Viewer) -> Map<Text, Repair> {
  claim every id, repair in result {
    db.repairs.row(id) == some(repair) and viewer.is_among(repair.job.flats)
  }

  claim every id: Text {
    if db.repairs.row(id) is some(repair) and viewer.is_among(repair.job.flats) { result.has(id) }
  }

  var found = db.repairs.all().to_map()
  found.retain((_, repair) => repair.job.flats.any(flat => viewer.may_see(flat)))
  found
}

// The landlord is among any flats.
pub spec fn Viewer.is_among(self, flats: [Flat]) -> Bool {
  if @tenancy is some(own) { flats.has(own.flat) }
}

pub fn repair(db: State, _landlord: Staff, id: Str) -> Repair {
  db.repairs.get(id) else fail calls.not_found("There's no such repair.")
}

// A request that hasn't ended. A neighbour gets the same refusal whether it has or not.
pub fn request(db: State, viewer: Viewer, repair_id: Str, request_id: Str) -> Request {
  if db.requests.get(repair_id) is some(found)
      and found.id == request_id
      and (viewer.is_landlord()
        or (db.repairs.get(repair_id) is some(asked_for)
          and asked_for.job.flats.any(flat => viewer.may_see(flat)))) {
    return found
  }

  fail calls.not_found("That request has ended.")
}

// The visits that the viewer may see, by id, in the order that they were reserved.
pub fn visits(db: State, viewer: Viewer, now: Moment) -> Map<Text, Visit> {
  claim every id, visit in result {
    db.visits.row(id) == some(visit) and viewer.is_among(visit.flats)
  }

  // A new tenant isn't shown what was over or off before they were invited.
  claim every id, visit in result {
    if viewer.tenancy is some(own) and not visit.is_standing(now) { not own.came_after(id, visit) }
  }

  // Nobody is called on without being shown the visit.
  claim every id: Text {
    if db.visits.row(id) is some(visit)
        and visit.is_standing(now)
        and viewer.is_among(visit.flats) {
      result.get(id) == some(visit)
    }
  }

  // Nor is one that has ended in their time kept from them.
  claim every id: Text {
    if db.visits.row(id) is some(visit)
        and viewer.is_among(visit.flats)
        and if viewer.tenancy is some(own) { not own.came_after(id, visit) } {
      result.get(id) == some(visit)
    }
  }

  var found = db.visits.all().to_map()
  found.retain((id, visit) => viewer.may_see_visit(id, visit, now))
  found
}

// A tenant isn't shown what was over or off before they moved in. A visit that's still to come is
// always shown, even if a fast clock made it seem over then.
fn Viewer.may_see_visit(self, id: Str, visit: Visit, now: Moment) -> Bool {
  tenancy = @tenancy else return true
  visit.flats.has(tenancy.flat) and (visit.is_standing(now) or not tenancy.came_after(id, visit))
}

// The visit with this id. Fails unless the viewer may see it, and it's neither off nor over.
pub fn standing_visit(db: State, viewer: Viewer, id: Str, now: Moment) -> Visit {
  claim succeeds
    == (db.visits.row(id) is some(it) and it.is_standing(now) and viewer.is_among(it.flats))
  claim if succeeds { db.visits.row(id) == some(result) }

  visit = db.visits.get(id) else fail calls.not_found()
  if not viewer.may_see_visit(id, visit, now) { fail calls.not_found() }
  if visit.ending is some(ending) {
    fail calls.invalid(
      if ending.cause is :time_changed {
        "That visit's time has been changed, so it's off."
      } else {
        "That visit has been called off already."
      }
    )
  }

  if visit.has_passed(now) { fail calls.invalid("That visit is over.") }
  visit
}
