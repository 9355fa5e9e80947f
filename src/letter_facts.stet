// Gathers the facts for a mail as it's sent, for letters.stet to put into words.
import server/members { Member }
import ./access { Viewer }
import ./letters { Letter, VisitFacts }
import ./outbox { Topic }
import ./progress
import ./request_cards
import ./roles { landlord_rank }
import ./state { State }
import ./visit_card

// A mail is written from what its reader could see on the page, and so gives nothing else away.
pub fn write(db: State, member: Member, topic: Topic, now: Moment) -> Letter? {
  claim if result is not none and member.role < landlord_rank {
    db.tenancies.row(member.id) is some(own) and match topic {
      :repair(id) => db.repairs.row(id) is some(repair) and repair.job.flats.has(own.flat)
      :visit(id) | :new_details(id) | :added_flats(id, _, _) =>
        db.visits.row(id) is some(visit) and visit.flats.has(own.flat)
      :request(request_id) => any id: Text {
        db.requests.row(id)?.id == request_id
          and db.repairs.row(id) is some(repair)
          and repair.job.flats.has(own.flat)
      }
      :answers(_, _) => false
      :invitation(flat, _, _) | :new_notice(flat, _, _) | :request_ended(flat, _, _) =>
        flat == own.flat
    }
  }

  // Nobody is asked to open their home for a repair that isn't wanted.
  claim if result is not none and topic is :repair(id) { db.repairs.row(id)?.is_closed == false }

  // Whatever has happened meanwhile, news of a flat is written for anyone who still lives there.
  claim if topic is :invitation(flat, _, _) | :new_notice(flat, _, _) | :request_ended(flat, _, _)
      and db.tenancies.row(member.id)?.flat == flat {
    result is not none
  }

  // So is news of a visit to come, or of a flat that's added to it, for anyone that it needs.
  claim if topic is :visit(id) | :added_flats(id, _, _)
      and db.visits.row(id) is some(visit)
      and visit.is_standing(now)
      and db.tenancies.row(member.id) is some(own)
      and visit.flats.has(own.flat) {
    result is not none
  }

  viewer = try access.reader_of_mail(db, member)
  match topic {
    :repair(id) => {
      repair = try access.repairs(db, viewer).get(id)
      if repair.is_closed { none } else { letters.about_repair(db.house, repair.job) }
    }
    :visit(id) => letters.about_visit(db.house, try visit_facts(db, viewer, id, now))
    :new_details(id) => letters.about_new_details(db.house, try visit_facts(db, viewer, id, now))
    :added_flats(id, flats, has_new_details) => {
      visit = try visit_facts(db, viewer, id, now)
      letters.about_added_flats(db.house, visit, flats, has_new_details)
    }
    :request(id) => {
      asked = request_cards.cards(db, viewer, now)
      letters.about_request(db.house, try asked.first_where(it => it.id == id))
    }
    :answers(repair_id, request_id) => {
      request = try progress.of(db, viewer, repair_id, now)
      if request.request_id != request_id { return none }
      letters.about_answers(db.house, (try db.repairs.get(repair_id)).job, request)
    }
    :invitation(flat, _, _) | :new_notice(flat, _, _) | :request_ended(flat, _, _)
      if not viewer.may_see(flat) => none
    :invitation(flat, name, email) => letters.about_invitation(db.house, flat, name, email)
    :new_notice(flat, from, to) =>
      letters.about_notice(db.house, flat, from, to, db.notice(flat).hours)
    :request_ended(_, title, times) => letters.about_ended_request(title, times)
  }
}

// A visit, and if it's off, the others that a tenant's flat has in its hours, in order of time.
fn visit_facts(db: State, viewer: Viewer, visit_id: Str, now: Moment) -> VisitFacts? {
  claim if result is some(facts) {
    every other in facts.others {
      visit_card.is_as_saved(db, other, now)
        and visit_card.is_for(db, viewer, other, now)
        and takes_place_of(db, other.id, visit_id, now)
    }
  }

  // No tenant is told that a visit is off without hearing of each that still needs them then.
  claim every id: Text {
    if result is some(facts)
        and viewer.tenancy is some(own)
        and db.visits.row(id)?.flats.has(own.flat) == true
        and takes_place_of(db, id, visit_id, now) {
      any other in facts.others { other.id == id }
    }
  }

  cards = visit_card.cards(db, viewer, now)
  (card, visit) = (try cards.first_where(it => it.id == visit_id), try db.visits.get(visit_id))
  if visit.ending is none or viewer.is_landlord() { return VisitFacts { card } }
  standing = db.standing_visits(now)
  others = cards.filter(it => standing.get(it.id)?.period.overlaps(visit.period) == true)
  VisitFacts { card, others: others.sorted_by(it => it.slot.from) }
}

spec fn takes_place_of(db: State, id: Str, off_id: Str, now: Moment) -> Bool {
  db.visits.row(off_id) is some(off)
    and off.ending is not none
    and db.visits.row(id) is some(other)
    and other.is_standing(now)
    and other.period.overlaps(off.period)
}
