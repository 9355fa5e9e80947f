// "Use the key instead", or a no to some of a visit's hours, holds them for that visit alone. They
// come out of the flat's saved offers, and a Hold is saved in their place. A new visit needs an
// offer, so no other can use those hours, and there's nothing to undo when that one's called off.
// "I'll be home instead" gives back just the hours that lending the key took, and holds the rest.
//
// A yes to an asked time is for one visit too. It leaves the saved offers as they are, and outranks
// them for as long as it's there. Below, `yes` is the way in that it gave, and `held` is a Hold's.
import server/store
import ../share/entry { Entry }
import ../share/flat { Flat }
import ./access { Viewer }
import ./periods { Offer, Period, covers }
import ./state { State }
import ./visit { Visit }

// It's for whichever of its visit's hours aren't on ordinary offer.
pub data Hold { entry: Entry, lent: Lent }

// The hours that were on ordinary offer until the key was lent, and that have had no no since.
// Earlier releases didn't record them, but only the times that had a no.
pub type Lent = hours(List<Period>) | unrecorded(declined: List<Period>)

pub Hold is store.Row {
  version = 2
  fn upgrade(take old: HoldV1) -> Hold {
    lent: Lent = if old.entry is :key { :unrecorded(old.declined) } else { :hours([]) }
    Hold { entry: old.entry, lent }
  }
}

data HoldV1 { entry: Entry, declined: List<Period> = [] }
pub HoldV1 is store.Row

// If they weren't recorded, a flat that gave the visit no yes must have offered all its hours. One
// that gave a yes to an asked time may have offered none.
pub spec fn Hold.has_lent(self, flat: Flat, visit: Visit, moment: Moment) -> Bool {
  visit.period.includes(moment) and match @lent {
    :hours(lent) => any period in lent { period.includes(moment) }
    :unrecorded(declined) => not may_be_on_yes(flat, visit)
      and not any period in declined { period.includes(moment) }
  }
}

fn may_be_on_yes(flat: Flat, visit: Visit) -> Bool {
  visit.request_id is not none and visit.yeses.any(yes => yes.flat == flat)
}

pub fn lent_hours(held: Holds, flat: Flat, id: Str, visit: Visit) -> List<Period> {
  claim every moment: Moment {
    (any period in result { period.includes(moment) })
      == (held.get(id) is some(hold) and hold.has_lent(flat, visit, moment))
  }

  match held.get(id)?.lent else return [] {
    :hours(lent) => periods.inside(lent, visit.period)
    :unrecorded(_) if may_be_on_yes(flat, visit) => []
    :unrecorded(declined) => periods.outside_all([visit.period], declined)
  }
}

pub type Holds = Map<Text, Hold>  // by the visit's id

pub data SavedHolds { holds: Holds }

// Earlier releases only saved the ids of the visits that the key was lent for.
pub SavedHolds is store.Row {
  version = 2
  fn upgrade(take lent: List<Text>) -> SavedHolds {
    SavedHolds { holds: Map.of(lent, id => (id, Hold { entry: :key, lent: :unrecorded([]) })) }
  }
}

// Whether a flat lets in a visit that's been reserved for `period`.
pub fn admits(offers: [Offer], held: Entry?, yes: Entry?, period: Period) -> Bool {
  // The rules and the code both call this, so only this claim would notice a mistake in it.
  claim result
    == (yes is not none
      or covers(offers, period)
      or (held is some(entry)
        and every offer in offers { offer.entry == entry or not offer.period.overlaps(period) }))

  yes is not none
    or covers(offers, period)
    or (held is not none
      and not offers.any(offer => offer.entry != held and offer.period.overlaps(period)))
}

// How that visit gets in, or none if it doesn't.
pub fn entry_for(offers: [Offer], held: Entry?, yes: Entry?, period: Period) -> Entry? {
  if yes is not none { return yes }
  if periods.entry_during(offers, period) is some(entry) { return entry }
  if admits(offers, held, yes, period) { held } else { none }
}

// How a visit gets into this flat, as things stand.
pub fn way_in(db: State, viewer: Viewer, flat: Flat, id: Str, visit: Visit) -> Entry? {
  claim if viewer.may_see(flat) {
    result
      == entry_for(db.offered(flat), db.hold(flat, id)?.entry, db.yes_to(flat, visit), visit.period)
  }

  held = access.holds(db, viewer, flat).get(id)?.entry
  yes = visit.entry_by_yes(access.replies(db, viewer, flat))
  entry_for(access.offers(db, viewer, flat), held, yes, visit.period)
}

// A flat's holds once it has said no to `gap`. Each of its visits then keeps the way in that it
// had.
pub fn after_no(db: State, viewer: Viewer, flat: Flat, gap: Period, now: Moment) -> Holds {
  claim every id: Text {
    if db.visits.row(id) is some(visit)
        and visit.is_standing(now)
        and visit.flats.has(flat)
        and visit.period.overlaps(gap) {
      result.get(id) is some(hold) and every moment: Moment {
        not (gap.includes(moment) and hold.has_lent(flat, visit, moment))
      }
    }
  }

  claim every id: Text {
    every moment: Moment {
      if result.get(id) is some(hold)
          and db.visits.row(id) is some(visit)
          and hold.has_lent(flat, visit, moment) {
        db.hold(flat, id) is some(was) and was.has_lent(flat, visit, moment)
      }
    }
  }

  var held = access.holds(db, viewer, flat)
  for id, visit in db.visits_to(flat, now) {
    if not visit.period.overlaps(gap) { continue }
    entry = way_in(db, viewer, flat, id, visit) else panic("the rules keep a visit inside an offer")
    held[id] = Hold { entry, lent: :hours(periods.outside(lent_hours(held, flat, id, visit), gap)) }
  }

  held
}

// The hours that a flat has on offer only to the visit that's in them.
pub fn hours(db: State, viewer: Viewer, flat: Flat, now: Moment) -> List<Offer> {
  (offers, held) = (access.offers(db, viewer, flat), access.holds(db, viewer, flat))
  replies = access.replies(db, viewer, flat)
  db.visits_to(flat, now)
    .filter_map((id, visit) => Offer {
      period: visit.period,
      entry: visit.entry_by_yes(replies) else try held.get(id)?.entry,
    })
    .flat_map(allowed => not_on_offer(offers, allowed))
}

// Any part of the visit that the flat has offered with the same way in is just an ordinary offer.
fn not_on_offer(offers: [Offer], allowed: Offer) -> List<Offer> {
  var left: List<Offer> = [allowed]
  for offer in offers {
    if offer.entry == allowed.entry and offer.period.overlaps(allowed.period) {
      left = periods.without(left, offer.period)
    }
  }

  left
}
