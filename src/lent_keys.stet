// "Use the key instead" lends the key for one visit. That visit's hours come out of the flat's
// saved offers, and its id is saved in their place. A new visit needs an offer, so no other can use
// those hours, and there's nothing to undo when it's called off.
//
// A yes to an asked time is for one visit too. It leaves the saved offers as they are, and outranks
// them for as long as it's there. Below, `yes` is the way in that it gave.
import ../share/entry { Entry }
import ../share/flat { Flat }
import ./access { Viewer }
import ./periods { Offer, Period, covers }
import ./state { State }

// Whether a flat lets in a visit that's been reserved for `period`.
pub fn admits(offers: [Offer], is_key_lent: Bool, yes: Entry?, period: Period) -> Bool {
  // The rules and the code both call this, so only this claim would notice a mistake in it.
  claim result
    == (yes is not none
      or covers(offers, period)
      or (is_key_lent
        and every offer in offers { offer.entry is :key or not offer.period.overlaps(period) }))

  yes is not none
    or covers(offers, period)
    or (is_key_lent
      and not offers.any(offer => offer.entry is :home and offer.period.overlaps(period)))
}

// How that visit gets in, or none if it doesn't.
pub fn entry_for(offers: [Offer], is_key_lent: Bool, yes: Entry?, period: Period) -> Entry? {
  if yes is not none { return yes }
  if periods.entry_during(offers, period) is some(entry) { return entry }
  if admits(offers, is_key_lent, yes, period) { Entry.key } else { none }
}

// The hours that a flat has on offer only to the visit that's in them.
pub fn hours(db: State, viewer: Viewer, flat: Flat, now: Moment) -> List<Offer> {
  (offers, lent) = (access.offers(db, viewer, flat), access.keys_lent(db, viewer, flat))
  replies = access.replies(db, viewer, flat)
  var visits = db.visits_to(flat, now)
  visits.retain((id, visit) => lent.has(id) or visit.entry_by_yes(replies) is not none)
  visits.values().flat_map(visit => {
    not_on_offer(offers, Offer {
      period: visit.period,
      entry: visit.entry_by_yes(replies) else :key,
    })
  })
}

// Any part of the visit that the flat has offered with the same way in is just an ordinary offer.
fn not_on_offer(offers: [Offer], allowed: Offer) -> List<Offer> {
  var left: List<Offer> = [allowed]
  for offer in offers {
    if offer.entry == allowed.entry and offer.period.overlaps(allowed.period) {
      left = periods.without(left, offer.period)
    }
  }

  left
}
