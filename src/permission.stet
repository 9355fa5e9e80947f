// What a flat has allowed.
//
// - Its offers let in any visit that lies wholly inside one.
// - "Use the key instead", or a no to some of a visit's hours, holds them for that visit alone.
//   They come out of the offers, and a Hold is saved in their place. A new visit needs an offer, so
//   no other can use those hours, and there's nothing to undo when that one's called off.
// - A yes to an asked time is for one visit too. It leaves the offers as they are, and outranks
//   them for as long as it's there.
import ../share/entry { Entry }
import ../share/flat { Flat }
import ./holds { Holds }
import ./periods { Offer, Period, covers }
import ./request { Replies }
import ./visit { Visit }

// Code gets one from access.permission.
pub data Permission { flat: Flat, offers: List<Offer>, holds: Holds, replies: Replies }

// How a visit that's been reserved gets into the flat, or none if it doesn't.
pub fn Permission.way_in(self, id: Str, visit: Visit) -> Entry? {
  entry_for(@offers, @holds.get(id)?.entry, visit.entry_by_yes(@replies), visit.period)
}

pub fn Permission.admits(self, id: Str, visit: Visit) -> Bool { @way_in(id, visit) is not none }

// The hours that are on offer only to the visit that's in them. `visits` has the flat's, by id.
pub fn Permission.held_hours(self, visits: Map<Text, Visit>) -> List<Offer> {
  visits
    .filter_map((id, visit) => Offer {
      period: visit.period,
      entry: visit.entry_by_yes(@replies) else try @holds.get(id)?.entry,
    })
    .flat_map(allowed => not_on_offer(@offers, allowed))
}

// Any part of the visit that the flat has offered with the same way in is just an ordinary offer.
fn not_on_offer(offers: [Offer], allowed: Offer) -> List<Offer> {
  same = offers.filter(it => it.entry == allowed.entry and it.period.overlaps(allowed.period))
  periods.without_all([allowed], same.map(it => it.period))
}

// Whether a flat lets in a visit that's been reserved for `period`. `held` is its Hold's way in,
// and `yes` is its yes's. The rules and claims read those for themselves, and so call these two.
pub fn admits(offers: [Offer], held: Entry?, yes: Entry?, period: Period) -> Bool {
  // The rules and the code both call this, so only this claim would notice a mistake in it.
  claim result
    == (yes is not none
      or covers(offers, period)
      or (held is some(entry)
        and every offer in offers { offer.entry == entry or not offer.period.overlaps(period) }))

  yes is not none
    or covers(offers, period)
    or (held is not none
      and not offers.any(offer => offer.entry != held and offer.period.overlaps(period)))
}

// How that visit gets in, or none if it doesn't.
pub fn entry_for(offers: [Offer], held: Entry?, yes: Entry?, period: Period) -> Entry? {
  if yes is not none { return yes }
  if periods.entry_during(offers, period) is some(entry) { return entry }
  if admits(offers, held, yes, period) { held } else { none }
}
