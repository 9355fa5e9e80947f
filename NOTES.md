# Notes

## Open questions about the spec
- **Should a visit come back if its details changed while a fast clock made it seem over?** Today it does once the clock is put right, and nobody has been mailed, since an edit under a visit that's over sends no mail. The alternatives are to keep it over, or to mail about any edit after a visit.

## Rules that must always hold
Who may see and do what:
- The landlord invites tenants and moves them out, enters repairs, and reserves, moves and cancels visits. They see every flat.
- The landlord can't offer a time, say yes or withdraw for a flat, or give their own account a tenancy.
- A tenant offers and takes back times, says yes and withdraws, for their own flat alone.
- A tenant sees only the repairs and visits that need their flat, and always sees those visits that are still to come. They never see a neighbour's offers, how a neighbour lets people in, or why one withdrew.
- Nobody joins without an invitation, and someone who has moved out sees nothing.

Visits:
- A visit lies wholly inside a period offered by every flat it needs, from when it's reserved until it's over or called off.
- A visit is as long as its repair, and needs the same flats.
- Nobody gets less notice than was agreed for their flat.
- A flat's notice only changes when one side has proposed it and the other accepts, except that a move out raises a short one to 24 hours.
- No flat has two visits at once, no repair has two visits to come, and a closed repair has none.
- A flat's offers never overlap, and the way in that's shown for a visit is the one that its flat offered.
- A key that's allowed for one visit never lets anyone in for another, even the same repair's at a changed time.
- A cancellation, a changed time or a neighbour's withdrawal takes the hours of such a key out of a flat's offers, and no others.
- When a tenant moves out, their flat's offers are cleared and its coming visits are called off, even if a flatmate stays.
- A tenant can withdraw until the visit ends. If any does, the visit is off for everyone, and it never comes back.
- A visit's time never changes. A changed time is a new visit, which isn't confirmed until every flat has said yes to it.

Mail:
- When who's coming or the note changes under a visit that's neither off nor over, the tenants of every flat that it needs are mailed.
- Each invitation to a flat, a repeated one too, is mailed to its tenants with the name and address, even if that person has gone by then. It needs no approval.
- Each accepted change of notice is mailed to the flat's tenants and the landlord, apart from whoever accepted it, with the old notice and the new.
- These mails go only to people who have joined and haven't moved out, and are tried until the relay takes them.
- No mail tells a tenant anything about a neighbour that their screens wouldn't.

## Other rules
- Times are on the hour or half hour, from 07:00 to 21:00 on the house's clock, up to 26 weeks ahead. A job of several days is entered as a repair for each day.
- An offer is permission for a repair's first visit, which is confirmed as soon as it's reserved, even if the same job was entered before. Any later visit for that repair needs a fresh yes from each flat too.
- A visit has one way in for each flat, so it can't straddle "home until noon, then use the key". Periods with the same way in join when they touch.
- Any tenant of a flat offers, agrees or withdraws for the whole flat.
- Each flat's notice starts at 24 hours. The landlord or the flat proposes another, and the other side accepts it.
- Withdrawing from a visit also takes its time out of that flat's offers.
- Taking back an offer withdraws from the visits inside it.
- A move out also drops any notice that's been proposed, and nobody is mailed if it raises a short one. Cancelling an invitation changes nothing about its flat.
- An empty flat has nobody to give permission, so the landlord leaves it off the repair.
- If the server's clock is set back, a visit that had seemed over stands again. It stays over if, meanwhile, its repair was closed, given another visit or edited beyond its note and who's coming, or a flat's offer no longer covers it. Offers with no visit in them may be lost while the clock is fast.
- A change of notice holds for visits reserved after it's accepted. Notice counts from when a visit is reserved, even if a flat says yes later.
- Changing a visit's time calls off the old one at once. A flat can say yes to the new one until it ends.
- A tenant can switch a visit between being home and the key without calling it off, and the landlord is emailed. An offer that would change the way in for only part of a visit is refused.
- "Use the key instead" allows the key for that visit alone, and changes nothing if the way in is the key already. Once the visit is off, or stays over, its hours aren't on offer at all. A switch that an earlier release saved is an ordinary offer.
- Those hours are an ordinary offer again after "I'll be home instead", and so is any part that the flat offers afresh. Taking back either part withdraws from the visit.
- A flat is mailed for times when a repair that needs it is entered or reopened, or it's added to an open one.
- While a repair has a visit to come, only its note and who's coming can be edited. The visit keeps its status and its yeses. The mail about that gives the details as they are when it's sent, or says that the visit is off or over by then.
- A new tenant doesn't see visits that were over or off before they were invited, including one that was held later but that a fast clock made seem over. A new tenant gets no mail about repairs until they've accepted.
- The time zone starts as London's, and can't change while any flat has times on offer. The record follows the house's current zone.
