# Notes

## Open questions about the spec
None.

## Rules that must always hold
Who may see and do what:
- The landlord invites tenants and moves them out, enters repairs, and reserves, moves and cancels visits. They see every flat. They can't offer a time, answer a request, say yes or withdraw for a flat, or give their own account a tenancy.
- Any tenant of a flat offers and takes back times, answers requests, says yes and withdraws for the whole flat, and for no other.
- A tenant sees only the repairs and visits that need their flat, and always sees those visits that are still to come. Beyond the times that the landlord chose, they're told nothing of a neighbour's offers, answers, notice or way in, or why one withdrew. Only the landlord sees which asked times are ready, and no mail tells a tenant anything about a neighbour that their screens wouldn't.
- Nobody joins without an invitation.
- **A move out** clears the flat's offers and answers, calls off its coming visits, ends the requests to it and drops any notice that's been proposed, even if a flatmate stays. It raises a shorter notice to 24 hours, with no mail about that. Whoever has moved out sees nothing, and is mailed no more. Cancelling an invitation isn't a move out.

Visits:
- A visit lies wholly inside a period offered by every flat it needs, from when it's reserved until it's over or called off. A flat's ordinary offers never overlap, and the way in that's shown for a visit is the one that its flat offered, or gave with its yes.
- A visit is as long as its repair, and needs the same flats. The landlord can add a flat to both, but never takes one off a visit. Adding one never moves the visit, or changes another flat's way in or its yes.
- No flat has two visits at once, no repair has two visits to come, and a closed repair has none.
- A visit's time never changes. Changing it calls the visit off at once, and makes a new one, which isn't confirmed until every flat has said yes to it.
- **The notice** is never cut short, by asking or otherwise. A flat gets the notice that's agreed when its visit is reserved, or when it's added to one, counted from that moment, whenever it says yes. It starts at 24 hours and, apart from a move out, only changes when the landlord or the flat has proposed it and the other accepts.
- A tenant can withdraw until the visit ends, and taking back any hours that it's in withdraws too. The visit is then off for everyone, and never comes back. The hours that were withdrawn or taken back leave the flat's offers, and its yeses to asked times that overlap them are dropped.
- Reserve never swaps the time that the landlord chose for another. Their latest choice stays chosen while it suits. Once it doesn't, the page names it, and no other takes its place until they choose one.

What a flat has allowed:
- **Hours that are for one visit alone** let in no other, even the same repair's at a changed time, and are shown as "for this visit only". They come from a yes to an asked time, a switch of the way in, or a no. They go once that visit is off or stays over, whatever has become of the request or the answer. A cancellation, a changed time or a neighbour's withdrawal takes no other hours from the flat. Any part that the flat offers afresh is an ordinary offer.
- **A yes** to an asked time is an offer for that repair, at that time, in the way that was said, and for nothing else. It changes no ordinary offer.
- **A no** takes its hours out of the flat's ordinary offers, and drops the flat's earlier yeses to asked times that overlap it. A visit that's in those hours keeps them for itself alone, with the same way in. They let in no new visit until the flat offers them again or says yes, and a yes doesn't put them back on offer. While the no stands, that time isn't suggested or reserved for its repair, and no hint for any repair asks the flat about any part of it.
- **A switch** of the way in calls no visit off, and never puts on offer an hour that the flat hadn't offered, or has since refused. "Use the key instead" makes all of the visit's hours for it alone, unless the way in is the key already, when it changes nothing. "I'll be home instead" makes an ordinary offer, with someone home, of those that are on ordinary offer or were until the key was lent and have had no no since. The rest are for that visit alone.
- A tenant is never told that no visit can be reserved while a yes of their flat's allows one. "My times" lists each of its yeses to an asked time in the days shown, with the repair, hours and way in, until it's dropped, changed to a no, reserved or over.

Requests:
- A repair has one request at most. It ends, and its unused answers go, when any time is reserved for the repair, and when the landlord asks again, drops it, closes the repair or changes its title, flats or length.
- Asking holds no hours, and neither asking nor answering calls off a visit.

Mail:
- A flat is never added to a visit without its tenants being mailed. They each get one mail, as for a new visit, and none asking for times. The other flats' tenants each get one that says which flats were added, and covers any other change in that edit.
- When who's coming or the note changes under a visit that's neither off nor over, the tenants of every flat that it needs are mailed.
- Each invitation to a flat, a repeated one too, is mailed to its tenants with the name and address, even if that person has gone by then.
- Each accepted change of notice is mailed to the flat's tenants and the landlord, apart from whoever accepted it, with the old notice and the new.
- Each tenant of a repair's flats gets one mail about a request. They get one when it ends too, which doesn't say why, unless it ends by a reservation or a new request, or all its times have passed.
- The landlord is mailed when an answer makes a time ready, or is the first to leave every time with a no.
- A mail about a repair, a visit, a request or a flat goes only to people who have joined, and is tried until the relay takes it.
- A tenant is never told that nobody may come in while their flat has a visit in any of those hours. A mail that says a visit is off gives each other that's then confirmed or awaiting a yes, with its repair, time and status, and their way in or that their yes is awaited. Its subject says that there's another visit.

## Other rules
Offers and visits:
- Times are on the hour or half hour, from 07:00 to 21:00 on the house's clock, up to 26 weeks ahead. A job of several days is entered as a repair for each day.
- An empty flat has nobody to give permission, so the landlord leaves it off the repair.
- A visit has one way in for each flat, so it can't straddle "home until noon, then use the key", and an offer that would change the way in for only part of a visit is refused. Periods with the same way in join when they touch.
- An offer is permission for a repair's first visit, which is confirmed as soon as it's reserved, and stays so when a flat is added. Any later visit needs a fresh yes from each flat too, including one that's added. A flat can give that until the visit ends, or with a yes to that time in a request. The record shows who gave it, and when.
- While a repair has a visit to come, the landlord can add flats to it, and edit its note and who's coming, which leave its status and yeses alone. Anything else means cancelling first. An edit is saved or refused whole, and a refusal says why.
- No flat is added to a visit that's under way. The record shows which were added, and when.
- Each stretch of times starts on its first, and going to its list or pressing its Reserve keeps that as a choice. Once a time is chosen, that day's other stretches show "Choose a time" until they get a choice of their own. Every stretch does once the latest choice stops suiting. Choices outlast a turn of the week, but not a reload.
- A new tenant doesn't see visits that were over or off before they were invited, including one that was held later but that a fast clock made seem over.

Requests:
- A request has one to three times that don't overlap, each of the repair's length. It's refused whole if one is outside the usual limits, too soon for a flat's notice, clashes with another repair's visit to those flats, or is the repair's current time.
- A flat answers each time with "I'll be home", "Use the key" or "No", and can change that until its own notice rules the time out. The latest answer from any of its tenants counts, even one who joined after the asking. A request leaves a tenant's first screen once all its times have passed.
- A time is ready when each flat has said yes, or has offered it and not answered, and notice and other visits still allow it.
- A yes sets the flat's way in for that visit, even where its ordinary offers give the other, and the calendar then lists both. If they give the same, the visit is shown as on an ordinary offer.

Mail:
- A flat is mailed for times when a repair that needs it is entered or reopened, or it's added to an open one that has no visit to come.
- A mail that's held up says how things stand when it's sent, such as that the visit is off or over by then. One about a request or its answers isn't sent if the request has ended.

Clocks:
- The time zone starts as London's.
- If the server's clock is set back, a visit that had seemed over stands again. It stays over if, meanwhile, its repair was closed, given another visit or edited in any way, or a flat's offer no longer covers it. Offers with no visit in them may be lost while the clock is fast.

Data from earlier releases:
- Hours that one left on offer after a switch or a no are an ordinary offer.
- Where one didn't record which hours a lent key took off offer, they count as all of its visit's that have had no no, or as none if the flat said yes to that visit and its time was asked about.
