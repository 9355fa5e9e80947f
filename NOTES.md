# Notes

## Open questions about the spec
None.

## Rules that must always hold
Who may see and do what:
- The landlord invites tenants and moves them out, enters repairs, and reserves, moves and cancels visits. They see every flat.
- The landlord can't offer a time, answer a request, say yes or withdraw for a flat, or give their own account a tenancy.
- A tenant offers and takes back times, answers requests, says yes and withdraws, for their own flat alone.
- A tenant sees only the repairs and visits that need their flat, and always sees those visits that are still to come. They never see a neighbour's offers, how a neighbour lets people in, or why one withdrew.
- Nobody joins without an invitation, and someone who has moved out sees nothing.

Visits:
- A visit lies wholly inside a period offered by every flat it needs, from when it's reserved until it's over or called off. A yes to an asked time is such an offer, for that repair and time alone.
- A visit is as long as its repair, and needs the same flats. The landlord can add a flat to both, but never takes one off a visit.
- Adding a neighbour's flat never moves a visit, or changes another flat's way in or its yes.
- Nobody gets less notice than was agreed for their flat. For one that's added to a visit, that counts from when it's added.
- A flat's notice only changes when one side has proposed it and the other accepts, except that a move out raises a short one to 24 hours.
- No flat has two visits at once, no repair has two visits to come, and a closed repair has none.
- A flat's ordinary offers never overlap, and the way in that's shown for a visit is the one that its flat offered, or gave with its yes.
- A key that's allowed for one visit never lets anyone in for another, even the same repair's at a changed time.
- Switching the way in never puts on offer an hour that the flat hadn't offered, or has since refused.
- A cancellation, a changed time or a neighbour's withdrawal takes the hours that were for that visit alone out of a flat's offers, and no others.
- When a tenant moves out, their flat's offers and answers are cleared and its coming visits are called off, even if a flatmate stays.
- A tenant can withdraw until the visit ends. If any does, the visit is off for everyone, and it never comes back.
- Reserve never swaps the time that the landlord chose for another. Their latest choice stays chosen while it suits. Once it doesn't, the page names it, and no other takes its place until they choose one.
- A visit's time never changes. A changed time is a new visit, which isn't confirmed until every flat has said yes to it.

Asking the flats about a time:
- A yes to an asked time lets in that repair, at that time, in the way that was said, and nothing else. It changes no ordinary offer, and is gone once its visit is off.
- Asking never gets round a flat's notice, its no or its withdrawal. Notice counts from the reservation, a time isn't suggested or reserved for a repair while a flat's no to it stands, and withdrawing or taking back an offer drops the flat's yeses to asked times that overlap it.
- Hours that a flat has said no to let in no new visit until it offers them again or says yes. Any that a visit is in are for that visit alone, with the same way in. They go when it's off, even if the request has ended or the answer has changed.
- Beyond the times that the landlord chose, a request tells a tenant nothing of a neighbour's answers, offers or notice. Only the landlord sees which times are ready.
- A tenant is never told that no visit can be reserved while a yes of their flat's allows one. "My times" lists each of its yeses to an asked time in the days shown, with the repair, hours and way in, until it's dropped, changed to a no, reserved or over.
- A repair has one request at most. It ends, and its unused answers go, when any time is reserved for the repair, when the landlord asks again, drops it, closes the repair or changes its title, flats or length, and when a tenant of those flats moves out.
- Asking holds no hours, and neither asking nor answering calls off a visit.

Mail:
- A flat is never added to a visit without its tenants being mailed. They each get one mail, as for a new visit, and none asking for times. The other flats' tenants each get one that says which flats were added, and covers any other change in that edit.
- When who's coming or the note changes under a visit that's neither off nor over, the tenants of every flat that it needs are mailed.
- Each invitation to a flat, a repeated one too, is mailed to its tenants with the name and address, even if that person has gone by then. It needs no approval.
- Each accepted change of notice is mailed to the flat's tenants and the landlord, apart from whoever accepted it, with the old notice and the new.
- Each tenant of a repair's flats gets one mail about a request. They get one when it ends too, unless that's by a reservation or a new request, or all its times have passed.
- The landlord is mailed when an answer makes a time ready, or leaves every time with a no.
- These mails go only to people who have joined and haven't moved out, and are tried until the relay takes them.
- A tenant is never told that nobody may come in while their flat has a visit in any of those hours. A mail that says a visit is off gives each other that's then confirmed or awaiting a yes, with its repair, time and status, and their way in or that their yes is awaited. Its subject says that there's another visit.
- No mail tells a tenant anything about a neighbour that their screens wouldn't.

## Other rules
- Times are on the hour or half hour, from 07:00 to 21:00 on the house's clock, up to 26 weeks ahead. A job of several days is entered as a repair for each day.
- An offer is permission for a repair's first visit, which is confirmed as soon as it's reserved, even if the same job was entered before. Any later visit for that repair needs a fresh yes from each flat too, which a yes to that time in a request gives. The record shows who gave it, and when.
- Each stretch of times starts on its first, and going to its list or pressing its Reserve keeps that as a choice. Once a time is chosen, that day's other stretches show "Choose a time" until they get a choice of their own. Every stretch does once the latest choice stops suiting. Choices outlast a turn of the week, but not a reload.
- A visit has one way in for each flat, so it can't straddle "home until noon, then use the key". Periods with the same way in join when they touch.
- Any tenant of a flat offers, agrees or withdraws for the whole flat.
- Each flat's notice starts at 24 hours. The landlord or the flat proposes another, and the other side accepts it.
- Withdrawing from a visit also takes its time out of that flat's offers.
- Taking back an offer withdraws from the visits inside it.
- A move out also drops any notice that's been proposed, and nobody is mailed if it raises a short one. Cancelling an invitation changes nothing about its flat.
- An empty flat has nobody to give permission, so the landlord leaves it off the repair.
- If the server's clock is set back, a visit that had seemed over stands again. It stays over if, meanwhile, its repair was closed, given another visit or edited in any way, or a flat's offer no longer covers it. Offers with no visit in them may be lost while the clock is fast.
- A change of notice holds for visits that are reserved, or that the flat is added to, after it's accepted. Notice counts from when a visit is reserved, or the flat is added to it, even if a flat says yes later.
- Changing a visit's time calls off the old one at once. A flat can say yes to the new one until it ends.
- A tenant can switch a visit between being home and the key without calling it off, and the landlord is emailed. An offer that would change the way in for only part of a visit is refused.
- "Use the key instead" allows the key for that visit alone, and changes nothing if the way in is the key already. Once the visit is off, or stays over, its hours aren't on offer at all. A switch that an earlier release saved is an ordinary offer.
- "I'll be home instead" offers nothing new. A visit's hours that are on ordinary offer, or were until the key was lent and have had no no since, become an ordinary offer with someone home. Its other hours are for that visit alone, are shown so, and go when it's off, however often it's switched. Any part that the flat offers afresh is an ordinary offer. Taking back either part withdraws from the visit.
- An earlier release didn't record which hours a lent key took off offer. They count as all of its visit's that have had no no, or as none if the flat said yes to that visit and its time was asked about.
- A request has one to three times that don't overlap, each of the repair's length. It's refused whole if one is outside the usual limits, too soon for a flat's notice, clashes with another repair's visit to those flats, or is the repair's current time.
- A flat answers each time with "I'll be home", "Use the key" or "No", and can change that until its own notice rules the time out. The latest answer from any of its tenants counts, even one who joined after the asking. A request leaves a tenant's first screen once all its times have passed.
- A no takes those hours out of the flat's ordinary offers, and changing it to a yes doesn't put them back. It also drops the flat's earlier yeses to other asked times that overlap it. While it stands, no hint for any repair asks that flat about any part of that time.
- Hours that a no leaves to a visit are shown as "for this visit only". Any part that the flat offers afresh is an ordinary offer again, but switching the way in, even with "I'll be home instead", isn't offering them. Hours that an earlier release left on offer after a no are an ordinary offer, until the flat says no again.
- A time is ready when each flat has said yes, or has offered it and not answered, and notice and other visits still allow it.
- A yes sets the flat's way in for that visit, even where its ordinary offers give the other. The calendar then lists both, and taking back either withdraws from the visit. It says "for this visit only" unless those hours are on ordinary offer with the same way in. Switching, or offering afresh, goes as it does for any visit.
- A mail about a request or its answers that's held up says how things stand when it's sent, and isn't sent if the request has ended by then. A further no isn't mailed once every time has one. The mail that a request has ended doesn't say why.
- A flat is mailed for times when a repair that needs it is entered or reopened, or it's added to an open one that has no visit to come.
- While a repair has a visit to come, the landlord can add flats to it, and edit its note and who's coming. Anything else means cancelling first. An edit is saved or refused whole, and a refusal says why.
- A flat is only added to a visit if it has one ordinary offer around it, no other visit then, and its notice allows. So none is added to one that's under way. The record shows which were added, and when.
- A repair's first visit stays confirmed when a flat is added. A later one isn't confirmed until that flat has said yes too, and the others' yeses stand.
- A new note or a change of who's coming leaves a visit's status and yeses alone. The mail about an edit gives the details as they are when it's sent, or says that the visit is off or over by then.
- A new tenant doesn't see visits that were over or off before they were invited, including one that was held later but that a fast clock made seem over. A new tenant gets no mail about repairs until they've accepted.
- The time zone starts as London's, and can't change while any flat has times on offer, or an asked time is to come. The record follows the house's current zone.
