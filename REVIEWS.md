# Reviews

Bugs 1 to 4 and gap 4 below have been fixed, and the question that gap 8 mentions was settled as built. The other gaps are open.

## 9 January 2027, after "Add a flat to a reserved visit"
I read the server and the page, and tried these:
- **The built server, with a mail relay:** control characters and the longest text in titles and notes, dates from year 0 to 9999, the 26-week limit, odd addresses, a stranger and a tenant making the landlord's calls, a mailbox that refuses mail, 40 races between adding a flat and reserving it, a kill and restart, and the last release's data.
- **About 13,000 random calls,** with each flat's offers compared with a model written from NOTES.md. Its only mismatches were of bug 1's kind. With 567 visits saved, the first screen, record and calendar each took 5 ms or less.
- **Scenes, some in Chromium:** two edit pages at once, a lost reply, a change while a page is open, a wrong clock, and notice across the start of summer time.

Each case below starts as the ticket's do, on Monday 1 March 2027. Ann (flat 1, home) and Bo (flat 2, key) have offered Thursday 09:00–17:00, and Leak is confirmed for flat 1 at 10:00–12:00. Tap and Window each need flat 2 for two hours.

### Bugs
**1. "I'll be home instead" puts hours with a no back on offer, if the no came before the visit was reserved.**
- **Input:** The landlord asks about both Tap and Window for Thursday at 14:00. Bo says "No" to Tap, and then "Use the key" to Window. The landlord reserves Window, and Bo presses "I'll be home instead". The landlord cancels Window, drops Tap's request, and reserves Tap at 14:00.
- **Right answer:** Tap is refused, and Bo's offers are 09:00–14:00 and 16:00–17:00. He never offered those hours again, and his yes was for Window alone. NOTES.md says that "I'll be home instead" makes a visit's hours an ordinary offer "apart from any that the flat has said no to", and that switching goes the same way after a yes.
- **What it did:** The switch made 14:00–16:00 an ordinary offer, while Bo's screen still had his no to Tap. Tap was then reserved and confirmed, for the very repair and time that he had refused. The hours also come back if he changes his no to Tap into "Use the key", and switches that visit.

**2. The landlord's chosen time is reset without warning when a tenant changes an offer, so the wrong time is reserved.**
- **Input:** On Tap's page, the landlord picks 14:00–16:00 under "Times that suit every flat". Bo then offers 17:00–18:00 with the key. Three seconds later, the landlord presses Reserve.
- **Right answer:** Tap is reserved for 14:00–16:00, which still suits, or the landlord is stopped and told that the choices have changed.
- **What it did:** The list went back to 09:00–11:00 with no message, and Tap was confirmed for then. A first visit has no "are you sure?", and putting it right needs a fresh yes from each flat. Seen in Chromium too.

### For the owner to decide
I saw each of these. None is ruled out by the spec or NOTES.md, but each could hurt someone.
1. **A visit goes ahead even if its mail never left.** With the relay down, flat 2 was added to Leak. On Thursday at 10:00 it was still confirmed, with Bo's key. Bo had had no mail, and the landlord's first screen gave no warning.
2. **Adding a flat to a repair's later visit stops it being confirmed.** Leak was moved to 14:00, and Ann said yes. The landlord added flat 2, Bo didn't answer, and it ended as "Never confirmed". The edit page doesn't warn of that, and the flat can't be taken off again.
3. **A yes with the key outranks a later offer to be home.** Ann said "Use the key" to an asked time, and then offered that whole day as "Someone will be home". The visit that was reserved afterwards used the key.
4. **"I'll be home instead" turns a yes for one repair into an offer for any.** Bo said "Use the key" to Tap on Friday, a day that he had never offered, and then switched. Once Tap was cancelled, Window was confirmed in its hours.
5. **Taking back part of a visit's hours leaves the rest on offer,** though "Withdraw permission" takes them all. Ann took back 11:00–12:00, which a no had left to Leak. That called Leak off, but another repair was then confirmed for 10:00–11:00.
6. **A no that the last release saved doesn't hold.** With Bo's no given before the upgrade, the ticket's case 8 still ends with Tap confirmed at 14:00.
7. **Who's coming can change under a yes to an asked time.** Bo allowed the key for Sam, and the landlord changed that to Lee. The yes stood, and the first mail to name Lee was the confirmation.
8. **A no drops an earlier yes to another repair, and the landlord isn't mailed,** even if they had been told that its time was ready. This goes with the open question in NOTES.md.
9. **The landlord can get round a flat's permission.** A cancelled job that was entered again was confirmed at a new time with no fresh yes. A second account of the landlord's, invited to flat 1, got a visit with the key at two hours' notice. Ann was mailed about that, but had no say.
10. **The record can change after the event.** When Al renamed himself "ann", his yes read "ann said yes". After a change of time zone to New York, Leak's visit read 05:00–07:00.
11. **A fast clock can lose a visit in silence.** With the clock four days fast, the landlord changed who's coming and Bo made an offer. Once it was put right, Thursday's visit stayed "Over", Ann wasn't mailed, and Bo's Thursday offer was gone.
12. **A tenant can flood the landlord with mail.** Twenty switches of the way in sent twenty mails.

## 9 January 2027, a second look
The code is the same, and the numbers go on from the review above. I tried these:
- **The built server:** a relay that defers mail, one full mailbox with 30 mails waiting, a start with no mail settings, and upgrades from two older releases (b4edd83 and e0c6b7f) with mail still queued.
- **Scenes:** whether what each screen and hint says is true, flatmates, invitations that are repeated, refused or expired, a page left open at a move out, double and late presses, dialogs left open, dragging, phone widths, the record's search, and about 2,000 random presses.

I didn't try a backup and restore. The cases start as above, unless they say otherwise.

### Bugs
**3. A held-up mail tells a tenant that nobody may come in, at a time when the same repair is confirmed with their key.**
- **Input:** Ann has offered Thursday with the key, and Leak is confirmed for 10:00–12:00. The relay answers 451 for two minutes, during which the landlord cancels. Once it's back, the landlord reserves Leak for 10:00 again, and Ann says yes.
- **Right answer:** Ann's newest mail about Leak at that time doesn't say that it's off, or else says that it has been reserved again. She goes by that mail to know whether someone will let themselves in.
- **What it did:** Nearly three minutes after her yes, she got "Called off: Leak, Thu 14 Jan, 10:00–12:00", saying "This visit is off, so nobody may come in". It was dated when it was sent, and nothing in it showed that it meant the earlier visit. It was her last mail, since her own yes sends her no "Confirmed". The visit stood, with the key. That was on the built server, hence the date. In a scene, moving a visit and moving it back during a two-hour outage ended the same way.

**4. "My times" tells a tenant that no visit can be reserved, while their yes allows one.**
- **Input:** The landlord asks about Tap on Friday at 14:00, and Bo says "Use the key". Bo then opens My times, and takes back Thursday, which is his only offer that week.
- **Right answer:** The page shows that his yes for Friday stands, or at least doesn't say that nothing can be reserved. Someone who is clearing their week relies on that.
- **What it did:** It said "Nothing yet, so no visit can be reserved for your flat on these days", with no sign of the yes. The landlord then reserved Friday, and it was confirmed at once with Bo's key.

**Bug 2 also happens when nobody changes anything.** Bo had offered Tuesday too, and the landlord picked 14:00–16:00 on it. They pressed Reserve after 09:30, when the notice had ruled out that day's first time. Tap was confirmed for 10:00–12:00.

### For the owner to decide
I saw each of these too, and none is ruled out by the spec or NOTES.md.

13. **A tenant's button can change its meaning just before it's pressed.** The landlord moved an unconfirmed visit from 14:00 to 09:00. The new "Yes, that suits" was in the very same place, and a press 0.3 seconds later confirmed 09:00. The same goes for a request that's asked again. And when a flatmate pressed "I'll be home instead" first, Ann's press in that place lent the key.
14. **A move out clears a flatmate's offers without telling them.** When Al left flat 2, Bo lost all his offers, and got no mail about it.
15. **A hint can name a time that there's no time to answer about.** At 09:00 on Monday it said to ask flat 2 about Tuesday at 09:30, "which would work". The landlord did, and by 09:31 Bo's screen said that it was too late to answer.
16. **Hints go back to hours that a flat has refused.** Bo said no to the hinted 09:00, and then to the hinted 11:00. The next hint was 09:00 again, since asking again had ended the first request. A hint also named hours that Ann had just withdrawn from.
17. **An offer can switch confirmed visits to the key with no warning.** Ann offered Thursdays with the key for four weeks. Her visits on 4 and 11 March both went from home to the key. The form didn't mention them, and she wasn't mailed.
18. **Yeses can go without warning.** Correcting a typo in a repair's title ended its request and Bo's yes, though "Drop request" asks first. Taking back an offer dropped Bo's yes in those hours, with no question to him and no mail to the landlord.
19. **A visit that took place can be recorded as called off.** At 11:00, with Leak under way, the landlord reserved a return visit. The record then had the first as "Called off", with "Its time was changed". Nor can a repair that's finished early be closed without cancelling or waiting. A visit that's over no longer shows who came, or whether the key was used.
20. **An invitation can be lost in silence.** The relay refused Di's once, with 552, and it was never tried again. The landlord's list went on showing her as invited, and her flatmate was mailed that she had been.
21. **A tenant who is invited early can read the last tenant's reasons.** Di joined flat 1 before Ann left. Ann then withdrew with "in hospital", which was still in Di's record after the move out. The dialog only says that neighbours can't read it.
22. **A last yes can confirm a visit that has already begun.** Bo had said yes to 14:00–16:00, and it was still unconfirmed at 15:00. Ann's yes then confirmed it at once, with Bo's key.
23. **Nobody is mailed about a proposed notice.** Ann asked for 72 hours, and the landlord wasn't mailed. She stays on 24 until they open the app and accept.
24. **A key that was lent under an early release outlives its visit,** as NOTES.md says. After an upgrade from b4edd83, cancelling Leak left Ann's key on offer to any repair.
