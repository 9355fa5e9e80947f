# Reviews

## 9 January 2027, after "Add a flat to a reserved visit"
I read the server and the page, and tried these:
- **The built server, with a mail relay:** control characters and the longest text in titles and notes, dates from year 0 to 9999, the 26-week limit, odd addresses, a stranger and a tenant making the landlord's calls, a mailbox that refuses mail, 40 races between adding a flat and reserving it, a kill and restart, and the last release's data.
- **About 13,000 random calls,** with each flat's offers compared with a model written from NOTES.md. Its only mismatches were of bug 1's kind. With 567 visits saved, the first screen, record and calendar each took 5 ms or less.
- **Scenes, some in Chromium:** two edit pages at once, a lost reply, a change while a page is open, a wrong clock, and notice across the start of summer time.

Each case below starts as the ticket's do, on Monday 1 March 2027. Ann (flat 1, home) and Bo (flat 2, key) have offered Thursday 09:00–17:00, and Leak is confirmed for flat 1 at 10:00–12:00. Tap and Window each need flat 2 for two hours.

### Bugs
**1. "I'll be home instead" puts hours with a no back on offer, if the no came before the visit was reserved.**
- **Input:** The landlord asks about both Tap and Window for Thursday at 14:00. Bo says "No" to Tap, and then "Use the key" to Window. The landlord reserves Window, and Bo presses "I'll be home instead". The landlord cancels Window, drops Tap's request, and reserves Tap at 14:00.
- **Right answer:** Tap is refused, and Bo's offers are 09:00–14:00 and 16:00–17:00. He never offered those hours again, and his yes was for Window alone. NOTES.md says that "I'll be home instead" makes a visit's hours an ordinary offer "apart from any that the flat has said no to", and that switching goes the same way after a yes.
- **What it did:** The switch made 14:00–16:00 an ordinary offer, while Bo's screen still had his no to Tap. Tap was then reserved and confirmed, for the very repair and time that he had refused. The hours also come back if he changes his no to Tap into "Use the key", and switches that visit.

**2. The landlord's chosen time is reset without warning when a tenant changes an offer, so the wrong time is reserved.**
- **Input:** On Tap's page, the landlord picks 14:00–16:00 under "Times that suit every flat". Bo then offers 17:00–18:00 with the key. Three seconds later, the landlord presses Reserve.
- **Right answer:** Tap is reserved for 14:00–16:00, which still suits, or the landlord is stopped and told that the choices have changed.
- **What it did:** The list went back to 09:00–11:00 with no message, and Tap was confirmed for then. A first visit has no "are you sure?", and putting it right needs a fresh yes from each flat. Seen in Chromium too.

### For the owner to decide
I saw each of these. None is ruled out by the spec or NOTES.md, but each could hurt someone.
1. **A visit goes ahead even if its mail never left.** With the relay down, flat 2 was added to Leak. On Thursday at 10:00 it was still confirmed, with Bo's key. Bo had had no mail, and the landlord's first screen gave no warning.
2. **Adding a flat to a repair's later visit stops it being confirmed.** Leak was moved to 14:00, and Ann said yes. The landlord added flat 2, Bo didn't answer, and it ended as "Never confirmed". The edit page doesn't warn of that, and the flat can't be taken off again.
3. **A yes with the key outranks a later offer to be home.** Ann said "Use the key" to an asked time, and then offered that whole day as "Someone will be home". The visit that was reserved afterwards used the key.
4. **"I'll be home instead" turns a yes for one repair into an offer for any.** Bo said "Use the key" to Tap on Friday, a day that he had never offered, and then switched. Once Tap was cancelled, Window was confirmed in its hours.
5. **Taking back part of a visit's hours leaves the rest on offer,** though "Withdraw permission" takes them all. Ann took back 11:00–12:00, which a no had left to Leak. That called Leak off, but another repair was then confirmed for 10:00–11:00.
6. **A no that the last release saved doesn't hold.** With Bo's no given before the upgrade, the ticket's case 8 still ends with Tap confirmed at 14:00.
7. **Who's coming can change under a yes to an asked time.** Bo allowed the key for Sam, and the landlord changed that to Lee. The yes stood, and the first mail to name Lee was the confirmation.
8. **A no drops an earlier yes to another repair, and the landlord isn't mailed,** even if they had been told that its time was ready. This goes with the open question in NOTES.md.
9. **The landlord can get round a flat's permission.** A cancelled job that was entered again was confirmed at a new time with no fresh yes. A second account of the landlord's, invited to flat 1, got a visit with the key at two hours' notice. Ann was mailed about that, but had no say.
10. **The record can change after the event.** When Al renamed himself "ann", his yes read "ann said yes". After a change of time zone to New York, Leak's visit read 05:00–07:00.
11. **A fast clock can lose a visit in silence.** With the clock four days fast, the landlord changed who's coming and Bo made an offer. Once it was put right, Thursday's visit stayed "Over", Ann wasn't mailed, and Bo's Thursday offer was gone.
12. **A tenant can flood the landlord with mail.** Twenty switches of the way in sent twenty mails.
