# All Three Flats

A repair calendar for a house with three flats. Tenants offer times when they'll be home or the key may be used. The landlord enters a repair, is shown the times that suit every flat it needs, and reserves one. If none does, the app says which flat to ask, and about when. The landlord can ask the flats about up to three times, and reserve one on their yeses. They can add a flat to a visit that's reserved. Everyone concerned is emailed, and any tenant can withdraw. NOTES.md has the rules, and any open question. REVIEWS.md has the gaps that are left for the owner to decide.

    ADMIN_EMAIL=you@example.com ADMIN_PASSWORD=… stet run --watch    # needs Node 22.15 or later

Open http://127.0.0.1:8081 and sign in as the landlord. Under Flats, check the time zone and invite the tenants. `stet run` prints each mail, with its link, in place of sending it.

## What's proved
`stet prove` shows all of these. A *request* is the landlord asking the flats about some times, and a flat's *way in* is someone being home, or the key. Hours are *held* when they're for one visit alone, after a switch of the way in or a no. Hours are *lent* if they were on offer until "Use the key instead" held them.

### Rules that no change can break
These cover any feature that's added later, and the server also checks them at each change.
- A visit is reserved for its repair's whole length. Each flat that it needs has one offer around it, or has said yes to that very repair and time in a request that hasn't ended. It's never reserved over a flat's no in that request.
- Until it's over, a visit only stands while each flat still has that offer or that yes, or holds the hours for it. Held hours don't count as an offer for any other visit.
- A visit is reserved at least each flat's agreed notice ahead. That notice only changes when one side accepts the other's proposal, or when a move out raises a shorter one to 24 hours.
- Only the landlord adds a flat to a visit, and only if that flat has one offer around it, no other visit then, and its notice from that moment. The repair gets the flat too, and the visit records which was added, and when. No flat ever comes off a visit.
- No flat has two visits at once, no repair has two to come, and a closed repair has none.
- A visit's time never changes, and one that's off stays off. A repair's later visits start with nobody's yes, apart from those given to that very time in its request.
- The time zone doesn't change while a time is on offer, or an asked time is to come.
- Only a flat's tenants offer, lend the key, answer a request, say yes or withdraw for it. Each answer, yes or withdrawal is saved under the account that sent it. The landlord can only clear a flat's offers and answers, at a move out.
- Only the landlord makes or drops a request. It ends when its repair is reserved, closed or given another title, flats or length, and when a tenant of those flats moves out. It can't be answered after that.
- A move out leaves its flat with no offers, held hours, answers, visits to come or proposed notice, and with at least 24 hours' notice.
- Even if the server's clock is set back, a visit that's to come has an offer, held hours or a yes from each flat, is its open repair's only one, and clashes with no other. One whose repair is edited while it seems over stays over.
- A flat's ordinary offers never overlap. A new release checks that of the older data too.

### What each action does
- **Withdrawing from a visit, or saying yes to it,** is accepted just when it needs the tenant's flat and is neither off nor over. A withdrawal calls it off, takes its time out of their offers, and drops their yeses to asked times that overlap it. Taking back an offer drops such yeses too. After either, none of those hours is on offer or lent.
- **Reserving** is accepted just when the landlord's screen is up to date, the repair is open, and the time is a new one that suits every flat. It suits a flat that's free then, gets its notice, and has either said yes to it, or offered it and not answered. The visit is for the repair and time that were sent, and no other repair loses its visit. A flat's yes gives its way in, and counts as its yes to the visit.
- **Adding flats to a visit,** from an up-to-date screen, is accepted just when the edit keeps the title, the length and the other flats, and each added flat has offered that time, is free then and gets its notice. No edit moves a visit, calls off one that's to come, or changes anyone's offers, way in or yes to a visit. But adding a flat to a repair's later visit leaves it unconfirmed until that flat says yes, which is only tested.
- **Asking** is only accepted for an open repair, at times of its length that each flat's notice and other visits allow, and that aren't its visit's already. It changes no offer and no visit.
- **An answer** is accepted just when it's from a tenant of the repair's flats, the request hasn't ended, and their own notice allows that time. A yes changes no offer that's still to come.
- **A no** leaves none of its hours on offer or lent, and drops its yeses to asked times that overlap them. No answer, not even a yes, adds an hour to either.
- **Offering a time or taking one back** allows no time, and no use of the key, beyond what was there and what the tenant asked for. Offering never calls a visit off, or makes an hour lent.
- **Switching the way in** never calls a visit off, and offers no time outside that visit. However often it's switched, the only hours that end up on offer or lent are those that were one or the other already. That "I'll be home instead" does put all of those in the visit on offer is only tested. "Use the key instead" lends the key for that visit alone, and leaves none of its hours on offer to another, or changes nothing if the way in is the key already.
- **Cancelling** a visit touches no other.
- **A move out** is refused for someone who has only been invited.
- When a flat changes its offers, those that are over are dropped, unless a visit in one could come back if the clock were set back.

### What people are shown
- The first screen lists every visit to come that needs the reader's flat, with its repair's details and their own way in. It calls one confirmed just when it's neither off nor over, and either it's the repair's first or every flat has said yes.
- On the first screen and a repair's, a flat's way in is the one that it gave with its yes to that asked time. With no such yes, it's the one that the flat has offered or holds for the visit, and the flat has offered no other for any part of it.
- A tenant is shown every request to their flat that has a time to come, and no other. The landlord is shown a time as ready just when it suits every flat. The dates, hours and answers that are shown on a request are only tested.
- A tenant's first screen and record have only repairs and visits that need their flat. They don't give a neighbour's way in, or say which neighbour withdrew or why, and the record leaves out a neighbour's yes.
- A new tenant can't see visits that were over or off when they were invited. They can see any of their flat's that's called off later, whatever the clock said. It's only tested that an invitation records which had ended, and that screens and mails show the visits that are off. For a tenant from an earlier release, this still goes by the clock.
- Whatever a neighbour's offers, held hours, answers and notice are, a tenant gets the same requests, week chart, record, notices, house details and account, or the same refusal. On the first screen that's proved of each visit and each earliest time, and only tested of the screen as a whole.
- Anyone who isn't the landlord or a tenant is refused the first screen, the chart, the record, the notices and the house's details.
- The search only finds times that suit each flat it's given.
- On a repair's page, the list that has the landlord's latest choice shows it, and no list shows any time once that's known not to suit. Remembering the choice, noticing that it no longer suits, and what Reserve then sends are only tested.

### Mail
That anyone is mailed at all, even about their flat being added to a visit, is only tested. These are proved of a mail that's waiting to be sent:
- A tenant only gets one about their own flat, or a repair, visit or request that needs it. They never get one about the answers, or one that asks for times for a closed repair.
- One about an invitation, a change of notice, a request's end, a visit to come or a flat that's added to it is never skipped as out of date, as long as its reader lives in a flat that it concerns.
- For a tenant's mail about a visit that's off, the other visits that are found are just those that their flat has to come in its hours, with no neighbour's way in. That the mail then gives them is only tested.

### Where the proofs stop
- They take Stet's store and accounts on trust, including who the caller is. They cover calls that end without a panic, and "accepted" doesn't cover a full disk.
- Apart from the one about a chosen time, they cover the server alone. What the page draws, what it sends when a button is pressed, and a mail's words are only tested.
- An earlier release didn't record which hours were lent, so for its keys the proofs take the rule in NOTES.md as given.
- Turning the day and hours that someone chose into a saved time is only tested. That's done by src/house_clock.stet, `weekly_offers` and `Permission.held_hours`.
- The rules about a move out don't apply to a cancelled invitation, which leaves the flat alone. They tell the two apart by whether the person's name stays in the record, and trust Stet's accounts to refuse to cancel an invitation that's been accepted.
- "Over" is by the server's clock. While that's fast, a visit can be taken for over too soon, and while it's slow, one can be reserved at less than the real notice. The proof about setting it back starts from a new server. In data from an earlier release, past visits are brought into line at the first change.
- What a tenant is shown is proved of today's queries. A new one can't read a neighbour's offers, but needs claims of its own for the rest.

## What's checked, but not proved
- At each change, the server checks that a new request has an id that no saved answer has, and that its times never change. That's why an ended request's answers can't count for a later one.
- At each change, the server checks that nobody gives themselves a tenancy, that only someone who hasn't joined yet is given one, and that whoever loses theirs loses their account.
- The compiler checks that the app calls none of Stet's functions for signing up, or for setting someone's password, address or role, and that only a move out or a cancelled invitation removes an account. It also checks that every invitation comes from the one function that tells the flat. Those lists are in package.stet and src/main.stet.

## What's only tested
- That the search misses no time, and that changing some offers loses no others, against plain versions. Also that the landlord's suggested times are the search's.
- That a visit which could still go ahead does stand again when a fast clock is put right.
- That a withdrawal leaves the flat's other visits alone, and that everyone concerned is mailed.
- That an added flat's tenants and the other flats' each get one mail, that the record shows the addition, and that a later visit waits for the added flat's yes.
- That a change of who's coming or of the note, an invitation and an accepted notice are each mailed to just those that they concern.
- That a request is refused for times that overlap or are outside the usual limits, and has the times that the landlord chose. That a no keeps every other hour, and that no answer calls off a visit or changes its way in.
- That hints keep clear of a flat's no, and that taking back part of a visit's hours drops the yeses that overlap the rest of it.
- That a request, its end, a ready time and a no to every time are each mailed to just those that they concern.
- That the hours of a lent key or a yes, and those that a no leaves to a visit, are shown on the calendar, are left out of the hints about whom to ask, and become an ordinary offer again when the flat says so.
- That "My times" lists each yes that's neither reserved nor over, and only says that no visit can be reserved when it lists nothing. A drawn test compares it with what the landlord is shown.
- That offers, changes of the way in or of notice, repairs, requests and invitations are accepted when they should be.
- That no other reply, such as a refused change, tells a neighbour when a flat is in or out, how it lets people in, what it answered, why it withdrew or what its own repairs are. They do know the time of a visit that they share, and whether it's confirmed. Ids and the time that a reply takes aren't hidden.
- That a tenant's list of people has only their flat's, and that someone who has moved out is signed out.
- Races. src/races.tests sends several steps at once, and compares the replies and everyone's visits, offers and requests with a plain version of the rules. It moves the clock both ways too.
- Every screen and mail, and what happens with lost replies, old screens and crashes. Notice counts from when a visit is reserved, and nothing checks that its mail was read.

## Limits
- The app can't tell when a job is entered again as a new repair. That gets a new first visit, which the flats' offers confirm with no fresh yes.
- Hours that an earlier release's "I'll be home instead" put on offer can't be told from any other offer, and stay until the flat takes them back.
- A flat can only be added to a visit on an ordinary offer. The landlord can't ask it about that time in the app.
- The record follows the house's current time zone. A visit that was at 14:00 in London reads 09:00 after a change to New York.
- "A flat's tenants" means the accounts that the landlord has invited to it, which could include a second one of their own. That account could offer the key and accept an hour's notice. The flat's other tenants are mailed about its invitation and the notice, but aren't asked to approve.
- Nothing limits how often a signed-in tenant calls, and each change of the way in mails the landlord, as does each answer that makes a time ready again.

## Finding your way
- src/ is the server. Start with state.stet, which has the data and lists the rules, and access.stet, which says who sees what. finder.stet has the search, request_types.stet says how answers are kept, permission.stet what a flat has allowed, and privacy.stet has the proofs about neighbours.
- site/ is the page, and share/ has what both sides use. site/src/chosen_times.stet says which time each Reserve books.
- `stet test` runs the .tests files, and `stet accept` records the saved types after they change.
- The page uses Stet's look, data table, combobox, dialogs, toasts and tooltips. A request's times are cards and not a data table, since there are at most three, each with its own buttons. The week chart is drawn by hand, since no part has a time axis. An offer's hours are two selects and not the range slider, since a drag on the chart already does that job. There are no tabs, since each section has its own address.

## Putting it online
Stet's pages are experimental.

For a hosting service, run `stet release --verify --target x86_64-linux-gnu` and then `stet deploy docker`, which adds a Dockerfile and out/backup. Ship everything in out/, and give it these settings. `stet doc DEPLOY BACKUPS` has the rest.
- HOST=0.0.0.0 serves other machines, and PORT is 8080 by default. HOSTS lists the names that people call it by, separated by commas, such as notes.example.com or a router's nas.lan or nas.fritz.box. The server refuses any other, apart from an address or a local name such as localhost.
- STET_BEHIND_PROXY=https says that a proxy in front of it handles TLS. With no proxy, as on a local network, set it to `none`. Passwords and cookies then travel unencrypted.
- DATA is the folder that it saves in, which has to be on a disk that lasts. After the first start, set DATA_THERE=1, so that it won't start empty if that disk is missing. Back it up with `out/backup --from FOLDER --to NEW_FOLDER`, and never with cp.
- ADMIN_EMAIL and ADMIN_PASSWORD add the landlord. Use an address that's yours, since its mail can reset the password. If no landlord can sign in, a new address adds another.
- SMTP is the mail relay's HOST:PORT, and SMTP_LOGIN is user:password@HOST if it needs a login. MAIL_FROM is the sender's address, and SITE_URL is where a mail's links lead. Without these the server starts, but no tenant can be invited. A mail about a repair, a visit, a request or a flat that the relay doesn't take is tried again until it does, or its reader moves out.
