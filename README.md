# All Three Flats

This is a repair calendar for a house with three flats. Tenants offer times when they'll be home or the key may be used. The landlord enters a repair, is shown the times that suit every flat it needs, and reserves one. Everyone concerned is emailed, and any tenant can withdraw. NOTES.md has the rules in full.

## Booking a first visit
You need Stet, and Node 22.15 or later. Start the server from this folder, and wait for it to print `ready 8080`:

    ADMIN_EMAIL=landlord@example.com ADMIN_PASSWORD=correct-horse-battery stet run

It saves in data/, and prints each mail in place of sending it. You can play all three people in one browser.

1. Open http://127.0.0.1:8080, and sign in with that address and password. Under **Flats**, check the time zone.
2. Press **Invite a tenant** for Flat 1, and invite Ann at ann@example.com. Invite Bo to Flat 2 at bo@example.com. The server prints a link for each.
3. Open Ann's link, set a password, and sign in as her. Under **My times**, press **Offer a time**, and offer a week from today, from 09:00 until 13:00, with **Someone will be home**.
4. Do the same with Bo's link, but offer that day from 10:00 until 17:00, with **They may use the key**.
5. Sign out, and sign in as the landlord. Press **New repair**, call it Leaking ceiling, tick Flat 1 and Flat 2, choose 2 hours, and press **Find a time**.
6. Under "Times that suit every flat", the first is 10:00–12:00. Press **Reserve**.

The visit is now **Confirmed**, with someone home in Flat 1 and the key for Flat 2. The server prints a mail for each tenant, and they see the visit when they sign in.

If no time suits, the repair's page says which flat to ask, and about when. The landlord can make a *request* there, which asks the flats about up to three times, and then reserve one on their yeses. **Edit** adds a flat to a visit that's reserved. A tenant can withdraw from a visit, or switch their *way in* between being home and the key. A switch or a no can leave hours *held* for one visit alone.

## What's proved
`stet prove` shows these for every input, and `stet prove --list-claims` lists the exact claims.

### No change can break these rules
They cover any feature that's added later, and the server also checks them at each change.
- A visit is reserved for its repair's whole length, with at least each flat's notice, and never over a flat's no to its request. Each flat has an offer around it, or has said yes to that very repair and time.
- A visit only stands while each flat still has that offer or yes, or holds the hours for it. Held hours let in no other visit.
- Only the landlord adds a flat to a visit, and only if that flat has one offer around it, no other visit then, and its notice. No flat ever comes off one.
- No flat has two visits at once, no repair has two to come, and a closed repair has none.
- A visit's time never changes, one that's off stays off, and no yes carries over to another time.
- Only a flat's tenants offer, lend the key, answer, say yes or withdraw for it. Apart from a move out, its notice only changes when one side accepts the other's proposal.
- A request ends when its repair is reserved, closed or given another title, flats or length, or one of its tenants moves out.
- A move out leaves its flat with no offers, answers or visits to come, and with at least 24 hours' notice.
- The time zone doesn't change while a time is on offer, or an asked time is to come. Setting the clock back revives no visit that lacks a flat's permission or clashes with another.

### Each action does what it says
- From an up-to-date screen, the landlord can reserve any new time that suits every flat of an open repair, and gets the time that was sent. They can add any flat that has offered a visit's time, is free then and gets its notice.
- A tenant can withdraw from their flat's visit, or say yes to it, until it's off or over. They can answer a request until it ends, or their own notice rules the time out.
- A withdrawal calls the visit off. It takes those hours off offer, and drops the flat's yeses that overlap them, as does a no or taking back an offer.
- An offer allows no more than the tenant asked for, and no answer puts an hour on offer. A switch only offers hours that were on offer, or were until the key was lent, and switching to the key lends it for that visit alone.
- Offering, switching, asking and editing a repair never call off a visit. Reserving and cancelling touch no other repair's.

### People are shown what they should be
- The first screen lists every visit to come that needs the reader's flat, with its true status and the way in that their flat gave. A tenant is shown every request to their flat that has a time to come.
- The search only finds times that suit each flat it's given, and an asked time is shown as ready just when it suits them all.
- A tenant's first screen and record have only their own flat's repairs and visits. They don't give a neighbour's way in, or say which neighbour withdrew or why. A new tenant can't see visits that their invitation recorded as ended.
- A neighbour's offers, held hours, answers and notice make no difference to a tenant's requests, week chart, record, notices, house details or account, or to any one visit or earliest time on their first screen.
- On a repair's page, the list that has the landlord's latest choice shows it, and no list shows a time once that's known not to suit.
- A tenant's mail is only about their own flat, or a repair, visit or request that needs it. One that's waiting about an invitation, a new notice, a request's end, a visit to come or an added flat is never skipped while they live there. For a visit that's off, all the others that their flat has in those hours are found.

### Where the proofs stop
- They trust Stet's store and accounts, including who the caller is and that an accepted invitation can't be cancelled. They cover calls that end without a panic, and "accepted" doesn't cover a full disk.
- They go by the server's clock. While that's fast, a visit can be taken for over too soon, and while it's slow, one can be reserved at less than the real notice.
- The proof about setting the clock back starts from a new server, and older data is brought into line at its first change. Keys that an earlier release lent, and its tenants' view of past visits, go by what little it saved.
- What a tenant is shown is proved of today's queries. A new one can't read a neighbour's offers, but needs claims of its own for the rest.

## What's only checked or tested
The server checks two more rules at each change. A request starts with no answers and keeps its times, and a tenancy starts with an invitation and ends with its account. The compiler checks that the app never signs anyone up or sets their password, address or role, that only a move out or a cancelled invitation removes an account, and that one function makes every invitation.

These are only tested:
- Every screen draws the right things, and every button sends the right call. That includes a request's dates and answers, "My times", the record of added flats, and remembering the landlord's choice or noticing that it no longer suits.
- Everyone concerned is mailed, and nobody else, in the right words.
- A chosen day and hour become the right saved time, and held hours are listed rightly.
- The search misses no time, and the landlord is offered what it finds. Hints keep clear of a no and of held hours.
- Offers, switches, changes of notice, repairs, requests and invitations are accepted when they should be. A request keeps the chosen times, and is refused if they overlap or are out of range.
- An offer, a no or a withdrawal loses no other hours or visits, and no answer calls off a visit or changes its way in. Taking back part of a visit's hours drops the yeses that overlap the rest.
- "I'll be home instead" gives back all the hours that it should, and so does offering them afresh.
- A later visit waits for an added flat's yes, and a visit that could still go ahead stands again when a fast clock is put right.
- An invitation records which visits had ended, a tenant's list of people has only their flat's, and someone who has moved out is signed out.
- No other reply, such as a refusal or the first screen as a whole, gives away a neighbour's secrets. Neighbours do know the time of a visit that they share, and whether it's confirmed. Ids and the time that a reply takes aren't hidden.
- The app copes with lost replies, old screens, crashes and people acting at once. src/races.tests compares it with a plain version of the rules.

## Limits
The landlord should know these:
- A visit goes ahead even if its mail never left or wasn't read, and nothing warns of that.
- An invitation that the mail relay refuses isn't tried again, though the list still says "Invited". Invite them again.
- Adding a flat to a repair's later visit stops it being confirmed until that flat says yes. The page doesn't warn of that, and the flat can't be taken off again.
- A flat can only be added to a visit on an ordinary offer, and can't be asked about that time in the app.
- Changing a repair's title, even to mend a typo, ends its request and drops the yeses without asking.
- A hint can name a time that's too near for the flat to answer. It can also name hours that the flat withdrew from, or refused in an earlier request.
- Reserving a return visit while one is under way records that one as called off. A repair that's finished early can't be closed until its visit is cancelled or over.
- A visit that's over no longer shows who came, or whether the key was used. The record follows the house's current time zone, so 14:00 in London reads 09:00 after a change to New York.
- Nothing limits how often a tenant calls, and each switch of the way in mails the landlord, as does each answer that makes a time ready again.

Tenants should know these:
- A yes with the key outranks a later offer to be home, if the visit isn't reserved yet. Change the answer too.
- An offer can switch your confirmed visits in its hours to the key. The form doesn't say so, and only the landlord is mailed.
- Taking back an offer drops your yeses in those hours without asking, and the landlord isn't mailed about those.
- A button can change its meaning just before you press it, if the landlord moves the visit or asks again, or a flatmate acts first. Check the result.
- When a flatmate moves out, your flat's offers are cleared, and no mail says so.
- Your reason for withdrawing can be read by any tenant of your flat who had been invited by then, even after you've left.
- Nobody is mailed about a proposed notice, and the old one holds until the other side opens the app and accepts.
- A job that's entered again as a new repair gets a new first visit, which your offers confirm with no fresh yes.
- A flat's tenants are whichever accounts the landlord invites to it, which could include a second one of their own. That account could offer the key and accept an hour's notice. You're mailed about its invitation and the notice, but aren't asked to approve.
- Hours that an earlier release's "I'll be home instead" put on offer look like any other offer, and stay until you take them back.

## Finding your way
- src/ is the server, site/ is the page, and share/ has what both use. Start with src/state.stet, which has the data and lists the rules, and then read AGENTS.md.
- `stet run --watch` rebuilds the page as you edit it, and `stet test` runs the tests.
- The page uses Stet's look, data table, combobox, dialogs, toasts and tooltips. A request's times are cards and not a data table, since there are at most three, each with its own buttons. The week chart is drawn by hand, since no part has a time axis. An offer's hours are two selects and not the range slider, since a drag on the chart already does that job. There are no tabs, since each section has its own address.

## Putting it online
Stet's pages are experimental.

For a hosting service, run `stet release --verify --target x86_64-linux-gnu` and then `stet deploy docker`, which adds a Dockerfile and out/backup. Ship everything in out/, and give it these settings. `stet doc DEPLOY BACKUPS` has the rest.
- HOST=0.0.0.0 serves other machines, and PORT is 8080 by default. HOSTS lists the names that people call it by, separated by commas, such as notes.example.com or a router's nas.lan or nas.fritz.box. The server refuses any other, apart from an address or a local name such as localhost.
- STET_BEHIND_PROXY=https says that a proxy in front of it handles TLS. With no proxy, as on a local network, set it to `none`. Passwords and cookies then travel unencrypted.
- DATA is the folder that it saves in, which has to be on a disk that lasts. After the first start, set DATA_THERE=1, so that it won't start empty if that disk is missing. Back it up with `out/backup --from FOLDER --to NEW_FOLDER`, and never with cp.
- ADMIN_EMAIL and ADMIN_PASSWORD add the landlord. Use an address that's yours, since its mail can reset the password. If no landlord can sign in, a new address adds another.
- SMTP is the mail relay's HOST:PORT, and SMTP_LOGIN is user:password@HOST if it needs a login. MAIL_FROM is the sender's address, and SITE_URL is where a mail's links lead. Without these the server starts, but no tenant can be invited. A mail about a repair, a visit, a request or a flat that the relay doesn't take is tried again until it does, or its reader moves out.
