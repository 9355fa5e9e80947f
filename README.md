# All Three Flats

A repair calendar for a house with three flats. Tenants offer times when they'll be home or the key may be used. The landlord enters a repair, is shown the times that suit every flat it needs, and reserves one. If none does, the app says which flat to ask, and about when. Everyone concerned is emailed, and any tenant can withdraw. NOTES.md has the rules, and the questions that the brief left open.

    ADMIN_EMAIL=you@example.com ADMIN_PASSWORD=… stet run --watch    # needs Node 22.15 or later

Open http://127.0.0.1:8081 and sign in as the landlord. Under Flats, check the time zone and invite the tenants. `stet run` prints each mail, with its link, in place of sending it.

## What's proved
`stet prove` shows these for every mutation, taking Stet's store on trust. The server also checks them at each change.
- A visit is only reserved inside one offer from each flat that its repair needs, and for the repair's whole length. Until it's over, a change of offers either keeps it inside one or calls it off.
- It's reserved at least each flat's agreed notice ahead. That notice only changes when one side accepts the other's proposal, or when the landlord raises a shorter one to 24 hours.
- No flat has two visits at once, and no repair has two to come.
- A visit's time never changes, and one that's off stays off. A repair's later visits start with nobody's yes.
- Only a flat's tenants offer, say yes or withdraw for it. The landlord can clear a flat's offers, but not add to them.

It also shows these of the functions that decide:
- A visit counts as confirmed just when it's neither off nor over, and either it's the repair's first or every flat has said yes. A withdrawal that's accepted calls it off.
- The check on a time passes just when it's offered, free and far enough ahead for each flat.
- The search only finds times that suit each flat it's given. Joining up offers adds no time or use of the key that wasn't offered.
- The one function that reads offers for people gives a tenant none of another flat's.

## What's only tested
- That the search misses no time, against a plain version, and that hours on the house's clock become the right instants.
- That a tenant's withdrawal is accepted, and that the landlord's reservation is for the time that they chose.
- That no reply tells a neighbour when a flat is in or out, how it lets people in, or why it withdrew. They do know the time of a visit that they share.
- Every screen and mail, and what happens with races, lost replies, old screens and crashes. Notice counts from when a visit is reserved, and nothing checks that its mail was read.

The landlord chooses who is invited, and so could invite an address of their own to a flat. Its tenants would see that person under My flat.

## Finding your way
- src/ is the server. Start with state.stet, which has the data and lists the rules, and access.stet, which says who sees what. finder.stet has the search.
- site/ is the page, and share/ has what both sides use.
- `stet test` runs the .tests files, and `stet accept` records the saved types after they change.
- The page uses Stet's look, data table, combobox, dialogs, toasts and tooltips. The week chart is drawn by hand, since no part has a time axis. An offer's hours are two selects and not the range slider, since a drag on the chart already does that job. There are no tabs, since each section has its own address.

## Putting it online
Stet's pages are experimental.

For a hosting service, run `stet release --verify --target x86_64-linux-gnu` and then `stet deploy docker`, which adds a Dockerfile and out/backup. Ship everything in out/, and give it these settings. `stet doc DEPLOY BACKUPS` has the rest.
- HOST=0.0.0.0 serves other machines, and PORT is 8080 by default. HOSTS lists the names that people call it by, separated by commas, such as notes.example.com or a router's nas.lan or nas.fritz.box. The server refuses any other, apart from an address or a local name such as localhost.
- STET_BEHIND_PROXY=https says that a proxy in front of it handles TLS. With no proxy, as on a local network, set it to `none`. Passwords and cookies then travel unencrypted.
- DATA is the folder that it saves in, which has to be on a disk that lasts. After the first start, set DATA_THERE=1, so that it won't start empty if that disk is missing. Back it up with `out/backup --from FOLDER --to NEW_FOLDER`, and never with cp.
- ADMIN_EMAIL and ADMIN_PASSWORD add the landlord. Use an address that's yours, since its mail can reset the password. If no landlord can sign in, a new address adds another.
- SMTP is the mail relay's HOST:PORT, and SMTP_LOGIN is user:password@HOST if it needs a login. MAIL_FROM is the sender's address, and SITE_URL is where a mail's links lead. Without these the server starts, but no tenant can be invited.
