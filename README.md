# Camps Down the River

A rafting outfitter's trip book. A trip leader enters a launch date, a group size, the nights and their longest comfortable day. The app finds the chain of free camps with the shortest longest day, and reserves all of it or none. A chart shows every trip moving downriver by date.

Leaders can also compare nearby launch dates, insist on a favorite camp, change or cancel a trip, keep private notes and print the itinerary. Operations managers list the camps, and close them for fire or high water. NOTES.md has the rules, and the open questions.

## Starting it

    ADMIN_EMAIL=you@example.com ADMIN_PASSWORD=a-long-password stet run --watch

Open http://127.0.0.1:8081, sign in, and set up your river. There's a sample one to try, which is best kept out of your real data. Everyone else joins by an invitation from People, and `stet run` prints that mail. It needs Node 22.15 or later.

    stet prove             # proves the claims
    stet test --scripts    # runs the tests, and tries the built server, for which it needs Python 3

## What's proved
- **The search finds the gentlest chain.** Given each night's free camps, its chain goes downstream, no other has a shorter longest day, and a leader always gets an offer if some chain is within their limit. Listing the free camps, applying the leader's picks, settling ties and turning the chain into a route are only tested.
- **Every day of a trip goes downstream and is within its limit,** including the first and the last. That's proved of any Booking, and the type is checked whenever one is made or received.
- **A chain only passes the check before a reservation if no other trip has any of its camps on those nights.** Working out each night's date is only tested. On every save, the store also checks a unique index of camps and nights.
- **No mutation can break the rules in src/rules.stet.** They say who may change what, that a reserved camp was big enough and open, that a launch date hadn't passed, and that nothing is moved from under a trip. Working out today's date on the river, whether a trip has launched, which closure covers a night and which trips still need a camp or the river is only tested.
- **A trip's notes can only be opened for their owner or a manager.** That a reply gives away nothing else about them is only tested.

## What's only tested
- That a good reservation is accepted and saved whole and once, through races, lost replies, crashes and restarts.
- That a stranger sees nothing, and that the server refuses whatever the page hides.
- Everything on the page, including the chart, whose marks the tests read back by their positions.
- The largest river, of 300 camps, on the built server. A plan for 30 nights took about 0.1 s there.

## Finding your way
- src/ is the server. Start with state.stet for the data, rules.stet for how it may change, access.stet for who may do what, and chain.stet for the search.
- share/ has the types that both sides use, such as Booking. site/ is the page, which starts in site/src/app.stet.
- After changing a saved type, run `stet accept`.

The page uses Stet's look, data tables, dialogs, toasts, tooltips and combobox. The chart is drawn by hand, since there's no part for one. It leaves out extra/zoomable, which would zoom the dates and the camps' names out of view, and scrolls under them instead. A night's camp is picked from a plain select and not from widgets/menus, since its options need no markup. "Ahead" and "Past" filter one table, so they're buttons and not widgets/tabs.

## Putting it online
Stet's pages are experimental.

For a hosting service, run `stet release --verify --target x86_64-linux-gnu` and then `stet deploy docker`, which adds a Dockerfile and out/backup. Ship everything in out/, and give it these settings. `stet doc DEPLOY BACKUPS` has the rest.
- HOST=0.0.0.0 serves other machines, and PORT is 8080 by default. HOSTS lists the names that people call it by, separated by commas, such as notes.example.com or a router's nas.lan or nas.fritz.box. The server refuses any other, apart from an address or a local name such as localhost.
- STET_BEHIND_PROXY=https says that a proxy in front of it handles TLS. With no proxy, as on a local network, set it to `none`. Passwords and cookies then travel unencrypted.
- DATA is the folder that it saves in, which has to be on a disk that lasts. After the first start, set DATA_THERE=1, so that it won't start empty if that disk is missing. Back it up with `out/backup --from FOLDER --to NEW_FOLDER`, and never with cp.
- ADMIN_EMAIL and ADMIN_PASSWORD add an admin. Use an address that's yours, since its mail can reset the password. If no admin can sign in, a new address adds another.
- SMTP is the mail relay's HOST:PORT, and SMTP_LOGIN is user:password@HOST if it needs a login. MAIL_FROM is the sender's address, and SITE_URL is where a mail's links lead.
