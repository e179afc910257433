# Camps Down the River

This is a rafting outfitter's trip book. A trip leader enters a launch date, a group size, the number of nights and their longest comfortable day. The app finds the chain of free camps whose longest day is shortest, and reserves all of it or none. A chart shows every trip moving downriver by date.

Leaders can also compare nearby dates, pick a favorite camp, keep private notes, print the itinerary, and change, cancel or restore a trip. Operations managers list the camps, close them for fire or high water, and reroute a trip that's already on the river. NOTES.md has the detailed rules.

## Starting it
You need Stet, and Node 22.15 or later. Run this in the project's folder:

    ADMIN_EMAIL=you@example.com ADMIN_PASSWORD=a-long-password stet run

Open http://127.0.0.1:8080, and sign in with that address and password. Everyone else joins by an invitation from People, and `stet run` prints that mail in place of sending it.

## Reserving a trip
This example works on any date. It uses a sample river, so try it in a fresh copy, away from your real data.

1. Press "Try a sample river", and open Plan.
2. Leave the launch date as it is, and enter 16 people, 4 nights and 22 miles. You're offered these days:

   | Day | Ends at | Miles |
   |-|-|-|
   | 1 | Big Pine | 16.4 |
   | 2 | Otter Bar | 18.8 |
   | 3 | Survivor's Beach | 19.4 |
   | 4 | Miner's Cabin | 16.3 |
   | 5 | Ferry Landing | 13.1 |

3. Give the trip a name, and press "Reserve 4 nights for 16 people".
4. Open River, and the trip is on the chart.

For your own river, press "Set up the river" instead, and then add its camps under Camps.

## Known limits
- A reroute starts from the camp that the book has for last night, so first ask the guides where the group really slept.
- Canceling frees a trip's camps at once, and it can only be restored while it can still have them.
- A trip that's canceled on the river can't be rerouted until it can be restored.
- One beach can be listed twice, as "Big Pine" and "Big Pine.", and could then be given to two trips.
- People still lists an invitation whose mail was refused, or whose invitee was disabled and then enabled, and it has to be sent again.
- An invitation from before the book kept senders reads just "invited" under People, and doesn't end when its sender is disabled or demoted. After upgrading, send each of those again or delete it.
- The four-week chart doesn't print whole.

## What's proved
`stet prove` shows that the server keeps these promises for every input. A camp is *free* on a night if it's listed, holds the group, isn't closed and no other trip has it. Some promises end with the part that's only tested.

### Offers
- **A leader is offered the gentlest free chain** that has any camps they picked, and reserving it at once would be accepted. They get an offer whenever the launch date is allowed and such a chain is within their limit.
- **A reroute's offer keeps the nights that have passed,** and goes on by the gentlest free chain that has the picks and avoids the camps where the trip has slept.
- **The server's reason for having no offer is true.** A suggested limit is the least that would do, and so is each nearby date's figure. Picks are said to be in the way only if clearing them would help, and the river is never blamed for them.

### Trips
- **Every day of a trip goes downstream and is within its limit,** including the first and the last.
- **No change puts two trips in one camp on one night.**
- **A chain is saved whole or not at all.** Reserving is accepted exactly when the launch date is allowed, the route matches the river's list and every camp is free. A change is refused unless the same is true, and the trip is as the page says it saw it. A date that has passed is never allowed, but the limit of three years ahead is only tested.
- **Reserving, changing, canceling, renaming, rerouting and restoring each touch only their own trip,** and save nothing if they're refused. The route that's saved is the one that was sent, and canceling or renaming changes nothing else.
- **After launch day only a manager changes a route, and each reroute adds a record** that's never edited or removed. A reroute is refused unless its camps to come are free, it's for today, and nobody has rerouted the trip since. That it keeps the launch date, the group and the past nights is checked on every call. That check and what the record lists are only tested.
- **A restore only takes the cancellation off.** Only its leader, through launch day, or a manager, through take-out day, may do it. It's refused unless the put-in and take-out haven't moved, no other trip has one of its camps on the same night, and each camp to come is free and at its mile.
- **A trip is sent to the page with the dates, camps and miles that were saved.**

### The river
- **No change takes away what a trip is counting on.** Its put-in and take-out stay at their miles, and each camp to come stays listed, at its mile and big enough. A camp can still be closed, and the trip is then warned of just those nights.
- **A change of time zone leaves every trip as far along as it was,** including one that's canceled.
- **Closing a camp closes just the nights that were asked for,** and reopening lifts just the chosen closure.

### People
- **Only managers change the river and its camps, and only a trip's leader or a manager changes that trip or its notes.** Nobody reserves in someone else's name, and a trip keeps its leader.
- **A leader learns nothing of the notes on someone else's trip,** not even whether it has any, by any of the calls that src/privacy.stet lists. Other calls are only tested for such a leak.
- **Asking to join without an invitation is always refused.**
- **Disabling someone ends just the invitations that they sent, and a new role ends just those that it couldn't send.** This is proved of the book's list of who sent what. It's only tested that a sender gets onto that list, and that the link and the invitee's account go too.

### Where the proofs stop
They take today's date on the river as given, and trust the server's clock, Stet's store and its sign-in. They say nothing of speed, or of a call that panics, which saves nothing. They cover this release's changes to a book, so what an earlier release saved is only checked for its types, and for two trips in one camp.

## What's only tested
`stet test --scripts` runs the tests, and needs Python 3 to try the built server.

- Everything on the page is only tested. That includes its words, the chart, phones and printing, and that a press saves just the offer that was entered and read. The tests can't see where a printout's sheets break.
- The tests compare the server with plain models of the book, the people and the planner. That's what shows that a good change, cancellation, reroute, restore or closure is accepted, and how ties, swaps and nearby dates are chosen.
- It's only tested which reason is given when several are true, who may ask for an offer to change or reroute a trip, and which trips are in a list or on the chart.
- It's only tested that a save happens once through races, lost replies and restarts, and that older books still open.
- Signing in and invitations are only tested. So are which roles count as a manager, that a stranger sees nothing, and that the rules in src/rules.stet refuse what they should.
- Working out today's date from the time zone, and telling whether two camps' names read the same, are only tested.
- A script tries the largest river, of 300 camps, where a plan for 30 nights takes about 0.1 s. Another follows "Starting it" and the example above, unless there's no Chromium or port 8080 or 8081 is in use.

## Working on it
The server is in src/, the page is in site/, and share/ has what both use. AGENTS.md says where to find things.

To have the open page take each edit, run `SMTP=log SITE_URL=http://127.0.0.1:8081 stet run --watch`, and open port 8081.

The page uses Stet's look, data tables, dialogs, toasts, tooltips and combobox. The chart is drawn by hand, and leaves out extra/zoomable, which would zoom its dates and names out of view. A night's camp is picked from a plain select and not widgets/menus, since its options need no markup. "Ahead" and "Past" filter one table, so they aren't widgets/tabs. Invitations that have ended aren't shown in a toast, which holds no list.

## Putting it online
Stet's pages are experimental.

For a hosting service, run `stet release --verify --target x86_64-linux-gnu` and then `stet deploy docker`, which adds a Dockerfile and out/backup. Ship everything in out/, and give it these settings. `stet doc DEPLOY BACKUPS` has the rest.
- HOST=0.0.0.0 serves other machines, and PORT is 8080 by default. HOSTS lists the names that people call it by, separated by commas, such as notes.example.com or a router's nas.lan or nas.fritz.box. The server refuses any other, apart from an address or a local name such as localhost.
- STET_BEHIND_PROXY=https says that a proxy in front of it handles TLS. With no proxy, as on a local network, set it to `none`. Passwords and cookies then travel unencrypted.
- DATA is the folder that it saves in, which has to be on a disk that lasts. After the first start, set DATA_THERE=1, so that it won't start empty if that disk is missing. Back it up with `out/backup --from FOLDER --to NEW_FOLDER`, and never with cp.
- ADMIN_EMAIL and ADMIN_PASSWORD add an admin. Use an address that's yours, since its mail can reset the password. If no admin can sign in, a new address adds another.
- SMTP is the mail relay's HOST:PORT, and SMTP_LOGIN is user:password@HOST if it needs a login. MAIL_FROM is the sender's address, and SITE_URL is where a mail's links lead.
