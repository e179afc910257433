# Camps Down the River

A rafting outfitter's trip book. A trip leader enters a launch date, a group size, the nights and their longest comfortable day. The app finds the chain of free camps with the shortest longest day, and reserves all of it or none. A chart shows every trip moving downriver by date.

Leaders can also compare nearby launch dates, insist on a favorite camp, change, cancel or restore a trip, keep private notes and print the itinerary. Operations managers list the camps, close them for fire or high water, and reroute a trip that's already on the river. NOTES.md has the rules and the open questions, and REVIEWS.md has what reviews have found.

**A reroute starts from the camp that the book has for last night.** The book can't know if the group really slept elsewhere, and today's distance would then be wrong, so ask the guides where they are first.

**A canceled trip can only be restored while it can still have its camps.** Canceling frees them at once, so one may since have been taken, closed, moved, made too small or removed. Restore then says which.

## Starting it

    ADMIN_EMAIL=you@example.com ADMIN_PASSWORD=a-long-password stet run

Open http://127.0.0.1:8080, sign in, and set up your river. There's a sample one to try, which is best kept out of your real data. Everyone else joins by an invitation from People, and `stet run` prints that mail. It needs Node 22.15 or later.

An invitation ends if its sender is disabled, or is given a role that couldn't send it. **One that was sent before the book kept senders is the exception.** It reads just "invited" under People, and nobody's disabling or demotion ends it, until it's sent again or its role is set. So after upgrading, look through those, and send each again or delete it.

    stet prove             # proves the claims
    stet test --scripts    # runs the tests, and tries the built server, for which it needs Python 3

## What's proved
A camp is *free* on a night if it's listed, holds the group, isn't closed, and no other trip has it. A canceled trip holds no camps, so the ones that it had can be taken, moved or removed.

### Offers
If someone has picked camps, an offer and the nearby dates' figures are only about chains that have those picks.

- **A leader is offered the gentlest free chain.** It's for the date, group and nights that they asked for, and no other has a shorter longest day. Reserving it at once would be accepted.
- **They get an offer whenever the launch date is allowed and some free chain is within their limit.** Otherwise the server's reason is true. A limit that's suggested is the least that would do, and so is the figure for each nearby date.
- **Picks are said to be in the way only if clearing them would help, and the river is never blamed for them.** "No chain" and "the gentlest free chain" are true of all the free chains. If the picks are blamed, the limits with them and without them are each the least that would do. That goes for a reroute too.
- **A reroute's offer keeps the nights that have passed, and goes on by free camps where the trip hasn't slept.** No other has a shorter longest day still to come. With no offer the server's reason is true, and a limit that's suggested is the least that would do for the whole trip.

Which reason is given when several are true, ties, the camps to swap in, which nearby dates are shown, and who may ask to change or reroute a trip are only tested.

### Trips
Reserving, changing, canceling, renaming, rerouting and restoring each touch only their own trip, and save nothing if they're refused.

- **Every day of a trip goes downstream and is within its limit,** including the first and the last.
- **No change puts two trips in one camp on one night.** The store also checks that at each save and each start.
- **A chain is saved whole or not at all.** Reserving is accepted exactly when the launch date is allowed, the route matches the river's list and every camp is free. A change is refused unless the same is true of its new chain. A date that has passed is never allowed, but the limit of three years ahead is only tested.
- **Reserving, changing and canceling save just what was sent,** and renaming touches only the name. A change is refused unless the trip has the dates, group, limit and camps that the page says it has seen. That the page only says so of the trip that someone started from is only tested.
- **After launch day only a manager changes a trip's route, and each such reroute adds a record** with that manager and date. No record is edited or removed. That the record has the right name and lists the right changes is only tested.
- **A reroute saves the route that was sent.** It's refused unless its camps to come are free, it's for today, and the trip hasn't been rerouted since. That it keeps the launch date, the group and the nights that have passed is checked on every call, by a comparison that's only tested.
- **A restore takes the cancellation off, and changes nothing else.** A trip's leader may do it through launch day, a manager through take-out day, and nobody else. It's refused unless the put-in and take-out are where they were, no other trip has one of its camps on the same night, and each camp that's still to come is free and at its mile.
- **A trip is sent to the page with the dates, camps and miles that were saved.** Which trips are in a list, on the chart or in a manager's warnings is only tested.

That a good change, cancellation, reroute or restore is accepted is only tested, and so are the words of a refusal.

### The river and its camps
- **No change takes away what a trip is counting on.** Its put-in and take-out stay at their miles until it's off the river. Each camp that's still to come stays listed, at its mile and big enough. That camp can be closed, and the trip is then warned of just those nights.
- **A change of time zone leaves every trip as far along as it was,** including a canceled one, as it would be if it were restored. That a harmless change of zone is accepted is only tested.
- **Closing a camp closes just the nights that were asked for.** Reopening lifts just the closure that was chosen, and removing a camp reopens no other. That a good closure is accepted is only tested.

### People
- **Only managers change the river, its camps and their closures. Only a trip's leader or a manager changes that trip or its notes.** Nobody reserves in someone else's name, and a trip keeps its leader.
- **A leader learns nothing of the notes on someone else's trip,** not even whether it has any, by looking at the river, its camps or its trips, or by trying to save a guess. Saving notes changes nothing else in the book. Any call that isn't listed in src/privacy.stet is only tested for such a leak.
- **Asking to join without an invitation is always refused.** Sending and accepting invitations, and signing in, are only tested.
- **Disabling someone ends the invitations that they sent, and no others. A new role ends just those that it couldn't send.** This is proved only of the book's list of who sent what, which never names anyone but the manager or admin who sent an invitation or set its role. It's only tested that a sender gets onto that list, that the link and the invitee's account go too, and that someone who has accepted is left alone. Each time an invitation on that list is accepted, the server also checks that its sender could still send it.

### Where the proofs stop
- They're about the server. What the page sends, and how it words an answer, are only tested.
- They take today's date on the river as given. Working it out from the time zone is only tested, and they trust the server's clock not to go back. With no trip on the river, even a canceled one, a manager who changes the zone can put it back to a day that had passed.
- They show that every change keeps the rules in src/rules.stet, apart from that last check on invitations. That those rules refuse what they should, and which roles count as a manager, are only tested.
- They say nothing of a call that panics, which saves nothing, or of how long a reply takes.
- They're about this build's changes, starting from an empty book. Rows that another release saved are only checked by their types, and for two trips in one camp.
- They trust Stet's store to do what it says, and its sign-in to say who is calling.

## What's only tested
- That the server accepts and refuses the same reservations, changes, reroutes, cancellations, restores, closures and camp sizes as a plain list of trips does, over days of made-up calls.
- That the server has the same people, senders and working links as a plain list does, and names the same invitations as ended, over made-up changes to accounts. Also that an invitation ends in its sender's save, through races and crashes, and that a book from before senders were kept still opens.
- That the planner's ties, swaps and nearby dates, and a reroute's ties and swaps, are what trying every chain gives, on made-up rivers of up to eight camps.
- That a reservation is saved once, through races, lost replies, crashes and restarts, and a reroute or a restore through races, lost replies and a restart.
- That a stranger sees nothing on any route, and that the server refuses whatever the page hides.
- That a press of Reserve, or of a reroute's button, saves just what the planner's fields say, and only an offer that the leader has read.
- That no press of Change saves while the trip differs from when it was opened, and that Reroute first shows anyone else's reroute, through typing, picks, reloads and Back.
- That no screen cuts off a line from 360 pixels wide, with the longest names, apart from the camps' names on the chart.
- That two camps' names don't read the same. The proofs go by a camp's id, so they can't tell if one beach is listed under two names.
- Everything on the page, including the chart, whose marks the tests read back by their positions, and the nights that a reroute's offer marks as changed.
- That a printout has every day and all of the notes, and no buttons or fields. The tests can't see the browser's print dialog open, or where the sheets break, which was looked at by hand in Chromium.
- That the command under "Starting it" prints an invitation whose link opens in Chromium. That's skipped if port 8080 or 8081 is in use.
- The largest river, of 300 camps, on the built server. A plan for 30 nights took about 0.1 s there, and a trip that long is canceled and restored. The longest reroute on that river is tried in a scene, since it needs a day to pass.

## Finding your way
- src/ is the server. Start with state.stet for the data, rules.stet for how it may change, access.stet for who may do what, and chain.stet for the search. offers.stet says what the planner has to answer, and planner_proof.stet and privacy.stet are only for proofs.
- share/ has the types that both sides use, such as Booking. site/ is the page, which starts in site/src/app.stet.
- src/book_before_senders/, src/book_before_reroutes/ and src/book_before_restoring/ are small books from before there were senders, reroutes and restores, which the tests open.
- To have the open page take each edit, run `SMTP=log SITE_URL=http://127.0.0.1:8081 stet run --watch`. The page is then only on port 8081, and those settings make a mail's link lead there.
- After changing a saved type, run `stet accept`.

The page uses Stet's look, data tables, dialogs, toasts, tooltips and combobox. The chart is drawn by hand, since there's no part for one. It leaves out extra/zoomable, which would zoom the dates and the camps' names out of view, and scrolls under them instead. A night's camp is picked from a plain select and not from widgets/menus, since its options need no markup. "Ahead" and "Past" filter one table, so they're buttons and not widgets/tabs. Invitations that have ended are listed above the form that sends them again, and not in a toast, which holds no list and would follow someone to other screens.

## Putting it online
Stet's pages are experimental.

For a hosting service, run `stet release --verify --target x86_64-linux-gnu` and then `stet deploy docker`, which adds a Dockerfile and out/backup. Ship everything in out/, and give it these settings. `stet doc DEPLOY BACKUPS` has the rest.
- HOST=0.0.0.0 serves other machines, and PORT is 8080 by default. HOSTS lists the names that people call it by, separated by commas, such as notes.example.com or a router's nas.lan or nas.fritz.box. The server refuses any other, apart from an address or a local name such as localhost.
- STET_BEHIND_PROXY=https says that a proxy in front of it handles TLS. With no proxy, as on a local network, set it to `none`. Passwords and cookies then travel unencrypted.
- DATA is the folder that it saves in, which has to be on a disk that lasts. After the first start, set DATA_THERE=1, so that it won't start empty if that disk is missing. Back it up with `out/backup --from FOLDER --to NEW_FOLDER`, and never with cp.
- ADMIN_EMAIL and ADMIN_PASSWORD add an admin. Use an address that's yours, since its mail can reset the password. If no admin can sign in, a new address adds another.
- SMTP is the mail relay's HOST:PORT, and SMTP_LOGIN is user:password@HOST if it needs a login. MAIL_FROM is the sender's address, and SITE_URL is where a mail's links lead.
