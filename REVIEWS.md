# Reviews

Bugs 1 to 4 below have since been fixed, and so has the gap about time zones. The owner has left the other gaps as they are.

## January 9, 2027, after "Restore a canceled trip"
Two bugs were found, both on the planner's screen, and neither in restoring. The cases below start as the ticket's do: it's March 1 on the sample river, Mo is a manager, and Ann's trip Scouts has 16 people, a limit of 22 miles and 4 nights from March 2.

### Bugs, worst first

**1. An open Change screen undoes someone else's change to the trip, and nobody is told.**
- *Input.* Ann opens Scouts and presses Change. Meanwhile Mo changes it to 22 people and 25 miles, which moves it to Big Pine, Homestead, Last Chance and Cottonwood. Ann then enters March 3 as the launch date, and presses "Change to these camps" once.
- *The right answer.* That press is refused, since the trip has changed since she opened it. That's what happens if she presses without touching a field, and what the test "a trip that a manager has changed can't be changed or canceled from an old screen" is there for. She only meant to move the date, and never saw the new group size.
- *What it did.* The first press saved. Scouts is back at 16 people and 22 miles, and at Otter Bar, which holds 16, and Miner's Cabin, which holds 18. So 22 people are sent to camps that are too small for them, and nothing records Mo's change.
- The one sign on Ann's screen is that the camps' names change in the line under its heading. If Mo's change keeps the camps, as from 15 people to 16, there's no sign at all. Choosing a nearby date does the same as typing one. Seen in a scene, and in Chromium on the built server.

**2. When a pick is what's in the way, the planner says that the river is short of camps.** This one is small.
- *Input.* Ann presses Change on Scouts, then "Keep the same camps", and enters 7 nights. No other trip is in the book.
- *The right answer.* Her picks leave too few camps below Miner's Cabin, so she should be told to clear them, as she is when a pick is taken. README.md promised that "the reason that they're given is true".
- *What it did.* It says "There aren't enough free camps for 7 nights", and "Try another date, or fewer nights." There are enough, and no other date would help: "Clear my picks" at once gives a chain of 7 nights within 22 miles. A muted line above does say that picks are in force. One pick is enough for this, such as Goodbye Bar for night 4 of 5.

### Known gaps that could hurt someone, for the owner to decide
- **A trip that's canceled by mistake on the river can be stuck off the book.** On March 3 Mo cancels Scouts, and Bo reserves Survivor's Beach for March 4. Restore is refused, and so is Reroute, so the group's other camps stay free for anyone until Bo's trip is moved. A closure of Miner's Cabin on March 5 does the same until it's lifted, which is the first question in NOTES.md. Should a manager be able to restore and reroute in one step?
- **An invitation from before senders were kept outlives its sender.** In src/old_book/, disabling Eve says nothing of her invitation to Zed, who then accepts it and is an admin. Only README.md warns of it.
- **Canceling and restoring gets round the rule on time zones.** On the day after its launch, a manager reroutes a trip, cancels it and picks a zone where it's still launch day. Its leader can then restore it and move it three months on, which rewrites the night that it had slept, and leaves the reroute on its page. It takes a manager's doing, so it's unlikely to be an accident.
- **A reroute that drops a night marks nothing.** On March 5, with 0 nights and 30 miles, the offer has no mark at all, though it gives up Miner's Cabin and makes today 29.4 miles.
- **A reroute can't start from where the group really slept,** if that isn't the book's camp. Today's distance is then wrong, and the screen doesn't warn of it as README.md does.
- **One beach can be listed twice, and so given to two trips.** "Big Pine." was accepted beside "Big Pine", and so was "Survivor's Beach" with a backtick or U+02BC for its apostrophe.

### Tried, with nothing found
- **On the built server:** 400 plans on a river that filled up, against trying every chain; 40 races of two restores and a reservation; a repeated restore; two admins demoting each other at once; a stranger, and a leader or manager overreaching; all 598 time zones; the three-year limit; odd names and addresses; and notes of 10,000 emoji.
- **Its data:** a kill and a restart lost nothing, a second server on the same folder was refused, and a journal that was cut short was refused or warned of.
- **The largest book:** with 300 camps, 1,500 closures and 3,000 trips of 30 nights, each query that was timed took under 0.2 s, and each screen about a second or less.
- **In Chromium:** dates and limits typed key by key, unreadable numbers and addresses, reload and Back, a slow network, double clicks, two managers rerouting at once, sorting and searching, and unsaved notes through a cancel, a restore, a restart, another's save and Sign out.
- **In scenes:** Restore at midnight, and Reroute left open through a cancel and a restore.

## January 9, 2027, a second look
This review looked where the one above didn't: starting up, mail, sessions, phones and the managers' forms. It found two small new bugs, neither of which loses data, and more ways into the two above, which are still there. The cases start as those above do.

### New bugs, worst first

**3. When the app is started as README.md says, an invitation's link opens a blank page.**
- *Input.* In a fresh checkout, run the `stet run --watch` command under "Starting it". Sign in on port 8081, invite someone from People, and open the link in the mail that's printed.
- *The right answer.* "Choose a password". README.md says that everyone else joins that way, and there's no other.
- *What it did.* The link is to port 8080, where Chromium showed an empty page with no message, even after ten seconds. The same link works if 8080 is changed to 8081 by hand, and so does the link that a plain `stet run` prints. So this only stops someone who is trying the app out.

**4. On a phone, a manager's warning is cut off before it gives the closed night.**
- *Input.* Mo closes Survivor's Beach for March 4 and 5, and opens the River page on a screen 390 pixels wide.
- *The right answer.* The line gives March 4. NOTES.md says that managers see each such trip "with its first such night", which is how they tell this week's trouble from next month's.
- *What it did.* It reads "Survivor's Beach is closed on Thu, Mar…", with no day and no reason. At 360 pixels, Otter Bar on January 14 read "Thu, Jan 1…". The trip's name there isn't a link, so Mo has to go and find the trip's own page.
- People loses an invitation's sender in the same way. At 390 pixels, an admin saw "leader, invited by M…" for Maureen Okafor-Lindqvist.

### More ways into bugs 1 and 2
- **Bug 1 needs no field to be touched.** Ann opens Change, and Mo changes Scouts to 22 people and 25 miles. Her press is refused, and she's told to "check it and try again", so she reloads the page. It still says 16 people and 22 miles, and nothing on it mentions 22 people. Her next press puts Scouts back to 16, at Otter Bar and Miner's Cabin. So does a second press with no reload. She should be shown what Mo changed before she can replace it.
- **Bug 2 also tells a leader to row further than they need to.** Ann presses Change and "Keep the same camps", and enters 5 nights and 18 miles. It says "No chain keeps every day within 18.0 miles" and "The gentlest free chain has a day of 19.4 miles", and offers to allow that. With her picks cleared, the longest day is 16.3. With 3 nights it says 29.4 miles, where 24.0 would do. It should say that those figures are for her picks.

### Gaps that could hurt someone, for the owner to decide
- **Nobody is told that an invitation can't be used.** People still lists it as invited if the relay refused its address for good, or if the invitee was disabled and then enabled, which ends their link.
- **The chart for four weeks doesn't fit across a sheet of paper.** With print styles at about a sheet's width, it stopped at day 22 of the 28 in its heading. Only a trip's printout is promised.

### Tried, with nothing found
- **Mail, with a relay on the built server:** a refused address among good ones, a relay that hangs and then a kill and a restart, sending again, deleting before the mail has gone, odd addresses, and a manager going after an admin's invitation. In a scene, "Forgot your password?" doesn't revive an expired invitation.
- **Accounts:** ADMIN_EMAIL set to an invitee, a leader or a disabled admin; a call from another site; another person's idempotency key; and a link opened while someone else is signed in.
- **Notes, in Chromium:** Back and a second tab after Sign out, a manager who is demoted with them open, typing during a slow save, and a session that ends while they're unsaved.
- **Other screens, in Chromium:** two managers editing a camp; double clicks on Reopen, Delete, Disable and a role; typing carried from one trip or camp to another; a time zone that's typed but not chosen; paging; nine tabs at once; dark mode; and German, French and Arabic browsers in a distant time zone.
- **In scenes:** the last free chain reserved with a lost reply or taken during the press, two minutes of lost replies to a reservation and a reroute, and screens left open for two days.

Backups and the Dockerfile weren't tried, since `stet deploy docker` needs one of Stet's extra tools, which wasn't installed.
