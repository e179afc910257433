# Notes

## Open questions
None.

## Rules that must always hold
1. A trip always moves downstream, from the put-in through its camps to the take-out.
2. No day is longer than the trip's daily limit, including the first and the last, and those that it floated before a reroute.
3. No two trips share a camp on one night.
4. A chain is saved whole or not at all. If any camp was just taken, none of it is saved. A trip that was being changed or rerouted keeps the camps that it had, and one that was being restored stays canceled.
5. The chain that's offered has the shortest longest day of all the free chains that include any camps the leader has picked. For a reroute, that's the longest day still to come.
6. No trip is given a camp that's too small for its group, or one that's closed that night, whether it's reserved, changed, rerouted or restored.
7. Nothing that a trip is counting on is changed under it. While a camp is reserved, it can't be removed, moved, or made too small for the group, and the put-in and take-out stay at their miles until every trip is off the river. A change of time zone never changes the date for a trip that's on the river, or that would be if it were restored.
8. Nobody reserves a launch date that has passed. After its launch day, a trip's camps, dates and limit change only by a reroute, which never changes a night that has passed, the launch date, the group size or the leader.
9. Only managers change the river, its camps and their closures.
10. Only a trip's leader or a manager can change it, cancel it, restore it, or read or write its notes. Nobody reserves in someone else's name, and a trip keeps its leader.
11. Only people who have been invited see anything.
12. Nobody gets in by an invitation whose sender has since been disabled, or has lost the right to send it. One from before the book kept senders has none, as README.md says.
13. Disabling or demoting someone ends no other invitation, and never takes away the account of someone who has accepted.
14. Only a manager reroutes, and the new nights and their record are saved together or not at all. Nobody edits or removes a record.
15. A trip never stays again at a camp where it has slept, even one that has since been moved downstream.
16. A restored trip is just as it was before it was canceled, and restoring changes nothing else in the book.
17. Nobody replaces a change to a trip that they haven't been shown.
18. The reason that the screen gives for having no offer is true.

## Other rules
- **Trip leaders** see the river, the camps and everyone's trips, and reserve their own.
- **Operations managers** can also do that, and invite or disable leaders. **Admins** can also give roles.
- Any admin can demote or disable another. A disabled leader's trips keep their camps until a manager cancels them.
- An invitation is open until it's accepted or deleted, even if its link has expired or the invitee is disabled. Its sender is whoever last sent it or set its role.
- People says who sent each open invitation, by the sender's current name.
- Disabling someone ends all of their open invitations. A lower role ends those that it couldn't send: a manager keeps only invitations to be a leader, and a leader keeps none. They end in the same save, so none does if the change is refused.
- An invitation that ends is just as if it had been deleted under People. Enabling or promoting its sender doesn't bring it back.
- People tells whoever made the change the name, address and role of each invitation that ended. That stays until they dismiss it or leave the page, and a later change adds to it. If none ended, nothing is said.
- Two people may have the same name, since rights go by the account.
- Every trip runs the whole river, from its one put-in to its one take-out.
- A trip never lays over, so it can't spend two nights at one camp, or move to another camp at the same mile. Its longest day is in miles.
- There's no limit to how much one leader reserves.
- A camp takes one trip a night, however much room is left over. A night goes by the date of its evening.
- Of chains with the same longest day, the one with the most even days is offered, and then the one with the smallest camps.
- With no offer, the planner and Reroute say that the picks are in the way just if clearing them would allow a lower limit, or a chain where there's none. They then give the least limit without the picks, beside "Clear my picks". A picked camp that can't be had is named instead. Any figure that's worked out with picks says so, including the nearby dates'.
- Reserve saves only what the planner's fields say. It's refused while one of them is blank or can't be read, or while the offer for them is still on its way.
- If the offer changes while a leader is looking at it, their first press of Reserve only tells them so. That includes its date, which moves on at midnight if they haven't entered one.
- While a trip's dates, group size, limit or camps differ from when someone pressed Change, no press of theirs saves, even after a reload. The screen shows those four as they are now, with "Start from the trip as it is now", which fills in the fields and clears the picks. A new name for the trip or a camp, a note, and a change that has been undone don't count. An old bookmark, which doesn't say how the trip was, has to be started again too.
- Dates are the river's, in the time zone that a manager sets. A new zone is refused if it would change today's date while a trip is on the river on either date, and can be set at an hour when the two zones agree, or by way of a third if they never do. A canceled trip counts as if it weren't canceled, even if its camps have gone, and the refusal says so. It blocks nothing else. With no such trip, a zone can put the date back or forward, and every rule then goes by the new date.
- A trip can launch today, or less than three years ahead.
- A trip has 1 to 30 nights and up to 200 people. Miles go to one decimal place.
- A river has up to 300 camps, each with its own name, strictly between the put-in and the take-out. Names are the same if they differ only in case, extra spaces, invisible marks or the curl of an apostrophe.
- A leader can change or cancel until midnight on launch day, with no cut-off hour, and a manager can cancel through take-out day. Canceling frees the camps at once. The trip leaves the chart, but stays in the list.
- A canceled trip can be restored by whoever could cancel it today if it weren't: its leader through launch day, and a manager through take-out day. It doesn't matter who canceled it, or when. Restoring isn't a reroute, and adds no record.
- Restore is shown even if the camps have gone, and a press then says why it's refused. That's if another trip has one of its camps on the same night, even one that has passed, if the put-in or take-out has moved, or if a camp that's still to come has been removed, moved, made too small or closed that night. A new name doesn't matter, and nor does what else has become of a camp whose night has passed.
- A camp that's closed on a night still to come stops a restore, even if it was closed before the trip was canceled. For a trip that's on the river, a manager then has to reopen the camp, restore the trip, close the camp again and reroute.
- A reroute's offer is good again once its trip has been canceled and restored, if its camps are still free.
- A trip's name and notes can be edited at any time. Unsaved notes aren't kept on the device, so the page asks before someone leaves them.
- A trip's printout has its private notes, if the person who prints it may read them, since guides carry it on the river.
- A camp can be closed while it's reserved. The trip keeps that night, and shows a warning until it's changed or rerouted, the camp is reopened or the night has passed.
- Above the River page's chart, whatever dates it shows, managers see each trip that has a closed camp still to come, with its first such night and with Reroute or Change. They're soonest first, and then by name, whatever its case.
- A manager can reroute a trip that isn't canceled, from the day after its launch through its take-out day. The new route starts from last night's camp, at the mile that the trip saved, whatever has become of that camp.
- A reroute sets the nights still to come, of which tonight is the first, and the daily limit. Zero nights means taking out today, and the whole trip still has at most 30. Ties go by the days still to come, and a limit that's suggested is the least that would do for the whole trip.
- A reroute is refused if a camp is no longer free, the trip has since been canceled (and not restored) or rerouted (even back to the same camps), the river's date has changed since the offer, or nothing would change. A new limit alone is a change, and a camp's new name isn't. As with Reserve, only an offer that the manager has read is saved.
- If a trip has been rerouted since a manager pressed Reroute, their screen lists what changed, and their first press only tells them so, whatever they've typed and even after a reload.
- Beside each night whose camp would change, Reroute's offer names the camp that the trip has now, and it marks a night that would be added. A night that would be dropped has no row to mark.
- If midnight passes while Reroute is open, a pick stays with its date. Nights that the manager has typed count from the new today, and otherwise the take-out date stays.
- A trip's page and printout list its reroutes for everyone, oldest first, and the list of trips marks it "Rerouted", even once it's over or canceled. A record names the manager and each camp as they were called that day, so no renaming rewrites it.
- A line in a list, such as the warning of a closed camp or who sent an invitation, is shown whole from 360 pixels wide, however long its names and reason are.
- A number that the planner or Reroute can't use gets a line under its field, as it's typed, that says what's allowed.
- A past trip keeps the miles that it ran, even if a camp is later moved or removed.
