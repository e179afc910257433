# Notes

## Open questions
None.

## Rules that must always hold
1. A trip always moves downstream, from the put-in through its camps to the take-out.
2. No day is longer than the trip's daily limit, including the first and the last, and those that it floated before a reroute.
3. No two trips share a camp on one night.
4. A chain is saved whole or not at all. If any camp was just taken, none of it is saved. A trip that was being changed or rerouted keeps the camps that it had, and one that was being restored stays canceled.
5. The chain that's offered has the shortest longest day of all the free chains that include any camps the leader has picked. For a reroute, that's the longest day still to come.
6. No trip is given a camp that's too small for its group, or one that's closed that night, whether it's reserved, changed, rerouted or restored.
7. Nothing that a trip is counting on is changed under it. While a camp is reserved, it can't be removed, moved, or made too small for the group, and the put-in and take-out stay at their miles until every trip is off the river. A change of time zone never changes the date for a trip that's on the river, or that would be if it were restored.
8. Nobody reserves a launch date that has passed. After its launch day, a trip's camps, dates and limit change only by a reroute, which never changes a night that has passed, the launch date, the group size or the leader.
9. Only managers change the river, its camps and their closures.
10. Only a trip's leader or a manager can change it, cancel it, restore it, or read or write its notes. Nobody reserves in someone else's name, and a trip keeps its leader.
11. Only people who have been invited see anything.
12. Nobody gets in by an invitation whose sender has since been disabled, or has lost the right to send it. One from before the book kept senders has none, as README.md says.
13. Disabling or demoting someone ends no other invitation, and never takes away the account of someone who has accepted.
14. Only a manager reroutes, and the new nights and their record are saved together or not at all. Nobody edits or removes a record.
15. A trip never stays again at a camp where it has slept, even one that has since been moved downstream.
16. A restored trip is just as it was before it was canceled, and restoring changes nothing else in the book.
17. Nobody replaces a change to a trip that they haven't been shown.
18. The reason that the screen gives for having no offer is true.

## Other rules

### People
- **Roles.** Leaders see the river, the camps and everyone's trips. Managers can also invite or disable leaders, and admins can also give roles, and demote or disable each other. A disabled leader's trips keep their camps until a manager cancels them.
- **Invitations.** One is open until it's accepted or deleted, even if its link has expired. Its sender is whoever last sent it or set its role, and People shows their current name. A manager can only keep invitations to be a leader, and a leader none. One that ends is deleted for good, in the same save as the change that ended it. People then gives whoever made that change each one's name, address and role, until they dismiss the list or leave the page.

### The river
- **Camps.** A river has up to 300, strictly between its one put-in and its one take-out, and every trip runs all of it. Each camp has its own name, and names are the same if they differ only in case, extra spaces, invisible marks or the curl of an apostrophe. A past trip keeps the miles that it ran, even if a camp is moved or removed.
- **Dates** are the river's, in the time zone that a manager sets, and a night goes by the date of its evening. A zone that's refused can be set at an hour when the two zones agree, or by way of a third if they never do. The refusal names a trip that isn't canceled, if there is one. With no trip in the way, a zone can put the date back or forward.
- **Closures.** A trip keeps a night whose camp is closed, and shows a warning until the trip is moved, the camp is reopened or the night has passed. Above the chart, whatever dates it shows, managers see each such trip with its first such night, and with Reroute or Change. They're soonest first, and then by name, whatever its case.

### Planning
- **Limits.** A trip has 1 to 30 nights and up to 200 people, and launches today or less than three years ahead. It never lays over, or moves to another camp at the same mile. Miles go to one decimal place. A number that can't be used gets a line under its field, as it's typed, that says what's allowed.
- **Ties.** Of chains with the same longest day, the one with the most even days is offered, and then the one with the smallest camps. A reroute's ties go by the days still to come.
- **Picks.** If clearing them would allow a lower limit, or a chain where there's none, the screen gives the least limit without them, beside "Clear my picks". A picked camp that can't be had is named instead. Any figure that's worked out with picks says so.
- **What a press saves.** Reserve, Change and Reroute save nothing while a field is blank or can't be read, or while the offer for the fields is on its way. If the offer changes while someone is looking, as its date may at midnight, their first press only tells them so. Typing or a reload doesn't get round either of these:
  - After someone else's reroute, Reroute lists what changed and stops one press.
  - While a trip's dates, group size, limit or camps differ from when Change was pressed, no press saves. The screen shows them as they are now, with "Start from the trip as it is now", which fills in the fields and clears the picks. A new name, a note and a change that has been undone don't count. A bookmark that doesn't say how the trip was has to be started again too.

### Trips
- **Changing and canceling.** A leader can do either until midnight on launch day, and a manager can cancel through take-out day. A canceled trip leaves the chart, but stays in the list.
- **Restoring.** It doesn't matter who canceled the trip, or when. Restore is shown even if the camps have gone, and a press then says why it's refused. A closure stops it even if the camp was closed before the trip was canceled. A new name doesn't, and a night that has passed only stops it if another trip had that camp.
- **Rerouting.** A manager can reroute from the day after launch through take-out day. They set the daily limit and the nights still to come, of which tonight is the first, so zero means taking out today. The route starts at the mile that the trip saved for last night's camp, and a suggested limit is for the whole trip. A reroute that would change nothing is refused, where a new limit is a change and a camp's new name isn't.
- **Reroute's screen** names the present camp beside each night that would change, and marks a night that would be added, but not one that would be dropped. If midnight passes, a pick stays with its date. Nights that were typed then count from the new today, and otherwise the take-out date stays.
- **Records.** A trip's page and printout list its reroutes for everyone, oldest first, with the names that the manager and the camps had that day. The list of trips marks it "Rerouted", even once it's over or canceled.
- **Names and notes** can be edited at any time. Unsaved notes aren't kept on the device, so the page asks before someone leaves them. A printout has the notes, if the person who prints it may read them.
- **Phones.** A line in a list is shown whole from 360 pixels wide, however long its names and reason are.
