# Notes

## Rules that must always hold
Who may do what:
- A visitor sees nothing. Nor does someone who has joined, until a technician lets them in.
- A teacher sees the board, the diagram and every thread. They say that any room is down or working, withdraw their own complaints, and choose their own rooms.
- A technician also records the network, posts updates and repairs, stops a recovery's waiting, keeps notes on equipment, and lets teachers in, invites them or disables them.
- An admin also gives out roles.
- No invitation outlasts its sender's right to send it, apart from those in older data.
- Only a technician or an admin can mark a card repaired.
- Only technicians and admins see the notes on equipment, or anyone's email address.

Names:
- No two people who have been let in or invited share a name, whatever its case, spacing or invisible characters, unless they already did in older data. Nor do any two devices or rooms.
- Someone who has never been let in or invited holds no name, and learns nothing about other people's.

Outages:
- A device is never blamed for a complaint when a newer report shows a room working through it.
- Every live complaint belongs to exactly one outage. A recovery is an outage that blames nothing.
- Complaints that aren't waiting are grouped under as few devices as possible, and each group is under the lowest device that explains it.
- After a repair, nothing at or below it shows "Working" on a report older than a complaint that it closed.

Recoveries:
- A complaint waits only if another room of its outage went from down to working, and nobody has reported its own room down since.
- Starting or stopping a recovery closes no complaint.
- "Stop waiting" never frees a complaint that the technician's page didn't show.
- A mail shows nobody else's address, and never holds up a report.

Complaints:
- A repair never closes a complaint made after the technician's screen was loaded. That includes "Mark repaired" on the board.
- Marking one card repaired leaves every other card's complaints open.
- "It's working" never closes a complaint that hadn't reached its sender's page when they pressed it.
- A withdrawal only ever closes the complaint that its sender's card showed.
- A complaint ends in only four ways: a repair at or above its room, a newer report that its room works, its author withdrawing it, or its author replacing it with a newer one. It never comes back.
- Teachers in every room below a device see its updates and repairs.
- Nobody posts in someone else's name, and nothing that was posted is changed or deleted.

Presses:
- A double press does only what its first press does.

The network:
- It's a tree. No device hangs from itself, every room hangs from a device, and nothing hangs from a room.
- A room that has a live complaint can't be removed.

## Other rules that people will notice
- On every screen, after a press on a button that posts or saves anything, or on "Include it" or "Include them", another press within 32 pixels of it in the next second and a half does nothing, whatever is there by then. Presses elsewhere, scrolling and typing are unaffected, and a press that did nothing doesn't make the wait longer.
- Those buttons include signing in and out, picking a room or a menu's item, "Remove from the network" and its confirmation. A key that presses a button counts as a press on the whole of it, but Enter in a field is typing. Just after signing in, a link can still be followed until the new page's script has loaded.
- Of two accepted reports, the newer is the one that reached the server later.
- A lone complaint is blamed on its room's switch, until a newer report clears that.
- When a room's own switch is known to work, the room gets an outage of its own, which points to its cable, socket or access point.
- A complaint that two outages could explain goes to the lower one, and all of a room's complaints are in the same outage.
- A person has at most one live complaint about a room. "Still down" replaces it with a newer one, and keeps the time that it began.
- A complaint never lapses. If last week's is blamed on its room's own wiring, today's complaints from that room join it, and don't count toward finding a switch that has just failed.
- "It's working" is refused if its room has a live complaint that wasn't on the sender's card when they pressed, even a "Still down" or one of their own. Nothing is posted, they're asked to check again, and their typed details stay. Another room's complaint, or one that has ended, never causes that.
- A working report closes everyone's complaints about that room, and can't be taken back. A withdrawal or a repair clears no device.
- A working report clears the devices that it went through when it was made, and whatever those and its room hang from now. A removed place counts as hanging where it last was. That can leave an outage split until someone says "Still down".
- When "It's working" closes a complaint in an outage that's blamed on a device, that outage's complaints from other rooms start waiting, in a recovery at that device. They join the one that it has, if any, which keeps the report that began it.
- Nothing else starts a recovery. A report from a room that has no live complaint, or is itself waiting, only rules devices out. The card of a room that "May be affected" says so.
- A waiting complaint is live, but plays no part in what's blamed. So a device can have a recovery, and be blamed for newer complaints too. A recovery is gone once it's empty, and time alone ends nothing.
- A complaint stops waiting when it ends. All of a room's stop when anyone says that it's down, even if they withdraw that, when a move takes it out from below the device, even if it's moved back, or by "Stop waiting".
- "Stop waiting" frees the rooms that have been waiting there since before the card was drawn, and the device's thread says who pressed it. A room that has stopped and started again since then goes on waiting. If it would free none, it's refused and nothing is posted.
- A waiting room shows "Check again", even below a device that's blamed. A recovery makes nothing "Likely cause" or "May be affected". The headline counts it as an outage, and its rooms apart from those that are down.
- During a recovery, a room that never complained may show "Working" on a report from before the outage, for what's left of that report's day.
- A recovery's card is wherever an outage at its device would be, after the other outages. It gives the report that began it, its rooms, and the latest post on or above it since that report or its oldest complaint.
- For each report that starts complaints waiting, each of their authors gets one mail, with a link to each of their own rooms among those. The report's sender gets none. Nor does anyone who's disabled or not let in, either then or when it's sent. While mail isn't set up, none is kept for later. A mail that the relay takes without confirming is sent again, under the same Message-ID.
- A mail that's held up is dropped if none of its rooms is waiting when it's next tried, even if they've only been reported down again. If any is, in whichever recovery, it goes as written.
- A repair's screen counts as loaded when the technician opened it, or last pressed "Add to the list". A complaint that arrives by itself is shown, but their repair leaves it open. After Back, it's whatever the screen shows first, which may be as they left it.
- Each card on the board has "Mark repaired", and no card on a place's screen does. It posts an ordinary repair on the card's device or room, with no note, and a toast says how many complaints that closed.
- A card's complaints are those that it showed at the press, even if a report regroups them while that's on its way. If they've all ended by then, the repair is still posted, and closes none.
- The board counts as loaded when the technician opened it, as a repair's screen does. "Mark repaired" leaves later complaints open until they're included, even a "Still down", and the card says how many there are. "Include it" or "Include them" counts as loading that card again, and no other. While all of a card's complaints came later, its "Mark repaired" is disabled.
- A repair's list is shown whole, however long it is. It starts with a tick on each complaint below the device, unless the device has been ruled out for that complaint's outage. A waiting complaint always starts ticked, and is never marked "seems to have another cause". The technician can tick or untick any below it, and the repair is posted even if it closes none. "Tick all" and "Untick all" leave out those that came late.
- Where the device has been ruled out for an outage, all of its complaints are marked "seems to have another cause" and start unticked, even a newer one that the device could explain alone.
- If a report rules a device out without starting a recovery before the technician opens its screen, every complaint of that outage starts unticked. If it comes afterward, the ticks stay, marked "seems to have another cause".
- After a backup is restored, a repair or "Stop waiting" from a screen that had seen any of the lost posts is refused until that's reloaded. Withdrawing a complaint that was lost is refused too, and nothing is posted.
- A room shows as working, or as repaired but not confirmed, for a day. No place shows as working on a report that's older than a complaint at or below it, even a repaired or a waiting one, unless that was withdrawn. Below a device that's blamed, a place shows as "May be affected".
- Where a repair has left a place's report out of date, it shows "No recent reports" until a newer one goes through it. That doesn't change what's blamed, and a repair that closes nothing changes no status.
- "At or below" a repair goes by the tree as it is now. So a room that's moved out from under a repaired switch shows its earlier report as "Working" again, for what's left of that day, and one that's moved under it doesn't.
- Outages are listed by how many rooms are down, and then by age. Recoveries follow, by how many rooms are waiting and then by age.
- On an outage's card, its beginning and a working report are "just now" for their first minute.
- An outage's card shows the latest post on or above it since it began. A room's card shows the latest from the past week or its current outage, but not a repair from before that outage. Threads have them all.
- On a card that has a live complaint, waiting or not, a repair reads "A repair was posted, but this is still open.", and not "Repaired." Below that, the card keeps its latest update, within the same time limit, if every later repair on or above the card was on a device above that update's place. It never falls back on an older update.
- A thread follows the tree as it is now. A removed place's posts are kept, but only its repairs are still shown.
- Complaining about a room adds it to your rooms.
- The names of devices and rooms are compared as people's are. Twins in older data keep their names, and can be edited, moved and removed. One may change its name's case or spacing, unless only case would then tell it from another, and can't take the name back once it has given it up.
- Removing a device removes all that's below it.
- The sample school can only be loaded into an empty network. Removing its core switch clears it away.
- The Repairs screen lists the latest 1,000.
- Disabling someone withdraws the invitations that they sent and nobody has accepted. Setting their role withdraws those that it couldn't send. Undoing either brings none back.
- An invitation is from whoever sent it last, and for the role that its invitee has now. An admin who changes that role doesn't become its sender, and doesn't end it. One in older data has no sender until it's sent again.
- People keep their name if they're disabled or lose their role. A withdrawn invitation frees its name, and so does a rename.
- A rename or an invitation that would clash is refused with "That name is taken.", and no mail is sent. Spaces and invisible characters don't count at all, so "Jo Ann" clashes with "Joann". Those include control characters, U+FFF9 to U+FFFB and U+2800. Accents do count.
- Names that only look alike don't clash. "Tom." or "Tom" with a Cyrillic "о" is a different name from "Tom", and anyone may take it.
- If a newcomer's name is taken when they're let in, by any means, they get it with the lowest free number from 2, as in "Tom 2", shortened to fit 100 characters. So does an admin who's added at start-up.
- People who share a name in older data may keep it, and change its case or spacing. One who gives it up can't take it back while another has it.
- In older data, someone who was let in and has since been set back to waiting holds their name if they had posted or chosen a room, and otherwise counts as never let in.
