# Notes

## Rules that must always hold
**Who may do what**
- A visitor sees nothing. Nor does someone who has joined, until a technician lets them in.
- A teacher sees the board, the diagram and every thread. They say that any room is down or working, withdraw their own complaints, and choose their own rooms.
- Only a technician or an admin records the network, posts updates and repairs, marks a card repaired, stops a recovery's waiting, lets teachers in, invites or disables them, or sees the notes on equipment or anyone's email address.
- An admin also gives out roles.
- No invitation outlasts its sender's right to send it, apart from those in older data.
- Nobody posts in someone else's name, and nothing that was posted is changed or deleted.

**Names**
- No two people who have been let in or invited share a name, whatever its case, spacing or invisible characters, unless they already did in older data. Nor do any two devices or rooms.
- Someone who has never been let in or invited holds no name, and learns nothing about other people's.

**The network**
- It's a tree. No device hangs from itself, every room hangs from a device, and nothing hangs from a room.
- A room that has a live complaint can't be removed.

**Complaints**
- A complaint ends in only four ways: a repair at or above its room, a newer report that its room works, its author withdrawing it, or its author replacing it with a newer one. It never lapses, and never comes back.
- "It's working" never closes a complaint that hadn't reached its sender's page when they pressed it, and a withdrawal only ever closes the one that their card showed.

**Outages**
- A device is never blamed for a complaint when a newer report shows a room working through it.
- Every live complaint belongs to exactly one outage. A recovery is an outage that blames nothing.
- Complaints that aren't waiting are grouped under as few devices as possible, and each group is under the lowest device that explains it.

**Recoveries**
- A complaint waits only if another room of its outage went from down to working, and nobody has reported its own room down since.
- Starting or stopping a recovery closes no complaint, and "Stop waiting" never frees one that the technician's page didn't show.
- A mail shows nobody else's address, and never holds up a report.

**Repairs**
- A repair never closes a complaint made after the technician's screen was loaded. That includes "Mark repaired", which also leaves every other card's complaints open.
- After a repair, nothing at or below it shows "Working" on a report older than a complaint that it closed.
- Teachers in every room below a device see its updates and repairs.

**Presses**
- A double press does only what its first press does.

## Other rules that people will notice
**Reports**
- A person has at most one live complaint about a room. "Still down" replaces it with a newer one, and keeps the time that it began. Complaining about a room adds it to your rooms.
- A working report closes everyone's complaints about its room. It's refused if that room has a live complaint that wasn't on the sender's card, even a "Still down" or one of their own. They're asked to check again, and their typed details stay.
- A working report clears the devices that it went through when it was made, and whatever those and its room hang from now. A removed place counts as hanging where it last was. A withdrawal or a repair clears no device.

**What's blamed**
- A lone complaint is blamed on its room's switch. Once a newer report clears that, the room gets an outage of its own, which points to its cable, socket or access point.
- A complaint that two outages could explain goes to the lower one. All of a room's complaints are in the same outage, so new ones join an old one that's blamed on the room, and don't count toward finding a switch.

**Recoveries**
- When "It's working" closes a complaint in an outage that's blamed on a device, that outage's complaints from other rooms start waiting, in a recovery at that device. They join the one that it has, if any, which keeps the report that began it. A report from a room that's waiting, or has no complaint, only rules devices out, and the card of one that "May be affected" says so.
- A waiting complaint is live, but plays no part in what's blamed. So a device can have a recovery, and be blamed for newer complaints too. A recovery is gone once it's empty.
- A complaint stops waiting when it ends. All of a room's stop when anyone says that it's down, even if they withdraw that, when a move takes it out from below the device, even if it's moved back, or by "Stop waiting". Time alone ends nothing.
- "Stop waiting" frees the rooms that have been waiting there without a break since the card was drawn, and the device's thread says who pressed it. If it would free none, it's refused.

**A recovery's mail**
- For each report that starts complaints waiting, each of their authors gets one mail, with a link to each of their own rooms among those. The report's sender gets none. Nor does anyone who's disabled or not let in, either then or when it's sent.
- While mail isn't set up, none is kept for later. One that the relay takes without confirming is sent again, under the same Message-ID.
- A mail that's held up goes as written if any of its rooms is waiting when it's next tried, in whichever recovery. Otherwise it's dropped.

**Repairs**
- A repair is posted even if it closes nothing, and then changes no status.
- The form lists every live complaint below its place, however many. Each starts ticked, unless the device has been ruled out for its outage. Then all of that outage's start unticked, and are marked "seems to have another cause", which a waiting one never is. A report that comes after the screen was opened adds those words, but changes no tick. The technician can tick or untick any.
- Each card on the board has "Mark repaired", and no card on a place's screen does. It posts an ordinary repair on the card's place, with no note, for the complaints that the card showed at the press, even if a report regroups them meanwhile. A toast says how many that closed.
- A screen counts as loaded when the technician opened it. After Back, that's whatever it shows first, which may be as they left it. "Add to the list" loads a form again, and "Include it" or "Include them" loads that one card again.
- A later complaint, even a "Still down", is shown on the form and counted on the card. "Tick all" and "Untick all" leave it out, and "Mark repaired" is disabled while all of its card's came later.

**Statuses**
- A waiting room shows "Check again". Any other place below a device that's blamed shows "May be affected", unless it's down. A recovery makes nothing "Likely cause" or "May be affected".
- "Working" and "Repaired, not confirmed" each last for a day.
- No place shows "Working" on a report that's older than a complaint at or below it, even a repaired or a waiting one, unless that was withdrawn. So during a recovery, a room that never complained may still show it.
- Where a repair has left a place's report out of date, it shows "No recent reports" until a newer one goes through it. What's below a repair goes by the tree as it is now, so a move can bring a report back, or put it out of date.

**Cards and threads**
- Outages are listed by how many rooms are down, and then by age. Recoveries follow, by how many rooms are waiting and then by age. The headline counts a recovery as an outage, and its rooms apart from those that are down.
- A recovery's card is wherever an outage at its device would be, after the other outages. It gives its rooms and the report that began it.
- On an outage's card, its beginning and a working report are "just now" for their first minute.
- A card shows the latest post on or above its place. For an outage that's since it began, and for a recovery it's since its report or its oldest complaint. For a room it's from the past week or its current outage, but never a repair from before that outage.
- On a card that has a live complaint, waiting or not, a repair reads "A repair was posted, but this is still open.", and not "Repaired." Below that, the card keeps its latest update, within the same time limit, if every later repair on or above the card was on a device above that update's place. It never falls back on an older update.
- A thread has all of the posts, and follows the tree as it is now. A removed place's posts are kept, but only its repairs are still shown, on the Repairs screen, which lists the latest 1,000.

**The network**
- Removing a device removes all that's below it.
- The sample school can only be loaded into an empty network.

**Names**
- Names are compared in the same way for people, devices and rooms. Case, spaces and invisible characters don't count, so "Jo Ann" clashes with "Joann". Those include control characters, U+FFF9 to U+FFFB and U+2800. Accents count, and so do signs and letters that only look alike, as in "Tom." or "Tom" with a Cyrillic "о".
- A rename or an invitation that would clash is refused with "That name is taken.", and no mail is sent. A newcomer whose name is taken when they're let in, by any means, gets it with the lowest free number from 2, as in "Tom 2", shortened to fit 100 characters. So does an admin who's added at start-up.
- People keep their name if they're disabled or lose their role. A rename or a withdrawn invitation frees it. In older data, someone who has been set back to waiting only holds theirs if they had posted or chosen a room.
- People or places that share a name in older data may keep it, and change its case or spacing, unless only case would then tell two places apart. One that gives it up can't take it back while another has it. Such places can still be edited, moved and removed.

**Accounts**
- Any admin can demote or disable another.
- Disabling someone withdraws the invitations that they sent and nobody has accepted. Setting their role withdraws those that it couldn't send. Undoing either brings none back.
- An invitation is from whoever sent it last, and for the role that its invitee has now. An admin who changes that role doesn't become its sender, and doesn't end it. One in older data has no sender until it's sent again.

**Double presses**
- After a press on anything that posts or saves, another within 32 pixels of it in the next second and a half does nothing, whatever is there by then. A press that did nothing doesn't make the wait longer.
- That includes "Include it" and "Include them", signing in and out, picking a room or a menu's item, and "Remove from the network" and its confirmation. Just after signing in, a link can still be followed until the new page's script has loaded.
- A key that presses a button counts as a press on the whole of it. Enter in a field is typing, and never a double press.

**After a backup is restored**
- A repair or "Stop waiting" from a screen that had seen any of the lost posts is refused until that's reloaded. Withdrawing a complaint that was lost is refused too.
