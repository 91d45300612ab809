# One Thread per Outage

A school's network trouble board. Teachers say that a room is down or working, and the board gathers their complaints under the fewest and lowest switches that explain them. It marks those on a diagram, and says what ruled out the others and which rooms to check next. Technicians record the network, and post updates and repairs that every room below a device sees. [NOTES.md](NOTES.md) has the rules.

When a room that was down works again, the rest of its device's outage stays together as a *recovery*. Those rooms show "Check again", their teachers get a mail, and the repair starts with them ticked. **Only a report from a room that's down starts one.** "It's working" from a room with no open complaint narrows the fault down instead, which can split the outage and asks nobody to look. So when the network is back, say so first for a room that was reported down.

A technician who has nothing to write can press "Mark repaired" on the board, which posts a repair for that card's complaints alone. Like any repair, it leaves open those that came after the screen was opened. The card says so, and offers to include them.

## Starting it
It needs Stet, and Node 22.15 or later.

    ADMIN_EMAIL=you@example.com ADMIN_PASSWORD=a-long-password stet run --watch

Open http://127.0.0.1:8081, sign in with those, and go to Network to record your switches or load a sample school. Anyone can create an account, and then waits until a technician or an admin lets them in at People. `stet run` prints the mail that it would send. Admins give roles, and any admin can demote or disable another, which also withdraws the invitations that they could no longer send.

    stet prove --thorough
    stet test --thorough --scripts    # also needs Python 3 and Chromium
    stet accept                       # after a change to the saved types

## What's proved
These limits apply to all of the rules below:
- The proofs are about the server's calls, and don't rule out a panic. They take Stet's store on trust, and that sign-in gives each call the right person and role. That the roles are ranked in the right order is only tested.
- **Only one thing about the page is proved,** under "Double presses". The server numbers each report and post as it arrives, so "newer" means that it arrived later. A screen comes with its *position*, which is the latest of those numbers. That the page sends back the right position, and just the complaints that were ticked or on the card, is only tested.
- Some proofs rest on two of the checks in the next section: that a live complaint's room is in the network, and that no device is recorded as working by a report that doesn't exist yet.

**The board** (src/board.stet and src/situation.stet):
- A device is only blamed for a complaint from a room below it, and never when a newer report shows a room working through it.
- A room is only blamed for itself when it has a complaint that no device can explain.
- Each room with a live complaint is listed by exactly one outage or recovery, and no other room is listed. A waiting room is in the recovery at its device, and nothing is blamed for it.
- Each card comes with just the live complaints of its own rooms, and no two cards share one.
- After a repair, nothing at or below it shows "Working" on a report that's older than a complaint which it closed. That goes for a room's card too.

All else about a status is only tested, including that a place is ever shown as working. So are a card's counts, reasons and news, and the part of the board that a thread shows.

**The grouping** of the live complaints that aren't waiting (src/grouping.stet):
- Every complaint is in exactly one outage, and all of a room's complaints are in the same one. A complaint that's below two outages is in the lower.
- Each blamed device is the lowest that all of its outage's complaints go through. No smaller set of devices could explain the complaints that are blamed on devices.
- An outage rules out just the devices above its oldest complaint that have worked since. Any lower device on the way to one of its rooms could explain that room's complaints.

The grouping is proved to be given those complaints and the saved working reports. That the board then shows those same fewest and lowest devices is only tested, and so is which complaints a repair starts with ticked.

**A repair,** from the form or by "Mark repaired" (src/posts.stet and src/thread.stet):
- The board and each thread come with the current position, so whatever is reported afterward is newer.
- A repair never closes a complaint that's newer than the position sent with it. Of the others, it closes just those that were sent with it, are open and are below it. So when it's sent one card's complaints, it closes none that another card on that board had.
- A technician's repair is refused if the server doesn't have its position, as when a restored backup has lost what the screen had seen. Otherwise it's only refused if its place isn't in the network.

**A report** (src/reports.stet and src/rooms.stet):
- Anyone who has been let in can report on any room in the network, and withdraw their own live complaint. The one exception is "It's working", which is refused just when its room has a live complaint that wasn't sent with it.
- A room's card comes with just that room's live complaints, and "It's working" never closes one that wasn't sent with it.
- Saying that a room is down closes its author's earlier complaint about it. Saying that it works closes everyone's. Neither closes any other.
- A withdrawal closes no complaint but the one whose number and time were sent with it, so it can't close another that got that number after a restore. That the card offers its reader's own, and the page sends that, is only tested.

**A recovery** (src/recovery.stet and src/reports.stet):
- "It's working" only makes another room wait at a device that could be blamed for all of both rooms' complaints. It ends no room's waiting but its own.
- A recovery's card comes with the current position. "Stop waiting" frees just the rooms that were already waiting at its device at the position sent with it, and closes no complaint.
- A technician's "Stop waiting" is only refused if it would free no room, or the server doesn't have its place or position.

That a report starts a recovery whenever it should, with just the rooms of the outage that the board showed, is only tested. So is the mail.

**Every change to the data,** including any that's added later (src/state.stet and src/rules.stet):
- Only technicians and admins post updates, repairs and "Stop waiting", or change the network or its notes.
- People post only from their own account, once they've been let in, and choose only their own rooms.
- Nothing that was posted is changed, though it's shown with its author's and its place's current names.
- A report that a room is down opens a complaint, and nothing else does. A complaint is never deleted or reopened, and only a repair, a working report from its room or its own author can close it.
- A repair only closes complaints that are below it, and no newer than the position that's saved with it.
- A room only starts waiting with a new report that another works, when both were down below that device. A report that a room is down ends its waiting.
- A working report is recorded for every device that it went through. Nothing else records a device as having worked, and that's never taken back.

**Names** (src/names.stet and src/rules.stet). People *hold* their name once they've been let in or invited, which is checked at each change.
- No change gives someone who holds a name one that another person holds. The exception is the upgrade of older data, whose people keep the names that they shared.
- A name that someone chooses, or is invited by, is refused as taken just when another person holds it and they don't. Someone who holds no name is never refused the one that they choose.

Which spellings count as the same name is only tested, and **two names can still look exactly alike.** The number that a newcomer gets, and who holds a name in older data, are only tested too.

**Who sees and does what** (src/handbook.stet, src/privacy.stet and src/people.stet):
- The board, the threads, the room cards and the list of repairs are refused to anyone who hasn't been let in, and to nobody else, unless a thread's place isn't in the network.
- The technicians' notes are only opened by the calls that read and save them, and never for a teacher or a newcomer.
- Those notes make no difference to the five queries that a teacher can call, or to their refusals. A new query has to be added to that proof. That the replies to a teacher's changes give nothing away is only tested.
- Only an admin can use the call that sets a role, or invite anyone but a teacher.

Who may let someone in or disable them is only tested, and so is that letting someone in makes them no more than a teacher.

**Double presses** (site/src/app.stet): the page never saves anything or signs out without first calling the guard against a second press. That the guard works, and that "Include them" calls it, is only tested.

## What's checked on every change
The network stays a tree, a live complaint's room is in it, no device is recorded as working by a report that doesn't exist yet, a waiting room has a live complaint and is below its device, a room only stops waiting for one of the reasons in NOTES.md, a teacher can't rename someone else, no device or room takes another's name, whoever has been let in or invited holds their name for as long as their account lasts, and no invitation outlasts its recorded sender's right to send it. A change that breaks one of these isn't saved. The first four are also checked of all the rows when a build with new checks starts.

## What's only tested
Everything else, including who may see an email address, the threads, which rooms see an update, and the rest of the page.
- src/situation.tests holds the board and its statuses, the room cards, the threads and a repair's ticks to a plain model through random days. Those have reports, presses that are held up, recoveries, "Stop waiting" and "Mark repaired" from old cards, withdrawals, repairs, restarts and power cuts, in a network with several top devices, whose places are added, moved and removed.
- src/posts.tests checks a repair's list, and the position that's sent with it, through lost connections, restarts, Back, a change of role, a restored backup and a move to another place's screen. It also checks that the list outlasts signing in again.
- src/mark_repaired.tests presses the board's button twice, late, as each role and in a race, and checks what it leaves open through a lost connection, Back and a restored backup.
- src/news.tests holds the updates and repairs that each card shows, and their words, to a plain model through random days.
- src/double_press.tests presses one spot twice, by mouse, touch and key, after each kind of button that saves.
- src/late_reports.tests holds up "It's working" behind a complaint, a lost connection and a restored backup, and withdraws from cards that were drawn before a restore.
- src/recovery.tests follows recoveries through the page, a race, a late "Stop waiting" and a restored backup. src/recovery_mail.tests checks who is mailed what, and which mail is dropped, with a relay that's down or stalls.
- src/names.tests holds the names of people and places to a plain model through random changes, tries every character in one, and checks that a stranger can't tell which names are held.
- src/invitations.tests holds invitations to a plain model while their senders are disabled or given other roles, which is what checks that the right sender is recorded.
- src/typing.tests checks that what's typed in a report, a post or a note stays until it's sent.
- src/access.tests and src/handbook.tests try every route as each role, and look for leaks of an address or a note.
- Other scenes cover stale screens, races and lost replies. test/large_school.py runs the built server with 1,200 rooms down and then waiting. test/older_data.py starts it on data from before names were held, with no mail set up, and test/older_twins.py on data whose names differ only by what nobody can see.

## Finding your way
- src/ is the server. Start with state.stet for what's saved, grouping.stet for the idea, and access.stet for who may do what. Outages aren't saved: situation.stet works them out for each query, and recovery.stet saves which rooms are waiting. src/proofs/ has the lemmas.
- site/ is the page, which starts in site/src/app.stet. late_complaints.stet has its half of the rule about late complaints. It uses Stet's look, data_table, tree_view, combobox, dialog, menus, tabs, toasts, relative_time and icons.
- Some of Stet's parts were left out. The diagram doesn't use zoomable, since it rearranges itself to stay readable on a phone, or tree_view, which has one row for each room and no cables. The network's tree isn't `movable` or sortable, since it's in order of name and a slip of the mouse would change what's blamed. It needs no panes, since its two columns stack on a phone. An outage's card only uses relative_time after the first minute, for which that says "now" and not "just now".

## Putting it online
Host it outside the network that it watches, so that teachers can reach it from their phones when that's down. Stet's pages are experimental.

For a hosting service, run `stet release --verify --target x86_64-linux-gnu` and then `stet deploy docker`, which adds a Dockerfile and out/backup. Ship everything in out/, and give it these settings. `stet doc DEPLOY BACKUPS` has the rest.
- HOST=0.0.0.0 serves other machines, and PORT is 8080 by default. HOSTS lists the names that people call it by, separated by commas, such as notes.example.com or a router's nas.lan or nas.fritz.box. The server refuses any other, apart from an address or a local name such as localhost.
- STET_BEHIND_PROXY=https says that a proxy in front of it handles TLS. With no proxy, as on a local network, set it to `none`. Passwords and cookies then travel unencrypted.
- DATA is the folder that it saves in, which has to be on a disk that lasts. After the first start, set DATA_THERE=1, so that it won't start empty if that disk is missing. Back it up with `out/backup --from FOLDER --to NEW_FOLDER`, and never with cp. Take a backup before upgrading from a release that had no recoveries, or didn't record who sent an invitation, since that won't open the data afterward.
- ADMIN_EMAIL and ADMIN_PASSWORD add an admin, who is called Admin, or Admin 2 if that's taken. Use an address that's yours, since its mail can reset the password. If no admin can sign in, a new address adds another.
- SMTP is the mail relay's HOST:PORT, and SMTP_LOGIN is user:password@HOST if it needs a login. MAIL_FROM is the sender's address, and SITE_URL is where a mail's links lead. Without those, recoveries still work, but nobody is mailed.

Have everyone reload their page after you restore a backup. A page from before the restore isn't refused for naming a place that was lost, and can report on a newer place that got its id.
