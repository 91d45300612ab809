# One Thread per Outage

This is a trouble board for a school's network. When a switch fails, twenty teachers each report it, and nobody can see that they have one fault. Here a teacher just says that their room is down or working. The board gathers the complaints under the fewest and lowest switches that explain them, and marks those on a diagram. Technicians post updates and repairs on a switch, and every room below it sees them.

[SPEC.md](SPEC.md) is the owner's brief, and [NOTES.md](NOTES.md) has the detailed rules.

## Trying it
You need Stet, and Node 22.15 or later. Start the board with this command:

    ADMIN_EMAIL=you@example.com ADMIN_PASSWORD=a-long-password stet run --watch

Open http://127.0.0.1:8081, and sign in with that address and password. An admin can do all that teachers and technicians do, so you can follow an outage by yourself.

1. Press **Record the network**, and then **Load a sample school**.
2. Go to **Board**, press **Room 101** in the diagram, and press **It's down**. Back on the board, the outage is at First floor, which is that room's switch.
3. Do the same for **Room 201**. The one outage is now at Main building, the lowest switch that both rooms go through. Its card says "2 complaints from 2 rooms" and "Not ruled out above it: Core switch."
4. Press **Staff room** in the diagram, and then **It's working**. Back on the board, the card says that Core switch is ruled out, since Staff room was working through it.
5. Press the card's title to open its thread. Type "On my way." and press **Post the update**. Back on the board, both rooms' cards show it.
6. Press **Mark repaired**. The board says "No outages", and both rooms show "Repaired, not confirmed". The repair is listed at **Repairs**.

To record your own school, go to **Network** and remove Core switch, which clears the sample away. Anyone can create an account, and then waits until a technician lets them in at **People**. Technicians can also invite teachers there, and admins give out roles. `stet run` prints the mail that it would send.

## What to know when you use it
- **When the network is back, say so first for a room that was reported down.** The rest of its outage then stays together as a *recovery*. Those rooms show "Check again", and their teachers get a mail. "It's working" from a room with no complaint only narrows the fault down, which can split the outage.
- **A mistaken "It's working" is put right by "Still down".** The report can't be taken back, so press that for each room that's down.
- **A complaint follows its room when that's moved.** If you plug a room into another switch, post the repair on that room before you record the move. Otherwise the board may blame a switch that's fine.
- **A repair leaves open the complaints that came after you opened the screen.** The screen says so, and offers to include them.
- **A mail that's held up is given up after three days,** even if its rooms are still waiting.

## What's proved and what's only tested
The brief's three rules are proved of the server:
1. **A device is never blamed for a complaint when a newer report shows a room working through it.** A report is newer if it reached the server later.
2. **Every live complaint belongs to exactly one outage** on the board, where a recovery counts as an outage.
3. **A repair never closes a complaint made after the technician's screen was loaded.** The proof goes by the position in the log of posts that's sent with the repair. That the page sends the right one, with just the complaints that were ticked or on the card, is only tested.

These are proved too:
- **The grouping** picks the fewest and lowest devices for the complaints that it blames on devices, which leaves out those in a recovery. That the board and the threads then show those same devices is only tested.
- **A complaint** is only closed by its author, by a repair at or above its room, or by a report that its room works. Such a report, or a withdrawal, closes none that wasn't sent with it. That the right ones are sent is only tested.
- **After a repair,** nothing at or below it shows "Working" on a report that's older than a complaint which it closed. All else about a status is only tested, including that a place is ever shown as working.
- **A room only starts waiting** when another below the same device goes from down to working. "Stop waiting" frees just the rooms that were waiting at the position sent with it. That a recovery starts whenever it should, and with the right rooms, is only tested.
- **Only people who have been let in** read the board or post, and only from their own account. No post is changed, though it's shown with today's names. Only technicians and admins post updates and repairs or change the network, and only admins can use the call that sets a role. Who may let someone in or disable them is only tested, and so is that letting them in makes them just a teacher.
- **The technicians' notes** make no difference to the five queries that a teacher can call. A new query has to be added to that proof. That the replies to a teacher's changes give nothing away is only tested.
- **Nobody who has been let in or invited takes another such person's name,** though people in older data keep one that they shared. Which spellings count as the same is only tested, and two names can still look exactly alike. A newcomer's number, and who holds a name in older data, are only tested too.
- **The page calls its guard against a double press** before it saves anything. That's all that is proved of the page. That the guard works, and that "Include them" calls it, is only tested.

No proof rules out a panic. They all trust Stet's store, and that signing in gives each call the right person and role. The order of the roles' ranks is only tested.

A few rules aren't proved, but are checked on every change, which isn't saved if it breaks one. Some proofs rest on those in the first two lines.
- A live complaint's room is in the network, and no place is recorded as working by a report that doesn't exist yet.
- Whoever has been let in or invited holds their name, and no teacher renames someone else.
- The network is a tree, and no place takes another's name.
- A waiting room has a live complaint, is below its device, and only stops waiting for a proper reason.
- No invitation outlasts its recorded sender's right to send it.

Take everything else as only tested. That includes a card's counts, reasons and posts, a repair's first ticks, which rooms see an update, who sees an email address, and the mail. The tests run the real page and server through races, lost connections, restarts and restored backups. They also hold the board to a plain model through random days, and run a school of 1,200 rooms.

## Putting it online
Host it outside the network that it watches, so that teachers can reach it from their phones when that's down. Stet's pages are experimental.

For a hosting service, run `stet release --verify --target x86_64-linux-gnu` and then `stet deploy docker`, which adds a Dockerfile and out/backup. Ship everything in out/, and give it these settings. `stet doc DEPLOY BACKUPS` has the rest.
- HOST=0.0.0.0 serves other machines, and PORT is 8080 by default. HOSTS lists the names that people call it by, such as board.example.com, separated by commas. The server refuses any other, apart from an address or a local name such as localhost.
- STET_BEHIND_PROXY=https says that a proxy in front of it handles TLS. With no proxy, set it to `none`. Passwords and cookies then travel unencrypted.
- DATA is the folder that it saves in, which has to be on a disk that lasts. After the first start, set DATA_THERE=1, so that it won't start empty if that disk is missing.
- ADMIN_EMAIL and ADMIN_PASSWORD add an admin, who is called Admin. Use an address that's yours, since its mail can reset the password. If no admin can sign in, a new address adds another.
- SMTP is the mail relay's HOST:PORT, and SMTP_LOGIN is user:password@HOST if it needs a login. MAIL_FROM is the sender's address, and SITE_URL is where a mail's links lead. **Without mail, nobody can join, be invited or reset a password.** Those who have accounts can still use the board, but get no mail about a recovery.

Back the data up with `out/backup --from FOLDER --to NEW_FOLDER`, and never with cp. Do that before an upgrade too, since an older release may not open the data afterward.

**After you restore a backup, have everyone reload their page.** A page from before the restore isn't refused for naming a place that was lost, and can report on a newer place that got its id.

## Working on it
The server is in src/ and the page is in site/. [AGENTS.md](AGENTS.md) shows the way around them. Run these before you hand in a change:

    stet prove --thorough
    stet test --thorough --scripts    # also needs Python 3 and Chromium
    stet accept                       # after a change to the saved types

The page uses Stet's look, data_table, tree_view, combobox, dialog, menus, tabs, toasts, relative_time and icons, and leaves some other parts out. The diagram doesn't use zoomable, since it rearranges itself to stay readable on a phone, or tree_view, which has no cables. The network's tree isn't movable or sortable, since it's in order of name and a slip of the mouse would change what's blamed. It needs no panes, since its two columns stack on a phone. An outage's card only uses relative_time after the first minute, for which that says "now" and not "just now".
