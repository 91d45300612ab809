# One Thread per Outage

A school's network trouble board. Teachers say that a room is down or working, and the board gathers their complaints under the fewest and lowest switches that explain them. It marks those on a diagram, and says what ruled out the others and which rooms to check next. Technicians record the network, and post updates and repairs that every room below a device sees. [NOTES.md](NOTES.md) has the rules, and the open questions.

## Starting it
It needs Stet, and Node 22.15 or later.

    ADMIN_EMAIL=you@example.com ADMIN_PASSWORD=a-long-password stet run --watch

Open http://127.0.0.1:8081, sign in with those, and go to Network to record your switches or load a sample school. Anyone can create an account, and then waits until a technician or an admin lets them in at People. `stet run` prints the mail that it would send. Admins give roles, and any admin can demote or disable another.

    stet prove --thorough
    stet test --thorough --scripts    # also needs Python 3 and Chromium
    stet accept                       # after a change to the saved types

## What's proved
For any complaints and working reports that the grouping is given (src/grouping.stet):
- No device is blamed for a complaint when a newer report shows a room working through it.
- Every complaint is in exactly one outage.
- Each blamed device is the lowest that all of its outage's complaints go through, and a room is only blamed when no device can explain its first complaint.
- No device could explain the first complaints of two outages, so fewer devices wouldn't do.

Collecting those reports from the store, and drawing the answer, are only tested.

For every mutation (src/state.stet and src/rules.stet):
- A repair never closes a complaint that comes after the point in the log that was sent with it. That the page sends the point at which it was loaded is only tested, and so is that a repair closes the complaints it should.
- A report that a room is down opens a complaint. That's never deleted or reopened, and only a repair, a working report from its room or its own author can close it.
- Nothing that was posted is changed. People post in their own name once they've been let in, and choose only their own rooms.
- Only technicians and admins post updates and repairs, or change the network or its notes.

Only one function can open the technicians' notes, and it gives nothing for a teacher's rank or lower. That it's given the caller's real rank is only tested.

## What's checked on every change
The network stays a tree, a live complaint has a room, a repair only closes complaints below it, a working report is remembered by every device that it went through, and a teacher can't rename someone else. A change that breaks one of these isn't saved.

## What's only tested
Everything else, including who may read what, the threads, the statuses, the reasons on an outage's card and all of the page. src/situation.tests holds the whole server to a plain model of the brief through random days. Other scenes cover stale screens, races, lost replies and restarts. test/large_school.py runs the built server with 1,200 rooms down.

## Finding your way
- src/ is the server. Start with state.stet for what's saved, grouping.stet for the idea, and access.stet for who may do what. Outages aren't saved: situation.stet works them out for each query.
- site/ is the page, which starts in site/src/app.stet. It uses Stet's look, data_table, tree_view, combobox, dialog, menus, tabs, toasts and icons.
- Some of Stet's parts were left out. The diagram doesn't use zoomable, since it rearranges itself to stay readable on a phone, or tree_view, which has one row for each room and no cables. The network's tree isn't `movable` or sortable, since it's in order of name and a slip of the mouse would change what's blamed. It needs no panes, since its two columns stack on a phone.

## Putting it online
Host it outside the network that it watches, so that teachers can reach it from their phones when that's down. Stet's pages are experimental.

For a hosting service, run `stet release --verify --target x86_64-linux-gnu` and then `stet deploy docker`, which adds a Dockerfile and out/backup. Ship everything in out/, and give it these settings. `stet doc DEPLOY BACKUPS` has the rest.
- HOST=0.0.0.0 serves other machines, and PORT is 8080 by default. HOSTS lists the names that people call it by, separated by commas, such as notes.example.com or a router's nas.lan or nas.fritz.box. The server refuses any other, apart from an address or a local name such as localhost.
- STET_BEHIND_PROXY=https says that a proxy in front of it handles TLS. With no proxy, as on a local network, set it to `none`. Passwords and cookies then travel unencrypted.
- DATA is the folder that it saves in, which has to be on a disk that lasts. After the first start, set DATA_THERE=1, so that it won't start empty if that disk is missing. Back it up with `out/backup --from FOLDER --to NEW_FOLDER`, and never with cp.
- ADMIN_EMAIL and ADMIN_PASSWORD add an admin. Use an address that's yours, since its mail can reset the password. If no admin can sign in, a new address adds another.
- SMTP is the mail relay's HOST:PORT, and SMTP_LOGIN is user:password@HOST if it needs a login. MAIL_FROM is the sender's address, and SITE_URL is where a mail's links lead.
