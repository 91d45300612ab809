# Reviews

## 2027-01-09, at 6e3d572
I found three bugs, and no way to break SPEC.md's three rules. Each example starts from a fresh sample school, with technician Tom and teachers Ann and Bo.

I read the server and the page, and ran the built server, with Chromium at 390 × 800 by touch and at 1,300 × 800 by mouse. I tried:
- a visitor, a newcomer and a teacher against a dozen calls, and invitations that clash with accounts
- forged positions, repeated serials, odd addresses, odd names and the longest note
- two repairs racing a complaint, and the same repair sent again after a kill
- double presses from 0.25 to 1.3 s apart, also with slow and lost replies. "Mark repaired" never posted a second repair
- typing through a reload and Back
- a relay that defers one address and refuses another, and a restart with a mail held up. The good address got its mail at once, and the deferred one five minutes after the restart
- 1,200 rooms below a chain of 60 switches, down, waiting and then split. Nothing that I timed took over 0.2 s

### Bugs, worst first
**1. A slow double press on "Let in as a teacher" lets in the next person too.**
- Input: Cy joins, and then a stranger, Eve. Tom opens People, and presses Cy's button twice in the same spot, 0.7 s apart. It happens by touch and by mouse, but not at 0.25 s.
- Right answer: only Cy is let in. Tom never chose Eve, and being let in is all that keeps a stranger from the board. NOTES.md guards "Mark repaired" against this same press.
- What it did: both became teachers, and the page showed no message about either. Eve then said that Room 101 works, which closed Ann's complaint for good.

**2. A slow double tap on "Mark repaired" can report a room as working, or leave the board.**
- Input: Tom has Main office in his rooms. Ann says that Rooms 101 and 102 are down, Bo says that Library works, and Tom posts the update "On my way." on First floor. On the phone, he opens the board and taps "Mark repaired" twice in the same spot, 0.6, 0.7 or 1.2 s apart. It doesn't happen at 0.3 s.
- Right answer: one repair and nothing else, with Tom still on the board. The ticket says that he stays there, and NOTES.md counts a second press within 1.5 s as part of a double press.
- What it did: it posted the repair, and then that Tom said Main office is working. That room showed "Working" though nobody had checked it, and such a report can't be taken back.
- With no rooms of his own, the same two taps on Core switch's outage took him off the board: to Room 104's screen in the ticket's case 3, and to Core switch's in case 4.

**3. A teacher can take a technician's name by adding an invisible character.**
- Input: at Your account, Bo changes his name to "Tom" followed by U+FFF9, and says that Room 103 is down.
- Right answer: "That name is taken.", as he gets with U+200B. NOTES.md says that invisible characters don't count at all.
- What it did: it saved the name. In the room's thread, his posts and Tom's both show "Tom", at exactly the same width. It also took "Tom" followed by U+2800 (a blank), U+0001 or U+007F. This adds little harm while look-alike names are allowed (see below).

### For the owner to decide
I saw each of these. All but the last two are what NOTES.md says should happen.
- **A room that's still down can read "Repaired."** In the ticket's case 3, Tom first posts "Socket is dead. Use Room 103 until Friday." on Room 104. After he marks Core switch repaired, both Ann's card for Room 104 and its outage's card say "Repaired. Tom on Core switch" in place of that advice. Should a repair show on a card whose complaints it left open?
- **One mistaken "It's working" can't be undone.** With Rooms 101 to 103 down, a slip on Room 104 turns one outage into three that blame the rooms' own wiring. If Bo instead complains about Room 104 by mistake and corrects it with "It's working", the real outage becomes a recovery, and nothing is blamed.
- **Good news from a room that never complained splits the outage.** With the other 19 rooms down, "It's working" from Staff room gives four outages, and asks nobody to check again.
- **An old complaint misleads the blame,** since none lapses. A forgotten one from Gym, with new ones from Rooms 101 and 102, blames Core switch and not First floor. Once Room 101 is blamed for its own wiring, new complaints from it and Room 201 blame Room 101 and Second floor, and not Main building.
- **A room can show "Working" during a recovery,** on a report from before the outage.
- **Anyone can pass for Tom with a look-alike name.** U+202E followed by "moT" is accepted, and is drawn as "Tom".
- **Rooms can look alike too.** "Room 101" can be added again with two spaces, a no-break space or a trailing U+200B, as a pasted list might have.
- **Without mail, nobody can join or be invited.** Both are refused with "This site can't send email yet." README.md's part on putting it online only says that nobody is mailed.

## 2027-01-09, again, at 3edfaea
I found two more bugs, and no way to break SPEC.md's three rules. The code hasn't changed since the review above, and I didn't try its bugs again. Each example starts from the same fresh sample school.

With the built server and Chromium, I tried:
- a complaint that arrives after the server has drawn the board or a repair's screen, but before the script has loaded on a slow connection. The repair left it open
- a repair's list through a password change and a sign-in in another tab, and Back to the technicians' notes after a demotion
- double presses on the teachers' buttons and on "Stop waiting", and Enter twice on "Mark repaired"
- the Network screen while another technician adds, renames, moves or removes what's being edited, and odd lists of rooms
- invitations whose sender or invitee is disabled or given another role, two admins disabling each other, and an ADMIN_EMAIL that's already a member's
- 60 requests to join, 80 invitations and 30 sign-ins at once from one address
- a mail's link while signed out, and People and Repairs on a phone

On a simulated clock, I tried a board left open as "Working" lapses, an expired invitation, and a relay that's down for days. I restored backups by putting back a stopped server's files. I couldn't try README.md's `out/backup`, since this toolchain lacks the tool that writes it.

### Bugs, worst first
**1. A teacher's slow double press on "It's working" reports the next room as working too, and closes someone else's complaint.**
- Input: Ann has Rooms 101, 102 and 201 in her rooms. Bo says that Room 201 and Biology are down. Ann opens the board, and presses Room 102's "It's working" twice in the same spot, 0.6 or 1.2 s apart. It happens by mouse at 1,300 × 800 and by touch at 412 × 915, with no scrolling. It didn't with an ordinary double click, or with taps 0.3 s apart.
- Right answer: only Room 102 is reported. That leaves two outages, Second floor and Science wing, as a single press does. Ann never chose Room 201, and a working report can't be taken back.
- What it did: it also posted "Ann said Room 201 is working". That closed Bo's complaint, and Second floor's outage left the board while the room was still down.
- Two other buttons do the like, at 0.7 s on a phone. If Ann has Rooms 101 and 102, two taps on Room 101's pin take both out of her rooms. If she says that Rooms 101 to 103 are down and Bo says that Room 101 works, two taps on "Stop waiting" take Tom off the board to Room 102's screen.

**2. After a backup is restored, "Withdraw your complaint" can withdraw one about another room.** This is rare, since it needs a page that has been offline since before the restore.
- Input: take a backup. Ann says that Room 101 is down, and her phone goes offline with the board open. Restore the backup. From another device, Ann says that Room 201 is down. On the phone she presses "Wrong room? Withdraw your complaint" on Room 101's card, and it then comes back online.
- Right answer: it's refused, as a repair or "Stop waiting" from such a screen is, and Room 201 stays down. She only withdrew a complaint about Room 101.
- What it did: it posted "Ann withdrew a complaint about Room 201", with no message, and the board had no outages.

### For the owner to decide
I saw each of these, and none is in the list above.
- **Moving a room off a dead switch moves the blame to a good one.** Ann says that Room 101 is down, and Bo says so of Rooms 102 and 103. Tom plugs Room 101 into Science wing to get it going, and records that. The board now blames Core switch, and not First floor. When Ann says that Room 101 works, nothing is blamed, and Bo is mailed that the network may be back. Should a complaint follow its room to a switch that it never went through?
- **A disabled admin can get back in by an invitation that they sent.** Admin Al invites a second address of his as an admin, and is then disabled. The link still works, and the new account can disable the admin who disabled him. The invitation is listed at People, but not who sent it. Should disabling someone end their invitations?
- **A held-up mail is given up after three days, even if its room is still waiting.** It was sent when the relay came back after 70 hours, and never after 74. That may be wanted, but the ticket and NOTES.md say that it goes as written.
- **A new outage can show the last one's update.** Tom posts "On my way. Back by 10:30." on First floor, and that outage ends by "It's working", with no repair. When Room 101 goes down three days later, its card shows those words, with their age. NOTES.md allows that.
- **A list of rooms that hasn't been added yet is lost by a click in the Network screen's tree.** There's no notice, and Back doesn't restore it. Unsaved notes for technicians are quoted in a notice after Back.
