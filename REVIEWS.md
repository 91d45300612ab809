# Reviews

## 2027-01-09, at 6e3d572
I found three bugs, and no way to break SPEC.md's three rules. Each example starts from a fresh sample school, with technician Tom and teachers Ann and Bo.

I read the server and the page, and ran the built server, with Chromium at 390 × 800 by touch and at 1,300 × 800 by mouse. I tried:
- a visitor, a newcomer and a teacher against a dozen calls, and invitations that clash with accounts
- forged positions, repeated serials, odd addresses, odd names and the longest note
- two repairs racing a complaint, and the same repair sent again after a kill
- double presses from 0.25 to 1.3 s apart, also with slow and lost replies. "Mark repaired" never posted a second repair
- typing through a reload and Back
- a relay that defers one address and refuses another, and a restart with a mail held up. The good address got its mail at once, and the deferred one five minutes after the restart
- 1,200 rooms below a chain of 60 switches, down, waiting and then split. Nothing that I timed took over 0.2 s

### Bugs, worst first
**1. A slow double press on "Let in as a teacher" lets in the next person too.**
- Input: Cy joins, and then a stranger, Eve. Tom opens People, and presses Cy's button twice in the same spot, 0.7 s apart. It happens by touch and by mouse, but not at 0.25 s.
- Right answer: only Cy is let in. Tom never chose Eve, and being let in is all that keeps a stranger from the board. NOTES.md guards "Mark repaired" against this same press.
- What it did: both became teachers, and the page showed no message about either. Eve then said that Room 101 works, which closed Ann's complaint for good.

**2. A slow double tap on "Mark repaired" can report a room as working, or leave the board.**
- Input: Tom has Main office in his rooms. Ann says that Rooms 101 and 102 are down, Bo says that Library works, and Tom posts the update "On my way." on First floor. On the phone, he opens the board and taps "Mark repaired" twice in the same spot, 0.6, 0.7 or 1.2 s apart. It doesn't happen at 0.3 s.
- Right answer: one repair and nothing else, with Tom still on the board. The ticket says that he stays there, and NOTES.md counts a second press within 1.5 s as part of a double press.
- What it did: it posted the repair, and then that Tom said Main office is working. That room showed "Working" though nobody had checked it, and such a report can't be taken back.
- With no rooms of his own, the same two taps on Core switch's outage took him off the board: to Room 104's screen in the ticket's case 3, and to Core switch's in case 4.

**3. A teacher can take a technician's name by adding an invisible character.**
- Input: at Your account, Bo changes his name to "Tom" followed by U+FFF9, and says that Room 103 is down.
- Right answer: "That name is taken.", as he gets with U+200B. NOTES.md says that invisible characters don't count at all.
- What it did: it saved the name. In the room's thread, his posts and Tom's both show "Tom", at exactly the same width. It also took "Tom" followed by U+2800 (a blank), U+0001 or U+007F. This adds little harm while look-alike names are allowed (see below).

### For the owner to decide
I saw each of these. All but the last two are what NOTES.md says should happen.
- **A room that's still down can read "Repaired."** In the ticket's case 3, Tom first posts "Socket is dead. Use Room 103 until Friday." on Room 104. After he marks Core switch repaired, both Ann's card for Room 104 and its outage's card say "Repaired. Tom on Core switch" in place of that advice. Should a repair show on a card whose complaints it left open?
- **One mistaken "It's working" can't be undone.** With Rooms 101 to 103 down, a slip on Room 104 turns one outage into three that blame the rooms' own wiring. If Bo instead complains about Room 104 by mistake and corrects it with "It's working", the real outage becomes a recovery, and nothing is blamed.
- **Good news from a room that never complained splits the outage.** With the other 19 rooms down, "It's working" from Staff room gives four outages, and asks nobody to check again.
- **An old complaint misleads the blame,** since none lapses. A forgotten one from Gym, with new ones from Rooms 101 and 102, blames Core switch and not First floor. Once Room 101 is blamed for its own wiring, new complaints from it and Room 201 blame Room 101 and Second floor, and not Main building.
- **A room can show "Working" during a recovery,** on a report from before the outage.
- **Anyone can pass for Tom with a look-alike name.** U+202E followed by "moT" is accepted, and is drawn as "Tom".
- **Rooms can look alike too.** "Room 101" can be added again with two spaces, a no-break space or a trailing U+200B, as a pasted list might have.
- **Without mail, nobody can join or be invited.** Both are refused with "This site can't send email yet." README.md's part on putting it online only says that nobody is mailed.
