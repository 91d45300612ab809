// What the server saves, and the rules that it follows. Rows are held in memory, and each change is
// synced to a log on disk before the reply is sent.
import unicode
import server/members
import server/private_rows { Private }
import server/saved_state
import server/store
import ./names
import ./roles { Role }
import ./rules
import ./tree

// A form shows the message that follows each `where`.
pub type UserName = Text
  where not it.is_blank() and it.char_count() <= 100, "Enter a name of up to 100 characters."

// This isn't unique, since a stranger may have any name, and older data may have one that's shared.
pub data NameIndexes { key: store.Index<Text> }

pub NameIndexes is store.Indexes<Text, UserName> {
  fn add_keys(edit self, _user_id: Text, name: UserName) { @key.add(names.key(name)) }
}

pub data Invitation { sender_id: Text }  // of whoever sent it last

pub data InvitationIndexes { sender: store.Index<Text> }

pub InvitationIndexes is store.Indexes<Text, Invitation> {
  fn add_keys(edit self, _user_id: Text, invitation: Invitation) {
    @sender.add(invitation.sender_id)
  }
}

pub type PlaceName = Text
  where not it.is_blank() and it.char_count() <= 40, "Enter a name of up to 40 characters."

pub type Location = Text where it.char_count() <= 80, "Keep the location to 80 characters."

pub type PlaceKind = device | room

// A point in the network's tree. `parent` is the device that it hangs from. A place that's removed
// keeps its row, since the history refers to it.
pub data Place {
  kind: PlaceKind,
  name: PlaceName,
  location: Location = "",
  parent: Int?,
  is_removed: Bool = false,
}

pub data PlaceIndexes {
  name: store.Index<Text>,  // This ignores only case, and is unique.
  key: store.Index<Text>,   // by `names.key`, which twins in older data may share
  parent: store.Index<Int>,
}

pub PlaceIndexes is store.Indexes<Int, Place> {
  fn add_keys(edit self, _id: Int, place: Place) {
    if place.is_removed { return }
    @name.add_unique(unicode.name_key(place.name))
    @key.add(names.key(place.name))
    if place.parent is some(parent) { @parent.add(parent) }
  }
}

pub type Note = Text where it.char_count() <= 1_000, "Keep it to 1,000 characters."

// A repair has the log's last serial when the technician's screen was loaded, and "Stop waiting"
// has the last when the recovery's card was drawn.
pub type Event =
  | down
  | working
  | withdrawal
  | update
  | repair(seen_through: Int)
  | stop_waiting(seen_through: Int)

// Something that was reported or posted about a place. Its key in the log is its serial, which
// counts from 1, so a higher one is newer.
pub data Entry { place: Int, event: Event, note: Note = "", author_id: Text, at: Moment }

pub data EntryIndexes {
  place: store.Index<Int>,
  news: store.Index<Int>,     // by place, for technicians' posts alone
  updates: store.Index<Int>,  // by place
  repairs: store.Index<Int>,  // by serial
}

pub EntryIndexes is store.Indexes<Int, Entry> {
  fn add_keys(edit self, serial: Int, entry: Entry) {
    @place.add(entry.place)
    if entry.event is :update | :repair(_) { @news.add(entry.place) }
    if entry.event is :update { @updates.add(entry.place) }
    if entry.event is :repair(_) { @repairs.add(serial) }
  }
}

// A complaint is live until it has the serial of the entry that closed it. `since` is when its
// author first said that the room was down, which a "Still down" carries over.
pub data Complaint { room: Int, author_id: Text, since: Moment, closed_by: Int? = none }

pub data ComplaintIndexes {
  live: store.Index<Int>,  // by room
  closer: store.Index<Int>,
}

pub ComplaintIndexes is store.Indexes<Int, Complaint> {
  fn add_keys(edit self, _serial: Int, complaint: Complaint) {
    if complaint.closed_by is some(closer) {
      @closer.add(closer)
    } else {
      @live.add(complaint.room)
    }
  }
}

// A room's live complaints all wait together, in the recovery at `device`. The serials are those of
// working reports: the one that began that recovery, and the one that added this room to it.
pub data Wait { device: Int, began_by: Int, joined_by: Int }

pub data WaitIndexes { device: store.Index<Int> }

pub WaitIndexes is store.Indexes<Int, Wait> {
  fn add_keys(edit self, _room: Int, wait: Wait) { @device.add(wait.device) }
}

pub type State {
  // By user id. Show these to others, and not email addresses.
  pub names: store.Table<Text, UserName, store.InMemory, NameIndexes> = store.Table(),

  // Everyone who has ever been let in or invited, by user id. Their role may have gone since.
  pub name_holders: store.Table<Text, ()> = store.Table(),

  // Those that haven't been accepted, by the invitee's user id. Older data has no row for its own.
  pub invitations: store.Table<Text, Invitation, store.InMemory, InvitationIndexes> = store.Table(),

  // Ids and serials both count from 1.
  pub places: store.Table<Int, Place, store.InMemory, PlaceIndexes> = store.Table(),
  pub log: store.Table<Int, Entry, store.InMemory, EntryIndexes> = store.Table(),

  // By the serial of the report that opened each.
  pub complaints: store.Table<Int, Complaint, store.InMemory, ComplaintIndexes> = store.Table(),

  // By room. A recovery is no more than the rooms that wait at one device.
  pub waiting_rooms: store.Table<Int, Wait, store.InMemory, WaitIndexes> = store.Table(),

  // For each place, the serial of the newest report of a room working in it or through it. That
  // clears a device of every older complaint.
  pub last_worked: store.Table<Int, Int> = store.Table(),

  // The rooms on each person's board, by user id and room.
  pub own_rooms: store.Table<(Text, Int), ()> = store.Table(),

  // Technicians' notes, by place. Only `access.technicians_notes` can look inside one.
  pub handbook: store.Table<Int, Private<Note>> = store.Table(),
}

pub State is store.Tables

pub fn State.last_serial(self) -> Int { @log.size() }

// These three are for ids that come from saved rows. No such row is ever deleted.
pub fn State.place(self, id: Int) -> Place { @places.get(id) else panic("no such place") }
pub fn State.entry(self, serial: Int) -> Entry { @log.get(serial) else panic("no such entry") }

pub fn State.complaint(self, serial: Int) -> Complaint {
  @complaints.get(serial) else panic("no such complaint")
}

pub fn State.complaints_closed_by(self, serial: Int) -> List<Complaint> {
  @complaints.all_with_key(it => it.closer, serial).values()
}

pub fn State.live_complaints_in(self, room: Int) -> List<(Int, Complaint)> {
  claim every (serial, complaint) in result {
    @complaints.row(serial) == complaint and complaint.room == room and complaint.closed_by is none
  }

  claim every serial: Int {
    if @complaints.row(serial) is some(complaint)
        and complaint.room == room
        and complaint.closed_by is none {
      any found in result { found.0 == serial }
    }
  }

  @complaints.all_with_key(it => it.live, room).to_list()
}

// Returns the serial of the report that began a device's recovery, if it has one.
pub fn State.recovery_report(self, device: Int) -> Int? {
  @waiting_rooms.all_with_key(it => it.device, device).limit(1).values().first()?.began_by
}

// The room of the complaint that has this serial, if there's one and it's live.
pub spec fn State.live_room(self, serial: Int) -> Int? {
  complaint = try @complaints.row(serial)
  if complaint.closed_by is none { complaint.room } else { none }
}

// The same, unless it's waiting, and so plays no part in what's blamed.
pub spec fn State.down_room(self, serial: Int) -> Int? {
  room = try @live_room(serial)
  if @waiting_rooms.row(room) is none { room } else { none }
}

pub spec fn State.is_down_below(self, room: Int, device: Int) -> Bool {
  tree.is_at_or_below(@places, room, device) and any serial: Int { @down_room(serial) == room }
}

// What `invariants` shows of all the saved rows, for the proofs that need it.
pub spec fn State.is_valid(self) -> Bool {
  (every id: Int {
    if @last_worked.row(id) is some(serial) { serial <= @log.size() }
  })
    and every serial: Int {
      if @complaints.row(serial) is some(complaint) and complaint.closed_by is none {
        @places.row(complaint.room) is some(place) and place.kind is :room and not place.is_removed
      }
    }
}

pub proof fn new_state_is_valid() { claim State {}.is_valid() }

pub const database = saved_state.Database<State>.new()

// Users sign in with an email address that they've shown is theirs. Their session is in a cookie.
pub const store_options: saved_state.Options = saved_state.Options {
  members: members.Options {
    token_transport: :cookie,
    names: :confirmed_emails,
    // This lets an admin who leaves be removed by another.
    top_role: Role.admin.rank(),
  },
}

pub State is saved_state.Stored {
  keeps_members = true
  keeps_jobs = true
  staff_role = Role.technician.rank()  // The lowest rank for an export that takes `Staff`.

  // This runs after every change, whichever mutation, job or sign-up made it. If a rule is broken,
  // nothing is saved. rules.stet has the longer tests, and state.tests breaks each rule on purpose.
  //
  // Every rule is checked in that way. With `keeps_rule` and its `proved require`, it's also proved
  // that no change can break it. A `guard_rule` has no such proof, unless it says otherwise.
  fn rules(before: State, after: State, edit tx: saved_state.Tx) {
    State {
      names,
      places,
      own_rooms,
      handbook,
      name_holders: _,
      invitations: _,
      log: _,
      complaints: _,
      waiting_rooms: _,
      last_worked: _,
    } = after

    // ## Names and invitations

    only_own_name = names.all_changes(before.names, (member_id, _, _) => member_id == tx.user_id)
    tx.guard_rule(
      "only a technician can set someone else's name",
      only_own_name or tx.role >= Role.technician.rank(),
    )

    kept_names =
      tx.keeps_rule("nobody takes a name that's held", rules.names_stay_apart(before, after))
    proved require kept_names

    // These two are about Stet's accounts, and no proof was found for a rule that reads those.
    tx.guard_rule(
      "whoever has been let in or invited holds their name",
      rules.members_hold_their_names(before, after, tx.members),
    )

    tx.guard_rule(
      "no invitation outlasts its sender's right to send it",
      rules.invitations_have_fit_senders(after, tx.members),
    )

    // ## People's own rooms

    only_own_rooms = own_rooms.all_changes(before.own_rooms, (key, _, _) => key.0 == tx.user_id)
    kept_own_rooms = tx.keeps_rule("people choose only their own rooms", only_own_rooms)
    proved require kept_own_rooms

    // ## The network

    is_technician = tx.role >= Role.technician.rank()
    kept_network = tx.keeps_rule(
      "only a technician can change the network",
      places.all_changes(before.places, (_, _, _) => is_technician)
        and handbook.all_changes(before.handbook, (_, _, _) => is_technician),
    )
    proved require kept_network

    tx.guard_rule("no place takes another's name", rules.place_names_stay_apart(before, after))

    // ## The log

    kept_log =
      tx.keeps_rule("nothing that was posted is changed", rules.log_only_grows(before, after))
    proved require kept_log

    kept_authors = tx.keeps_rule(
      "people post in their own name, and within their role",
      rules.authors_are_allowed(before, after, tx.user_id, tx.role),
    )
    proved require kept_authors

    // ## Complaints and repairs

    kept_openings = tx.keeps_rule(
      "a report that a room is down opens a complaint",
      rules.down_reports_open_complaints(before, after),
    )
    proved require kept_openings

    kept_origins = tx.keeps_rule(
      "a complaint is only opened by a report that its room is down",
      rules.complaints_come_from_down_reports(before, after),
    )
    proved require kept_origins

    kept_endings = tx.keeps_rule(
      "a complaint ends once, and for a proper reason",
      rules.complaints_end_properly(before, after),
    )
    proved require kept_endings

    kept_late_complaints = tx.keeps_rule(
      "a repair never closes a complaint made after its screen was loaded",
      rules.repairs_close_only_what_was_seen(before, after),
    )
    proved require kept_late_complaints

    kept_branches = tx.keeps_rule(
      "a repair only closes complaints below it",
      rules.repairs_stay_in_their_branch(before, after),
    )
    proved require kept_branches

    // ## Recoveries

    kept_starts = tx.keeps_rule(
      "a room only starts waiting when another below the device goes from down to working",
      rules.waiting_starts_properly(before, after),
    )
    proved require kept_starts

    kept_down_rooms = tx.keeps_rule(
      "a room that's reported down stops waiting",
      rules.down_reports_end_waiting(before, after),
    )
    proved require kept_down_rooms

    tx.guard_rule(
      "a room only stops waiting for a proper reason",
      rules.waiting_ends_properly(before, after),
    )

    // ## Working reports

    kept_working = tx.keeps_rule(
      "a working report is remembered by every device that it went through",
      rules.working_reports_are_remembered(before, after),
    )
    proved require kept_working

    // This one is proved too, but only of a state that `invariants` has passed, which `keeps_rule`
    // can't say. So it also has to leave out by hand what that does by itself: a change that skips
    // its proof, as those in state.tests do.
    are_cleared_properly = rules.only_working_reports_clear(before, after)
    tx.guard_rule(
      "a device is only cleared by a new report of a room working through it",
      are_cleared_properly,
    )
    if not tx.skips_proof {
      proved require if before.is_valid() { are_cleared_properly }
    }
  }

  // These hold of all the rows. So they're checked after every change, and also at the start of a
  // build that has new ones. The last line proves that they make a state valid.
  fn invariants(before: State, after: State, edit checks: saved_state.Checks) {
    is_tree = tree.stays_a_tree(before, after)
    checks.guard_rule("the network is a tree", is_tree)
    checks.guard_rule(
      "a live complaint has a room",
      rules.live_complaints_have_rooms(before, after),
    )
    checks.guard_rule(
      "a waiting room has a live complaint, and is below its device",
      not is_tree or rules.waiting_rooms_may_wait(before, after),  // A loop would keep it walking.
    )
    checks.guard_rule(
      "no place is recorded as working by a report that doesn't exist yet",
      rules.last_worked_is_in_the_log(before, after),
    )
    proved require if before.is_valid() and checks.have_passed() { after.is_valid() }
  }
}
