// The tests behind `State.rules` and `State.invariants`, which name and enforce them, under the
// same headings. tree.stet has the one that the network is a tree. Each looks only at the rows that
// a change has touched, unless it says otherwise.
import server/members { Members }
import ./access
import ./names
import ./roles { Role }
import ./state { Complaint, Entry, State }
import ./tree

// ## Names and invitations

pub fn names_stay_apart(before: State, after: State) -> Bool {
  new_names_do = after.names.all_changes(before.names, (id, old_name, new_name) => {
    is_kept = old_name.map(it => names.key(it)) == new_name.map(it => names.key(it))
    is_kept or not holds_shared_name(after, id)
  })

  // Data from before names were held has no holders, and its people keep the names that they have.
  new_holders_do = before.name_holders.size() == 0
    or after.name_holders.all_changes(before.name_holders, (id, was, _) => {
      was is not none or not holds_shared_name(after, id)
    })

  new_names_do and new_holders_do
}

fn holds_shared_name(db: State, id: Str) -> Bool {
  db.name_holders.has(id) and db.names.get(id) is some(name) and names.is_taken(db, id, name)
}

// A name is held for as long as its account lasts.
pub fn members_hold_their_names(before: State, after: State, members: Members) -> Bool {
  newcomers_do = members.new_roles().all(given => {
    member = members.get(given.id) else return true
    after.name_holders.has(member.id) or not names.is_let_in_or_invited(member)
  })

  newcomers_do and after.name_holders.all_changes(before.name_holders, (id, _, held) => {
    held is not none or members.get(id) is none
  })
}

// This looks at every invitation, since a change doesn't say whom it has disabled. An admin may
// have given the invitee another role, which only counts against the sender when their own is set.
pub fn invitations_have_fit_senders(after: State, members: Members) -> Bool {
  after.invitations.all().to_list().all(((id, invitation)) => {
    invitee = members.get(id) else return true
    sender = members.get(invitation.sender_id) else return not invitee.invited
    has_new_role = members.new_roles().any(given => given.id == sender.id)
    role: Role = if has_new_role { roles.with_rank(invitee.role) } else { :teacher }
    not invitee.invited or access.may_invite(sender, role)
  })
}

// ## The network

// Twins in older data may keep the name that they share.
pub fn place_names_stay_apart(before: State, after: State) -> Bool {
  after.places.all_changes(before.places, (_, was, changed) => {
    place = changed else return true
    key = names.key(place.name)
    is_kept = was is some(it) and not it.is_removed and names.key(it.name) == key
    place.is_removed or is_kept or after.places.count_by(it => it.key, key) == 1
  })
}

// ## The log

pub fn log_only_grows(before: State, after: State) -> Bool {
  after.log.all_changes(before.log, (serial, old_entry, _) => {
    old_entry is none and before.last_serial() < serial <= after.last_serial()
  })
}

pub fn authors_are_allowed(before: State, after: State, user_id: Str, rank: Int) -> Bool {
  after.log.all_changes(before.log, (_, _, added) => {
    entry = added else return true
    least: Role = if entry.event is :update | :repair(_) | :stop_waiting(_) {
      :technician
    } else {
      :teacher
    }

    entry.author_id == user_id and rank >= least.rank()
  })
}

// ## Complaints and repairs

pub fn down_reports_open_complaints(before: State, after: State) -> Bool {
  after.log.all_changes(before.log, (serial, _, added) => {
    entry = added else return true
    entry.event is not :down
      or (after.complaints.get(serial) is some(complaint)
        and complaint.closed_by is none
        and (complaint.room, complaint.author_id) == (entry.place, entry.author_id))
  })
}

pub fn complaints_come_from_down_reports(before: State, after: State) -> Bool {
  after.complaints.all_changes(before.complaints, (serial, old_complaint, _) => {
    old_complaint is not none
      or (is_new_entry(before, after, serial) and after.log.get(serial)?.event == :down)
  })
}

pub fn complaints_end_properly(before: State, after: State) -> Bool {
  after.complaints.all_changes(before.complaints, (_, old_complaint, new_complaint) => {
    was = old_complaint else return true
    closer = new_complaint?.closed_by else return false
    was.closed_by is none
      and new_complaint == Complaint { ..was, closed_by: closer }
      and is_new_entry(before, after, closer)
      and (after.log.get(closer) is some(entry) and may_close(entry, was))
  })
}

fn is_new_entry(before: State, after: State, serial: Int) -> Bool {
  after.log.has(serial) and not before.log.has(serial)
}

fn may_close(entry: Entry, complaint: Complaint) -> Bool {
  match entry.event {
    :working => entry.place == complaint.room
    :down | :withdrawal => entry.place == complaint.room and entry.author_id == complaint.author_id
    :repair(_) => true  // The next two rules limit this.
    :update | :stop_waiting(_) => false
  }
}

pub fn repairs_close_only_what_was_seen(before: State, after: State) -> Bool {
  after.complaints.all_changes(before.complaints, (serial, _, changed) => {
    closer = changed?.closed_by else return true
    some(:repair(seen_through)) = after.log.get(closer)?.event else return true
    serial <= seen_through and seen_through < closer
  })
}

pub fn repairs_stay_in_their_branch(before: State, after: State) -> Bool {
  after.complaints.all_changes(before.complaints, (_, _, changed) => {
    complaint = changed else return true
    entry = after.log.get(complaint.closed_by else return true) else return true
    entry.event is not :repair(_) or tree.route_to(after, complaint.room).has(entry.place)
  })
}

// ## Recoveries

pub fn waiting_starts_properly(before: State, after: State) -> Bool {
  after.waiting_rooms.all_changes(before.waiting_rooms, (room, _, added) => {
    wait = added else return true
    report = after.log.get(wait.joined_by) else return false
    is_new_entry(before, after, wait.joined_by)
      and report.event is :working
      and report.place != room
      and is_down_below(before, report.place, wait.device)
      and is_down_below(before, room, wait.device)
  })
}

fn is_down_below(db: State, room: Int, device: Int) -> Bool {
  claim result == db.is_down_below(room, device)

  not db.waiting_rooms.has(room)
    and not db.live_complaints_in(room).is_empty()
    and tree.route_to(db, room).has(device)
}

pub fn down_reports_end_waiting(before: State, after: State) -> Bool {
  after.log.all_changes(before.log, (_, _, added) => {
    entry = added else return true
    entry.event is not :down or not after.waiting_rooms.has(entry.place)
  })
}

pub fn waiting_ends_properly(before: State, after: State) -> Bool {
  after.waiting_rooms.all_changes(before.waiting_rooms, (room, was, kept) => {
    wait = was else return true
    if kept is not none or not may_wait(after, room, wait.device) { return true }
    entry = after.log.get(after.last_serial()) else return false
    is_new_entry(before, after, after.last_serial()) and match entry.event {
      :down => entry.place == room
      :stop_waiting(seen_through) => entry.place == wait.device and wait.joined_by <= seen_through
      else => false
    }
  })
}

fn may_wait(db: State, room: Int, device: Int) -> Bool {
  db.complaints.count_by(it => it.live, room) > 0 and tree.devices_above(db, room).has(device)
}

// ## Working reports

// The grouping only reads `last_worked`, so a report that was missing there would be ignored.
pub fn working_reports_are_remembered(before: State, after: State) -> Bool {
  after.log.all_changes(before.log, (serial, _, added) => {
    entry = added else return true
    entry.event is not :working
      or tree.route_to(after, entry.place).all(id => (after.last_worked.get(id) else 0) >= serial)
  })
}

// A row of `last_worked` is never removed. It's only replaced by a new report's higher serial.
pub fn only_working_reports_clear(before: State, after: State) -> Bool {
  after.last_worked.all_changes(before.last_worked, (id, old_serial, new_serial) => {
    serial = new_serial else return false
    entry = after.log.get(serial) else return false
    serial > (old_serial else 0)
      and is_new_entry(before, after, serial)
      and entry.event is :working
      and tree.route_to(after, entry.place).has(id)
  })
}

// ## Invariants

// Otherwise, the next working report through a place would lower its row of `last_worked`.
pub fn last_worked_is_in_the_log(before: State, after: State) -> Bool {
  after.last_serial() >= before.last_serial()
    and after.last_worked.all_changes(before.last_worked, (_, _, serial) => {
      (serial else 0) <= after.last_serial()
    })
}

pub fn live_complaints_have_rooms(before: State, after: State) -> Bool {
  new_ones_do = after.complaints.all_changes(before.complaints, (_, _, changed) => {
    complaint = changed else return true
    complaint.closed_by is not none or is_room(after, complaint.room)
  })

  new_ones_do and after.places.all_changes(before.places, (id, _, _) => {
    is_room(after, id) or after.complaints.count_by(it => it.live, id) == 0
  })
}

pub fn waiting_rooms_may_wait(before: State, after: State) -> Bool {
  after.waiting_rooms.all_changes(before.waiting_rooms, (room, _, _) => waits_rightly(after, room))
    and after.complaints.all_changes(before.complaints, (_, was, _) => {
      waits_rightly(after, was?.room else return true)
    })
    and after.places.all_changes(before.places, (id, was, changed) => {
      was is none
        or was?.parent == changed?.parent
        or (tree.places_below(after, id) + [id]).all(room => waits_rightly(after, room))
    })
}

fn waits_rightly(db: State, room: Int) -> Bool {
  wait = db.waiting_rooms.get(room) else return true
  may_wait(db, room, wait.device)
}

fn is_room(db: State, id: Int) -> Bool {
  db.places.get(id) is some(place) and place.kind is :room and not place.is_removed
}
