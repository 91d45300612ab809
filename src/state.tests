// These tests break each rule and invariant on purpose. The mutations never do, so nothing else
// would notice if one were weakened or removed.
import system

const core = 1
const wing = 2
const lab = 3
const hall = 4

// The core has the hall and a wing's switch, which has the lab. Ann has said that the lab is down.
fn tiny_school() -> State {
  var school = State {}
  school.places.insert(core, Place { kind: :device, name: "Core", parent: none })
  school.places.insert(wing, Place { kind: :device, name: "Wing", parent: core })
  school.places.insert(lab, Place { kind: :room, name: "Lab", parent: wing })
  school.places.insert(hall, Place { kind: :room, name: "Hall", parent: core })
  post(edit school, "ann", lab, :down)
  school.complaints.insert(1, complaint_by("ann", lab))
  school
}

fn post(edit db: State, author_id: Text, place: Int, event: Event) {
  db.log.insert(db.log.size() + 1, Entry { place, event, author_id, at: Moment.epoch() })
}

fn complaint_by(author_id: Text, room: Int) -> Complaint {
  Complaint { room, author_id, since: Moment.epoch() }
}

// Posts an entry, and has it close Ann's complaint.
fn close_by(edit db: State, author_id: Text, place: Int, event: Event) {
  post(edit db, author_id, place, event)
  db.complaints.put(1, Complaint { ..complaint_by("ann", lab), closed_by: 2 })
}

// Returns the name of the rule that this edit of the tiny school breaks, if any.
fn broken_by(user_id: Str, role: Role, make_edit: fn(edit State)) -> Text? {
  broken_after(tiny_school(), user_id, role, make_edit)
}

fn broken_after(before: State, user_id: Str, role: Role, make_edit: fn(edit State)) -> Text? {
  var after = copy before, tx = saved_state.fake_tx(user_id, Moment.epoch(), role.rank())
  make_edit(edit after)
  saved_state.run_rules(before, after, edit tx)
  tx.broken_rule.map(rule => "{rule.text()}")
}

fn change(edit db: State, id: Int, make_edit: fn(edit Place)) {
  expect db.places.update(id, make_edit)
}

test "only a technician can set someone else's name" {
  expect broken_by("ann", :teacher, db => db.names.put("ann", "Ann")) is none
  expect broken_by("bo", :teacher, db => db.names.put("ann", "Ann")) is not none
  expect broken_by("bo", :technician, db => db.names.put("ann", "Ann")) is none
}

// Tom and Ann hold their names. A stranger has joined as Tom too.
fn named_school() -> State {
  var school = tiny_school()
  for id in ["tom", "ann"] {
    school.names.put(id, UserName(id))
    school.name_holders.put(id, ())
  }

  school.names.put("stranger", "Tom")
  school
}

test "nobody takes a name that's held, by a rename or by being let in" {
  (school, rule) = (named_school(), "nobody takes a name that's held")
  expect broken_after(school, "ann", :teacher, db => db.names.put("ann", "T O M")) == rule
  expect broken_after(school, "tom", :admin, db => db.name_holders.put("stranger", ())) == rule
  expect broken_after(school, "ann", :teacher, db => db.names.put("ann", "Amy")) is none
  expect broken_after(school, "stranger", :waiting, db => db.names.put("stranger", "Ann")) is none
}

test "whoever has been let in or invited holds their name, while their account lasts"
    with Fs, Disk, FileInfo, FileControl = system.FakeDisk.new() {
  rule = "whoever has been let in or invited holds their name"
  (has_password, role) = (each(true, false), each(Role.waiting, Role.teacher))
  (held_before, holds) = (each(true, false), each(true, false))
  var tx = saved_state.fake_tx("tom", Moment.epoch(), Role.admin.rank())
  id = with saved_state.Store = database.open_in("data", store_options) {
    password = if has_password {
      members.hash_password("a-password", database)
    } else {
      members.no_password()
    }

    added = members.add_account(edit tx, "cy@example.com", password, database)
    members.set_role(edit tx, added.id, role.rank(), members.allowed_by_app(), database)
    copy added.id
  }

  var before = named_school(), after = named_school()
  if held_before { before.name_holders.put(id, ()) }
  if holds { after.name_holders.put(id, ()) }
  saved_state.run_rules(before, after, edit tx)
  is_stranger = has_password and role is :waiting and not held_before
  expect tx.broken_rule.map(it => "{it.text()}")
    == if holds or is_stranger { none } else { some(rule) }
}

test "no invitation outlasts its sender's right to send it"
    with Fs, Disk, FileInfo, FileControl = system.FakeDisk.new() {
  (sender_role, is_disabled, invited_as, is_allowed) = each(
    (Role.admin, false, Role.admin, true),
    (Role.admin, true, Role.teacher, false),
    (Role.technician, false, Role.teacher, true),
    (Role.technician, false, Role.technician, false),
    (Role.teacher, false, Role.teacher, false),
  )
  var tx = saved_state.fake_tx("tom", Moment.epoch(), Role.admin.rank()), after = named_school()
  with saved_state.Store = database.open_in("data", store_options) {
    password = members.hash_password("a-password", database)
    al = members.add_account(edit tx, "al@example.com", password, database)
    cy = members.add_account(edit tx, "cy@example.com", members.no_password(), database)
    for (id, role) in [(copy al.id, sender_role), (copy cy.id, invited_as)] {
      members.set_role(edit tx, id, role.rank(), members.allowed_by_app(), database)
      after.name_holders.put(id, ())
    }

    if is_disabled {
      members.disable(edit tx, al.id, members.allowed_by_app(), database)
    }

    after.invitations.put(cy.id, Invitation { sender_id: al.id })
  }

  saved_state.run_rules(named_school(), after, edit tx)
  expect tx.broken_rule.map(it => "{it.text()}")
    == if is_allowed { none } else { some("no invitation outlasts its sender's right to send it") }
}

test "people choose only their own rooms" {
  expect broken_by("ann", :teacher, db => db.own_rooms.put(("ann", lab), ())) is none
  expect broken_by("bo", :admin, db => db.own_rooms.put(("ann", lab), ()))
    == "people choose only their own rooms"
}

test "only a technician can change the network" {
  expect broken_by("tom", :technician, db => change(edit db, lab, it => { it.parent = core }))
    is none
  expect broken_by("ann", :teacher, db => change(edit db, lab, it => { it.parent = core }))
    == "only a technician can change the network"
  expect broken_by("ann", :teacher, db => db.handbook.put(wing, Private("technicians", "Mine")))
    == "only a technician can change the network"
}

test "no place takes another's name, though twins in older data keep theirs" {
  (rule, twin) =
    ("no place takes another's name", Place { kind: :room, name: "L ab", parent: core })
  expect broken_by("tom", :technician, db => db.places.insert(5, twin)) == rule
  expect broken_by("tom", :technician, db => db.places.put(hall, twin)) == rule

  var older = tiny_school()
  older.places.put(hall, twin)
  expect broken_after(older, "tom", :technician, db => change(edit db, hall, it => {
    it.parent = wing
  })) is none
}

test "the network stays a tree" {
  (id, parent): (Int, Int?) =
    each((core, wing), (wing, wing), (wing, hall), (lab, hall), (lab, none), (lab, 99))
  expect broken_by("tom", :technician, db => change(edit db, id, it => { it.parent = parent }))
    == "the network is a tree"
}

test "a device that holds others can't be removed, or become a room" {
  expect broken_by("tom", :technician, db => change(edit db, wing, it => { it.is_removed = true }))
    == "the network is a tree"
  expect broken_by("tom", :technician, db => change(edit db, wing, it => { it.kind = :room }))
    == "the network is a tree"
  expect broken_by("tom", :technician, db => db.places.remove(hall)) == "the network is a tree"
}

test "a room that has a live complaint can't be removed" {
  expect broken_by("tom", :technician, db => change(edit db, lab, it => { it.is_removed = true }))
    == "a live complaint has a room"
}

test "a complaint can't be about a device, or a place that isn't there" {
  place = each(wing, 99)
  expect broken_by("bo", :teacher, db => {
    post(edit db, "bo", place, :down)
    db.complaints.insert(2, complaint_by("bo", place))
  }) == "a live complaint has a room"
}

test "nothing that was posted is changed" {
  expect broken_by("ann", :admin, db => {
    _ = db.log.update(1, entry => { entry.note = "Oops" })
  }) == "nothing that was posted is changed"

  expect broken_by("ann", :admin, db => db.log.remove(1)) == "nothing that was posted is changed"
}

test "the log has no gaps" {
  expect broken_by("tom", :technician, db => {
    db.log.insert(each(0, 3), Entry {
      place: wing,
      event: :update,
      author_id: "tom",
      at: Moment.epoch(),
    })
  }) == "nothing that was posted is changed"
}

test "nobody posts as someone else, or before they're let in" {
  (user_id, role) = each(("bo", Role.admin), ("ann", Role.waiting))
  expect broken_by(user_id, role, db => close_by(edit db, "ann", lab, :withdrawal))
    == "people post in their own name, and within their role"
}

test "a report that a room is down can't go without a complaint" {
  expect broken_by("bo", :teacher, db => post(edit db, "bo", hall, :down))
    == "a report that a room is down opens a complaint"
}

test "a complaint is about its report's room, in its author's name, and starts out open" {
  own = complaint_by("bo", hall)
  saved =
    each(own, complaint_by("ann", hall), complaint_by("bo", lab), Complaint { ..own, closed_by: 2 })
  expect broken_by("bo", :teacher, db => {
    post(edit db, "bo", hall, :down)
    db.complaints.insert(2, saved)
  }) == if saved == own { none } else { some("a report that a room is down opens a complaint") }
}

test "a complaint can't be made up without a report that its room is down" {
  expect broken_by("tom", :technician, db => {
    if each(true, false) { post(edit db, "tom", hall, :update) }
    db.complaints.insert(2, complaint_by("ann", hall))
  }) == "a complaint is only opened by a report that its room is down"
}

test "a complaint can't be deleted, or closed by another teacher's withdrawal or another room" {
  rule = "a complaint ends once, and for a proper reason"
  expect broken_by("ann", :teacher, db => close_by(edit db, "ann", lab, :withdrawal)) is none
  expect broken_by("ann", :admin, db => db.complaints.remove(1)) == rule
  expect broken_by("bo", :teacher, db => close_by(edit db, "bo", lab, :withdrawal)) == rule
  expect broken_by("bo", :teacher, db => close_by(edit db, "bo", hall, :working)) == rule
}

test "a complaint can't be rewritten, closed by an old entry, or replaced by someone else" {
  (rule, anns) = ("a complaint ends once, and for a proper reason", complaint_by("ann", lab))
  for changed in [
    complaint_by("bo", lab),
    complaint_by("ann", hall),
    Complaint { ..anns, closed_by: 1 },
  ] {
    expect broken_by("ann", :admin, db => db.complaints.put(1, changed)) == rule
  }

  author = each("ann", "bo")
  expect broken_by(author, :teacher, db => {
    close_by(edit db, author, lab, :down)
    db.complaints.insert(2, complaint_by(author, lab))
  }) == if author == "ann" { none } else { some(rule) }
}

test "a complaint that has been closed can't be reopened, or closed again" {
  var before = tiny_school()
  close_by(edit before, "ann", lab, :withdrawal)
  closed_by: Int? = each(none, 3)
  expect broken_after(before, "ann", :teacher, db => {
    post(edit db, "ann", lab, :withdrawal)
    db.complaints.put(1, Complaint { ..complaint_by("ann", lab), closed_by })
  }) == "a complaint ends once, and for a proper reason"
}

// Has Bo say that the hall works.
fn hall_works(edit db: State) {
  post(edit db, "bo", hall, :working)
  for id in [core, hall] { db.last_worked.put(id, db.last_serial()) }
}

test "a device is only cleared by a new report through it, and stays cleared" {
  rule = "a device is only cleared by a new report of a room working through it"
  expect broken_by("bo", :teacher, db => hall_works(edit db)) is none
  expect broken_by("bo", :teacher, db => {
    hall_works(edit db)
    db.last_worked.put(wing, 2)
  }) == rule

  expect broken_by("tom", :technician, db => {
    post(edit db, "tom", wing, :repair(1))
    db.last_worked.put(wing, 2)
  }) == rule

  var before = tiny_school()
  for _ in 0..2 { hall_works(edit before) }
  expect broken_after(before, "bo", :teacher, db => db.last_worked.remove(core)) == rule
  expect broken_after(before, "bo", :teacher, db => db.last_worked.put(core, 2)) == rule
}

// No change can get past the rules to break this one, so it's for rows that another build saved.
test "no place is recorded as working by a report that doesn't exist yet" {
  (serial, is_allowed) = each((1, true), (2, false))
  var saved = tiny_school()
  empty = State {}
  saved.last_worked.put(core, serial)
  expect rules.last_worked_is_in_the_log(empty, saved) == is_allowed
}

test "a working report has to be recorded for its whole route" {
  recorded: List<Int> = each([core, wing, lab], [wing, lab])
  broken = broken_by("bo", :teacher, db => {
    close_by(edit db, "bo", lab, :working)
    for id in recorded { db.last_worked.put(id, 2) }
  })

  expect (broken is none) == recorded.has(core)
  expect broken_by("bo", :teacher, db => db.last_worked.put(core, 1)) is not none
}

test "only a technician posts an update or a repair, or stops waiting" {
  event: Event = each(:update, :repair(1), :stop_waiting(1))
  expect broken_by("tom", :technician, db => post(edit db, "tom", wing, event)) is none
  expect broken_by("ann", :teacher, db => post(edit db, "ann", wing, event))
    == "people post in their own name, and within their role"
}

fn broken_by_closing(place: Int, event: Event) -> Text? {
  broken_by("tom", :technician, db => close_by(edit db, "tom", place, event))
}

test "a repair only closes a complaint that's below it, and older than its screen" {
  expect broken_by_closing(each(core, wing, lab), :repair(1)) is none
  expect broken_by_closing(wing, :repair(each(0, 2)))
    == "a repair never closes a complaint made after its screen was loaded"
  expect broken_by_closing(hall, :repair(1)) == "a repair only closes complaints below it"
  expect broken_by_closing(wing, :update) == "a complaint ends once, and for a proper reason"
}

test "Stop waiting closes no complaint" {
  expect broken_by_closing(wing, :stop_waiting(1))
    == "a complaint ends once, and for a proper reason"
}

// ## Recoveries

// Bo has said that the hall is down too.
fn down_school() -> State {
  var school = tiny_school()
  post(edit school, "bo", hall, :down)
  school.complaints.insert(2, complaint_by("bo", hall))
  school
}

fn hall_comes_back(edit db: State) {
  hall_works(edit db)
  db.complaints.put(2, Complaint { ..complaint_by("bo", hall), closed_by: 3 })
}

const at_core = Wait { device: core, began_by: 3, joined_by: 3 }

// The hall has come back, and the lab is waiting at the core.
fn recovering_school() -> State {
  var school = down_school()
  hall_comes_back(edit school)
  school.waiting_rooms.put(lab, at_core)
  school
}

test "a room only starts waiting when another below the device goes from down to working" {
  rule = "a room only starts waiting when another below the device goes from down to working"
  (room, wait) = each(
    (lab, at_core),
    (hall, at_core),
    (lab, Wait { ..at_core, device: wing }),
    (lab, Wait { ..at_core, joined_by: 2 }),
  )
  expect broken_after(down_school(), "bo", :teacher, db => {
    hall_comes_back(edit db)
    db.waiting_rooms.put(room, wait)
  }) == if (room, wait) == (lab, at_core) { none } else { some(rule) }

  // Here the hall had no complaint.
  expect broken_by("bo", :teacher, db => {
    hall_works(edit db)
    db.waiting_rooms.put(lab, Wait { device: core, began_by: 2, joined_by: 2 })
  }) == rule
}

test "a room that's reported down stops waiting" {
  is_freed = each(true, false)
  expect broken_after(recovering_school(), "bo", :teacher, db => {
    post(edit db, "bo", lab, :down)
    db.complaints.insert(4, complaint_by("bo", lab))
    if is_freed { db.waiting_rooms.remove(lab) }
  }) == if is_freed { none } else { some("a room that's reported down stops waiting") }
}

test "Stop waiting only frees a room at its device that its card had, and nothing else posted does" {
  (place, event, is_allowed): (Int, Event?, Bool) = each(
    (core, :stop_waiting(3), true),
    (core, :stop_waiting(2), false),
    (wing, :stop_waiting(3), false),
    (core, :update, false),
    (core, none, false),
  )
  expect broken_after(recovering_school(), "tom", :technician, db => {
    if event is some(posted) { post(edit db, "tom", place, posted) }
    db.waiting_rooms.remove(lab)
  }) == if is_allowed { none } else { some("a room only stops waiting for a proper reason") }
}

test "a room can't go on waiting once its complaints have ended, or it has been moved away" {
  (is_moved, is_freed) = (each(true, false), each(true, false))
  rule = "a waiting room has a live complaint, and is below its device"
  expect broken_after(recovering_school(), "ann", :technician, db => {
    if is_moved {
      change(edit db, wing, it => { it.parent = none })
    } else {
      post(edit db, "ann", lab, :withdrawal)
      db.complaints.put(1, Complaint { ..complaint_by("ann", lab), closed_by: 4 })
    }

    if is_freed { db.waiting_rooms.remove(lab) }
  }) == if is_freed { none } else { some(rule) }
}
