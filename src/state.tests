// These tests break each rule and invariant on purpose. The mutations never do, so nothing else
// would notice if one were weakened or removed.

const core = 1
const wing = 2
const lab = 3
const hall = 4

// The core has the hall and a wing's switch, which has the lab.
fn small_school() -> State {
  var school = State {}
  school.places.insert(core, Place { kind: :device, name: "Core", parent: none })
  school.places.insert(wing, Place { kind: :device, name: "Wing", parent: core })
  school.places.insert(lab, Place { kind: :room, name: "Lab", parent: wing })
  school.places.insert(hall, Place { kind: :room, name: "Hall", parent: core })
  school
}

// Returns the name of the rule that this edit of the small school breaks, if any.
fn broken_by(user_id: Str, role: Role, make_edit: fn(edit State)) -> Text? {
  before = small_school()
  var after = copy before, tx = saved_state.fake_tx(user_id, Moment.epoch(), role.rank())
  make_edit(edit after)
  saved_state.run_rules(before, after, edit tx)
  tx.broken_rule.map(rule => "{rule.text()}")
}

fn change(edit db: State, id: Int, make_edit: fn(edit Place)) {
  expect db.places.update(id, make_edit)
}

test "only staff can set someone else's name" {
  expect broken_by("ann", :teacher, db => db.names.put("ann", "Ann")) is none
  expect broken_by("bo", :teacher, db => db.names.put("ann", "Ann")) is not none
  expect broken_by("bo", :technician, db => db.names.put("ann", "Ann")) is none
}

test "only a technician can change the network" {
  expect broken_by("tom", :technician, db => change(edit db, lab, it => { it.parent = core }))
    is none
  expect broken_by("ann", :teacher, db => change(edit db, lab, it => { it.parent = core }))
    == "only a technician can change the network"
}

test "the network stays a tree" {
  (id, parent): (Int, Int?) =
    each((core, wing), (wing, wing), (wing, hall), (lab, hall), (lab, none), (lab, 99))
  expect broken_by("tom", :technician, db => change(edit db, id, it => { it.parent = parent }))
    == "the network is a tree"
}

test "a device that holds others can't be removed, or become a room" {
  expect broken_by("tom", :technician, db => change(edit db, wing, it => { it.is_removed = true }))
    == "the network is a tree"
  expect broken_by("tom", :technician, db => change(edit db, wing, it => { it.kind = :room }))
    == "the network is a tree"
  expect broken_by("tom", :technician, db => db.places.remove(hall)) == "the network is a tree"
}
