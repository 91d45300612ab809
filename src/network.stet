// The tree of devices and rooms, which technicians record.
import calls { Edit, Seen }
import unicode
import extra/text_order
import server/backend { Staff }
import ./access
import ./names
import ./recovery
import ./state { Place, State }
import ./tree

pub type PlaceKind = state.PlaceKind
pub type PlaceName = state.PlaceName
pub type Location = state.Location

pub data Details { name: PlaceName, location: Location = "", parent: Int? }
pub data ListedPlace { key id: Int, kind: PlaceKind, details: Details }

// A place with the ids of all that's below it, which is what a technician agrees to remove.
pub data Branch { key id: Int, kind: PlaceKind, details: Details, below: List<Int> }

fn Details.new(place: Place) -> Details {
  Details { name: place.name, location: place.location, parent: place.parent }
}

// Lists the whole network by name, with Room 9 before Room 10.
export query places(staff: Staff, db: State) -> List<ListedPlace> {
  var listed = access.places(db, staff.role)
    .map((id, place) => ListedPlace { id, kind: place.kind, details: Details(place) })
  text_order.sort_by(edit listed, place => place.details.name)
  listed
}

export query branch(staff: Staff, db: State, id: Int) -> Branch { branch_at(db, staff, id) }

fn branch_at(db: State, staff: Staff, id: Int) -> Branch {
  place = access.place(db, staff.role, id)
  Branch { id, kind: place.kind, details: Details(place), below: tree.places_below(db, id) }
}

export mutation add_device(_: Staff, edit db: State, details: Details) -> Int {
  add(edit db, :device, details)
}

// `names` has a room on each line. If one is refused, none is added.
export mutation add_rooms(_: Staff, edit db: State, device: Int, names: Text) {
  if names.is_blank() { fail calls.invalid("Enter a room's name.", field: "names") }
  for line in names.lines() {
    if unicode.trim(line).is_empty() { continue }
    name = PlaceName.of(unicode.trim(line)) else fail calls.invalid(
      "Put each room on its own line, in up to 40 characters.",
      field: "names",
    )
    _ = add(edit db, :room, Details { name, parent: device })
  }
}

pub fn add(edit db: State, kind: PlaceKind, details: Details) -> Int {
  id = db.places.size() + 1
  check_name(db, id, details.name)
  check_parent(db, id, kind, details.parent)
  Details { name, location, parent } = details
  db.places.insert(id, Place { kind, name, location, parent })
  id
}

export mutation update(staff: Staff, edit db: State, id: Int, change: Edit<Details>) -> Details {
  saved = access.place(db, staff.role, id)
  details = change.over(Details(saved))
  check_name(db, id, details.name)
  check_parent(db, id, saved.kind, details.parent)
  Details { name, location, parent } = details
  db.places.put(id, Place { ..saved, name, location, parent })
  if parent != saved.parent { recovery.free_moved_rooms(edit db) }
  details
}

export mutation remove(staff: Staff, edit db: State, seen: Seen<Branch>) {
  current = branch_at(db, staff, seen.value.id)
  seen.check_unchanged(current)
  for id in current.below + [current.id] {
    if not db.live_complaints_in(id).is_empty() {
      fail calls.invalid("{db.place(id).name} has an open complaint. Post a repair for it first.")
    }

    _ = db.places.update(id, place => { place.is_removed = true })
  }
}

// A twin in older data may keep its name, and respell it in any way that another isn't spelled.
fn check_name(db: State, id: Int, name: Str) {
  is_kept = db.places.get(id) is some(own) and names.key(own.name) == names.key(name)
  namesake = if is_kept {
    db.places.find(it => it.name, unicode.name_key(name))
  } else {
    copy db.places.all_with_key(it => it.key, names.key(name)).to_list().first()
  }

  (other_id, other) = namesake else return
  if other_id != id {
    fail calls.invalid("There's already a {other.kind.name} called {other.name}.")
  }
}

fn check_parent(db: State, id: Int, kind: PlaceKind, parent: Int?) {
  parent_id = parent else {
    if kind is :room {
      fail calls.invalid("A room has to be connected to a device.")
    }

    return
  }

  if not (db.places.get(parent_id) is some(it) and it.kind is :device and not it.is_removed) {
    fail calls.invalid("It can only be connected to a device that's in the network.")
  }

  if tree.route_to(db, parent_id).has(id) {
    fail calls.invalid("A device can't be connected to itself, or to one that's below it.")
  }
}
