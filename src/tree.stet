// The shape of the network.
import ./state { Place, State }

// Returns the ids of the devices above a place, from the top down.
pub fn devices_above(db: State, id: Int) -> List<Int> {
  climb(db, id) else panic("an invariant keeps the network a tree")
}

// The same, followed by the place itself.
pub fn route_to(db: State, id: Int) -> List<Int> { devices_above(db, id) + [id] }

// Returns the ids of the devices and rooms below a place, in order.
pub fn places_below(db: State, id: Int) -> List<Int> {
  var below = List<Int>(), to_visit: List<Int> = [id]
  while to_visit.pop() is some(next) {
    children = db.places.all_with_key(it => it.parent, next).keys()
    below.extend(children)
    to_visit.extend(children)
  }

  below.sorted()
}

// Returns none if the climb meets a missing place, or goes round a loop.
fn climb(db: State, id: Int) -> List<Int>? {
  var above = List<Int>(), place = try db.places.get(id)
  while place.parent is some(parent) {
    if above.size >= db.places.size() { return none }
    above.push(parent)
    place = try db.places.get(parent)
  }

  above.reversed()
}

// Only the places that changed are tested, since a new loop has to pass through one of those.
pub fn stays_a_tree(before: State, after: State) -> Bool {
  after.places.all_changes(before.places, (id, _, changed) => {
    place = changed else return false
    holds_others = after.places.count_by(it => it.parent, id) > 0
    may_hold_others = place.kind is :device and not place.is_removed
    (may_hold_others or not holds_others)
      and has_fit_parent(after, place)
      and climb(after, id) is not none
  })
}

fn has_fit_parent(db: State, place: Place) -> Bool {
  parent_id = place.parent else return place.kind is :device
  parent = db.places.get(parent_id) else return false
  parent.kind is :device and (place.is_removed or not parent.is_removed)
}
