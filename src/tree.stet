// The shape of the network.
import server/store
import ./state { Place, PlaceIndexes, State }

// Claims about routes name just this table, so that they outlast a change to the others.
pub type Places = store.Table<Int, Place, store.InMemory, PlaceIndexes>

// A route starts at the top, and each place on it hangs from the one before.
pub spec fn is_route(places: Places, route: [Int]) -> Bool {
  every i in 0..route.size {
    places.row(route[i]) is some(place)
      and place.parent == (if i == 0 { none } else { some(route[i - 1]) })
  }
}

// Whether a place is `upper`, or is connected through it.
pub spec fn is_at_or_below(places: Places, id: Int, upper: Int) -> Bool {
  id == upper or any above: List<Int> { is_route(places, above + [id]) and above.has(upper) }
}

// Whether a route has a place and all that's above it, and nothing else.
pub spec fn leads_to(places: Places, route: [Int], id: Int) -> Bool {
  is_route(places, route)
    and every upper: Int { route.has(upper) == is_at_or_below(places, id, upper) }
}

// Two routes that meet at a place have come the same way.
pub proof fn routes_agree(places: Places, a: [Int], i: Int, b: [Int], j: Int) {
  require is_route(places, a) and is_route(places, b)
  require 0 <= i < a.size and 0 <= j < b.size and a[i] == b[j]
  claim i == j and every k in 0..=i { a[k] == b[k] }

  if i > 0 and j > 0 { routes_agree(places, a, i - 1, b, j - 1) }
}

// Returns the ids of the devices above a place, from the top down.
pub fn devices_above(db: State, id: Int) -> List<Int> {
  claim leads_to(db.places, result + [id], id)

  above = climb(db, id) else panic("an invariant keeps the network a tree")
  prove every other: List<Int> {
    if is_route(db.places, other + [id]) { other == above }
  } by {
    routes_agree(db.places, other + [id], other.size, above + [id], above.size)
  }

  above
}

// The same, followed by the place itself.
pub fn route_to(db: State, id: Int) -> List<Int> {
  claim leads_to(db.places, result, id)

  devices_above(db, id) + [id]
}

// Returns the ids of the devices and rooms below a place, in order.
pub fn places_below(db: State, id: Int) -> List<Int> {
  var below = List<Int>(), to_visit: List<Int> = [id]
  while to_visit.pop() is some(next) {
    children = db.places.all_with_key(it => it.parent, next).keys()
    below.extend(children)
    to_visit.extend(children)
  }

  below.sorted()
}

// Returns none if the climb meets a missing place, or goes round a loop.
fn climb(db: State, id: Int) -> List<Int>? {
  claim if result is some(found) { is_route(db.places, found + [id]) }

  var above = List<Int>(), place = try db.places.get(id)
  while place.parent is some(parent) {
    invariant db.places.row(above.last() else id) == place
    invariant every i in 0..above.size {
      db.places.row(if i == 0 { id } else { above[i - 1] })?.parent == above[i]
    }

    if above.size >= db.places.size() { return none }
    above.push(parent)
    place = try db.places.get(parent)
  }

  above.reversed()
}

// Only the places that changed are tested, since a new loop has to pass through one of those.
pub fn stays_a_tree(before: State, after: State) -> Bool {
  after.places.all_changes(before.places, (id, _, changed) => {
    place = changed else return false
    holds_others = after.places.count_by(it => it.parent, id) > 0
    may_hold_others = place.kind is :device and not place.is_removed
    (may_hold_others or not holds_others)
      and has_fit_parent(after, place)
      and climb(after, id) is not none
  })
}

fn has_fit_parent(db: State, place: Place) -> Bool {
  parent_id = place.parent else return place.kind is :device
  parent = db.places.get(parent_id) else return false
  parent.kind is :device and (place.is_removed or not parent.is_removed)
}
