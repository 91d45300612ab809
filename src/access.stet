// Who may see and do what. Queries and mutations get their rows from these functions, and don't
// test the user themselves.
import server/backend { User }
import ./state { Place, State }

// Returns every device and room that hasn't been removed, by id.
pub fn places(db: State, _user: User) -> Map<Int, Place> {
  var found = db.places.all().to_map()
  found.retain((_, place) => not place.is_removed)
  found
}
