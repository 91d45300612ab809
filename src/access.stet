// Who may see and do what. Queries and mutations get their rows from these functions, and don't
// test the user themselves. Everyone who has been let in shares one board, and an export that's
// only for technicians takes `Staff`.
import calls
import server/backend { User }
import ./roles { Role }
import ./state { Place, State }

pub fn is_technician(rank: Int) -> Bool { rank >= Role.technician.rank() }

pub fn check_let_in(rank: Int) {
  if rank < Role.teacher.rank() {
    fail calls.forbidden("A technician has to let you in first.").with_code("waiting")
  }
}

// Returns every device and room that hasn't been removed, by id.
pub fn places(db: State, user: User) -> Map<Int, Place> {
  check_let_in(user.role)
  var found = db.places.all().to_map()
  found.retain((_, place) => not place.is_removed)
  found
}
