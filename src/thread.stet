// One place's thread. It has the reports from every room below the place, and whatever technicians
// have posted on it, above it or below it.
import server/backend { Now, User }
import ./access
import ./board { Board, Link, Tile }
import ./situation { Situation }
import ./state { State }
import ./timeline { Post }
import ./tree

pub data Thread {
  place: Tile,
  above: List<Link>,
  branch: Board,  // The place and what's below it, with the outages that touch those.
  posts: List<Post>,
  older: Int?,  // What to pass as `before` for the next page, if there is one.
}

const page_size = 40

export query of(user: User, db: State, now: Now, id: Int, before: Int?) -> Thread {
  _ = access.place(db, user.role, id)
  current = Situation(db, user.role)
  whole = board.draw(db, current, now)
  place = whole.tiles.first_where(tile => tile.id == id) else panic("access has just found it")

  related = current.route(id) + tree.places_below(db, id)
  serials = timeline.newest_serials(db, related, before, page_size + 1)
  Thread {
    above: place.above.map(device => board.link(db, device)),
    branch: Board {
      tiles: whole.tiles.filter(tile => tile.id == id or tile.above.has(id)),
      outages: whole.outages.filter(outage => related.has(outage.id)),
    },
    place,
    posts: serials[..min(page_size, serials.size)].map(serial => timeline.post(db, serial)),
    older: if serials.size > page_size { serials[page_size - 1] } else { none },
  }
}
