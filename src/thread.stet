// One place's thread. It has the reports from every room below the place, and whatever technicians
// have posted on it, above it or below it.
import extra/text_order
import server/backend { Now, User }
import ./access
import ./board { Board, Link, Tile }
import ./log { Position }
import ./names
import ./roles { Role }
import ./rooms { RoomCard }
import ./situation { Situation }
import ./state { State }
import ./timeline { Post }
import ./tree

// `is_explained` says whether a fault in this place would account for the complaint's whole outage,
// or for the part of it that's below here. It's always true of a waiting complaint. A repair starts
// with those ticked.
pub data LiveComplaint { key serial: Int, room: Text, author: Text, is_explained: Bool }

pub data Thread {
  place: Tile,
  above: List<Link>,
  room: RoomCard?,  // This is none for a device.
  branch: Board,    // The place and what's below it, with the outages that touch those.
  complaints: List<LiveComplaint>,
  position: Position,
  posts: List<Post>,
  older: Int?,  // What to pass as `before` for the next page, if there is one.
}

const page_size = 40

export query of(user: User, db: State, now: Now, id: Int, before: Int?) -> Thread {
  claim succeeds == (user.role >= Role.teacher.rank() and db.places.row(id)?.is_removed == false)

  // A repair sends this back, and whatever is reported from now on has a higher serial.
  claim if succeeds { result.position == log.end(db) }

  _ = access.place(db, user.role, id)
  current = Situation(db, user.role, now)
  whole = board.draw(db, current)
  place = whole.tiles.first_where(tile => tile.id == id) else panic("access has just found it")

  related = current.route(id) + tree.places_below(db, id)
  serials = timeline.newest_serials(db, related, before, page_size + 1)
  Thread {
    above: place.above.map(device => board.link(db, device)),
    room: if place.kind is :room { rooms.card(db, current, user, id, now) } else { none },
    branch: Board {
      tiles: whole.tiles.filter(tile => tile.id == id or tile.above.has(id)),
      outages: whole.outages.filter(outage => related.has(outage.id)),
      recoveries: whole.recoveries.filter(recovery => related.has(recovery.id)),
      position: whole.position,
    },
    place,
    complaints: live_complaints(db, current, id),
    position: log.end(db),
    posts: serials[..min(page_size, serials.size)].map(serial => timeline.post(db, serial)),
    older: if serials.size > page_size { serials[page_size - 1] } else { none },
  }
}

fn live_complaints(db: State, current: Situation, id: Int) -> List<LiveComplaint> {
  var found = List<LiveComplaint>()
  for outage in current.outages {
    for complaint in outage.complaints {
      depth = current.route(complaint.room).find(id) else continue
      found.push(describe(db, complaint.serial, depth >= outage.cleared))
    }
  }

  for recovery in current.recoveries {
    for complaint in recovery.complaints {
      if current.route(complaint.room).has(id) { found.push(describe(db, complaint.serial, true)) }
    }
  }

  text_order.sort_by(edit found, complaint => complaint.room)
  found
}

fn describe(db: State, serial: Int, is_explained: Bool) -> LiveComplaint {
  complaint = db.complaint(serial)
  (room, author) = (db.place(complaint.room).name, names.of(db, complaint.author_id))
  LiveComplaint { serial, room, author, is_explained }
}
