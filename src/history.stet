// Past repairs, which show what keeps breaking and how long it takes to mend.
import fields
import server/backend { User }
import ./access
import ./names
import ./roles { Role }
import ./state { State }

pub data Repair {
  key serial: Int,
  at: Moment,
  place_id: Int?,  // This is none once the place has been removed.
  place: Text,
  technician: Text,
  note: Text,
  complaints: Int,
  minutes_down: Int?,  // from the first complaint that it closed
}

pub Repair is fields.Fields

// `total` also counts those that are too old to be listed.
pub data History { repairs: List<Repair>, total: Int }

// The page sorts and searches these itself. It's several years' worth, for a school.
const most_listed = 1_000

export query repairs(user: User, db: State) -> History {
  claim succeeds == (user.role >= Role.teacher.rank())

  serials = access.repair_serials(db, user.role)
  newest = serials.reversed()[..min(most_listed, serials.size)].map(serial => describe(db, serial))
  History { repairs: newest, total: serials.size }
}

fn describe(db: State, serial: Int) -> Repair {
  entry = db.entry(serial)
  (place, closed) = (db.place(entry.place), db.complaints_closed_by(serial))
  Repair {
    serial,
    at: entry.at,
    place_id: if place.is_removed { none } else { entry.place },
    place: place.name,
    technician: names.of(db, entry.author_id),
    note: entry.note,
    complaints: closed.size,
    minutes_down: closed.map(complaint => (entry.at - complaint.since).ms() / 60_000).max(),
  }
}
