// The log's entries, as people are shown them.
import ./board { Link }
import ./names
import ./state { State }

pub type PostKind = down | still_down | working | withdrawal | update | repair | stop_waiting

pub data Post {
  key serial: Int,
  kind: PostKind,
  place: Link,
  author: Text,
  at: Moment,
  note: Text,
  is_live: Bool,  // whether it's a complaint that's still open
  closed_count: Int,
}

pub fn post(db: State, serial: Int) -> Post {
  entry = db.entry(serial)
  closed_count = db.complaints_closed_by(serial).size
  Post {
    serial,
    kind: match entry.event {
      :down => if closed_count > 0 { :still_down } else { :down }
      :working => :working
      :withdrawal => :withdrawal
      :update => :update
      :repair(_) => :repair
      :stop_waiting(_) => :stop_waiting
    },
    place: board.link(db, entry.place),
    author: names.of(db, entry.author_id),
    at: entry.at,
    note: entry.note,
    is_live: db.complaints.get(serial) is some(complaint) and complaint.closed_by is none,
    closed_count,
  }
}

// Returns the serials of up to `limit` entries about these places, with the newest first.
pub fn newest_serials(db: State, places: [Int], before: Int?, limit: Size) -> List<Int> {
  end = before else Int.max_value()
  var serials = places.flat_map(id => {
    db.log.all_with_key(it => it.place, id).before(end).reversed().limit(limit).keys()
  })

  serials.sort_by(serial => -serial)
  serials.truncate(limit)
  serials
}
