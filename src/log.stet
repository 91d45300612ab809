// The log, which is all that anyone has reported or posted.
import calls
import server/backend { Tx }
import ./state { Entry, Event, Note, State }

// An entry that a screen has read: its serial, and when it was posted. The serial alone isn't
// enough, since after a backup is restored, the lost entries' serials are given out again.
pub data Position { serial: Int = 0, at: Moment = Moment.epoch() }

pub fn position_of(db: State, serial: Int) -> Position {
  claim result.serial == serial and db.log.row(serial)?.at == result.at

  Position { serial, at: db.entry(serial).at }
}

pub fn end(db: State) -> Position {
  claim result.serial == db.last_serial() and is_in(db, result)
  claim if db.log.row(result.serial) is some(entry) { result.at == entry.at }

  Position { serial: db.last_serial(), at: db.log.get(db.last_serial())?.at else Moment.epoch() }
}

// Whether the log had already got as far as a position, by that position's time.
pub spec fn is_in(db: State, position: Position) -> Bool {
  position.serial <= db.last_serial()
    and if db.log.row(position.serial) is some(entry) { entry.at <= position.at }
}

// Refuses a screen that had read entries which a restored backup has lost.
pub fn check_is_in(db: State, seen: Position) {
  claim succeeds == is_in(db, seen)

  is_reused = db.log.get(seen.serial) is some(entry) and entry.at > seen.at
  if seen.serial > db.last_serial() or is_reused {
    fail calls.invalid("This screen doesn't match the board. Reload it, and try again.")
  }
}

// Whether the entry that has this serial is one that a screen has read.
pub spec fn is_among(db: State, serial: Int, seen: [Position]) -> Bool {
  db.log.row(serial) is some(entry) and seen.has(Position { serial, at: entry.at })
}

// Returns the new entry's serial.
pub fn add(edit db: State, tx: Tx, place: Int, event: Event, note: Note = "") -> Int {
  serial = db.last_serial() + 1
  db.log.insert(serial, Entry { place, event, note, author_id: tx.user_id, at: tx.now })
  serial
}

// A room stops waiting when its last complaint ends.
pub fn close_complaint(edit db: State, serial: Int, closed_by: Int) {
  _ = db.complaints.update(serial, complaint => { complaint.closed_by = closed_by })
  room = db.complaint(serial).room
  if db.complaints.count_by(it => it.live, room) == 0 { db.waiting_rooms.remove(room) }
}
