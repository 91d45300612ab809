// The log, which is all that anyone has reported or posted.
import server/backend { Tx }
import ./state { Entry, Event, Note, State }

// How far a screen has read: the newest entry's serial, and when that was posted. The serial alone
// isn't enough, since after a backup is restored, the lost entries' serials are given out again.
pub data Position { serial: Int = 0, at: Moment = Moment.epoch() }

pub fn end(db: State) -> Position {
  claim result.serial == db.last_serial() and is_in(db, result)
  claim if db.log.row(result.serial) is some(entry) { result.at == entry.at }

  Position { serial: db.last_serial(), at: db.log.get(db.last_serial())?.at else Moment.epoch() }
}

// Whether the log had already got as far as a position, by that position's time.
pub spec fn is_in(db: State, position: Position) -> Bool {
  position.serial <= db.last_serial()
    and if db.log.row(position.serial) is some(entry) { entry.at <= position.at }
}

// Returns the new entry's serial.
pub fn add(edit db: State, tx: Tx, place: Int, event: Event, note: Note = "") -> Int {
  serial = db.last_serial() + 1
  db.log.insert(serial, Entry { place, event, note, author_id: tx.user_id, at: tx.now })
  serial
}

pub fn close_complaint(edit db: State, serial: Int, closed_by: Int) {
  _ = db.complaints.update(serial, complaint => { complaint.closed_by = closed_by })
}
