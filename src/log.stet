// Writing to the log, which is all that anyone has reported or posted.
import server/backend { Tx }
import ./state { Entry, Event, Note, State }

// Returns the new entry's serial.
pub fn add(edit db: State, tx: Tx, place: Int, event: Event, note: Note = "") -> Int {
  serial = db.last_serial() + 1
  db.log.insert(serial, Entry { place, event, note, author_id: tx.user_id, at: tx.now })
  serial
}

pub fn close_complaint(edit db: State, serial: Int, closed_by: Int) {
  _ = db.complaints.update(serial, complaint => { complaint.closed_by = closed_by })
}
