// What teachers say about a room. The server's order decides which of two reports is newer, so no
// phone's clock matters.
import calls
import server/backend { Tx }
import ./access
import ./log
import ./state { Complaint, State }
import ./tree

pub type Note = state.Note

// Someone who already has a live complaint about the room is saying that it's still down. The new
// complaint replaces theirs, so that it's weighed as the fresh news that it is.
export mutation down(edit db: State, edit tx: Tx, room: Int, note: Note) -> Int {
  access.check_room(db, tx.role, room)
  serial = log.add(edit db, tx, room, :down, note)
  var since: Moment = tx.now
  for (earlier, complaint) in db.live_complaints_in(room) {
    if complaint.author_id != tx.user_id { continue }
    since = min(since, complaint.since)
    log.close_complaint(edit db, earlier, serial)
  }

  db.complaints.insert(serial, Complaint { room, author_id: tx.user_id, since })
  db.own_rooms.put((tx.user_id, room), ())  // so that they see what's done about it
  serial
}

export mutation working(edit db: State, edit tx: Tx, room: Int, note: Note) {
  access.check_room(db, tx.role, room)
  serial = log.add(edit db, tx, room, :working, note)
  for id in tree.route_to(db, room) { db.last_worked.put(id, serial) }
  for (earlier, _) in db.live_complaints_in(room) { log.close_complaint(edit db, earlier, serial) }
}

// This is for a complaint that was a mistake. Unlike a working report, it clears no device.
export mutation withdraw(edit db: State, edit tx: Tx, serial: Int) {
  complaint = access.own_complaint(db, tx, serial)
  if complaint.closed_by is not none { fail calls.invalid("That complaint is no longer open.") }
  withdrawal = log.add(edit db, tx, complaint.room, :withdrawal)
  log.close_complaint(edit db, serial, withdrawal)
}
