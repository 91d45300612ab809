// What technicians post on a device or a room.
import calls
import server/backend { Staff, Tx }
import ./access
import ./log
import ./reports { Note }
import ./state { State }
import ./tree

export mutation update(_: Staff, edit db: State, edit tx: Tx, place: Int, note: Note) {
  _ = access.place(db, tx.role, place)
  if note.is_blank() { fail calls.invalid("Write the update first.", field: "note") }
  _ = log.add(edit db, tx, place, :update, note)
}

// `seen_through` is the log's last serial when the technician's screen was loaded, and `chosen` has
// the serials of the complaints that they ticked. Whatever has happened since, the repair was still
// made, so it's posted, and closes those that it can. Returns how many that is.
export mutation repair(
  _: Staff,
  edit db: State,
  edit tx: Tx,
  place: Int,
  seen_through: Int,
  chosen: List<Int>,
  note: Note,
) -> Int {
  _ = access.place(db, tx.role, place)
  if seen_through > db.last_serial() {
    fail calls.invalid("This screen doesn't match the board. Reload it, and try again.")
  }

  repair_serial = log.add(edit db, tx, place, :repair(seen_through), note)
  for serial in chosen {
    complaint = db.complaints.get(serial) else continue
    if serial > seen_through or complaint.closed_by is not none { continue }
    if tree.route_to(db, complaint.room).has(place) {
      log.close_complaint(edit db, serial, repair_serial)
    }
  }

  db.complaints_closed_by(repair_serial).size
}
