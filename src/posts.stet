// What technicians post on a device or a room.
import calls
import server/backend { Staff, Tx }
import ./access
import ./log { Position }
import ./reports { Note }
import ./roles { Role }
import ./state { Complaint, State }
import ./tree

export mutation update(_: Staff, edit db: State, edit tx: Tx, place: Int, note: Note) {
  _ = access.place(db, tx.role, place)
  if note.is_blank() { fail calls.invalid("Write the update first.", field: "note") }
  _ = log.add(edit db, tx, place, :update, note)
}

// `seen` is the end of the log when the technician's screen was loaded, and `chosen` has the
// serials of the complaints that they ticked. Whatever has been reported since, the repair was
// still made, so it's posted, and closes those that it can. Returns how many that is.
export mutation repair(
  _: Staff,
  edit db: State,
  edit tx: Tx,
  place: Int,
  seen: Position,
  chosen: List<Int>,
  note: Note,
) -> Int {
  // A complaint that came after the screen was loaded is left just as it was.
  claim every serial: Int {
    if serial > seen.serial { db.complaints.row(serial) == (old db).complaints.row(serial) }
  }

  // Of the earlier ones, it closes just those that were ticked, are still open and are below it.
  claim if succeeds {
    every serial: Int {
      if (old db).complaints.row(serial) is some(was) {
        is_mended = serial <= seen.serial
          and chosen.has(serial)
          and was.closed_by is none
          and tree.is_at_or_below((old db).places, was.room, place)
        db.complaints.row(serial)
          == if is_mended { Complaint { ..was, closed_by: db.last_serial() } } else { was }
      }
    }
  }

  // The log keeps the position that was sent, which is the one that `State.rules` goes by.
  claim if succeeds {
    db.log.row(db.last_serial()) is some(entry)
      and entry.place == place
      and entry.event == :repair(seen.serial)
  }

  // Serials only say what came after the screen if this is the log that the screen had read.
  claim if succeeds { log.is_in(old db, seen) }

  // It's only refused for a place or a position that isn't there.
  claim if fails {
    tx.role < Role.teacher.rank()
      or not log.is_in(old db, seen)
      or (old db).places.row(place)?.is_removed != false
  }

  _ = access.place(db, tx.role, place)
  log.check_is_in(db, seen)
  repair_serial = log.add(edit db, tx, place, :repair(seen.serial), note)
  for serial in chosen {
    complaint = db.complaints.get(serial) else continue
    if serial > seen.serial or complaint.closed_by is not none { continue }
    if tree.route_to(db, complaint.room).has(place) {
      log.close_complaint(edit db, serial, repair_serial)
    }
  }

  db.complaints_closed_by(repair_serial).size
}
