// What technicians write down about a device or a room for each other, such as its address, its
// ports or where the key is. That would help an intruder, so nobody else may see it.
import calls { Edit }
import server/backend { Staff }
import server/private_rows { Private }
import ./access
import ./reports { Note }
import ./state { State }

export query read(staff: Staff, db: State, place: Int) -> Note {
  claim before access.technicians_notes(_, rank, _) { rank == staff.role }

  _ = access.place(db, staff.role, place)
  access.technicians_notes(db, staff.role, place) else ""
}

export mutation save(staff: Staff, edit db: State, place: Int, change: Edit<Note>) -> Note {
  claim before access.technicians_notes(_, rank, _) { rank == staff.role }

  _ = access.place(db, staff.role, place)
  notes = change.over(access.technicians_notes(db, staff.role, place) else "")
  db.handbook.put(place, Private(access.technicians, notes))
  notes
}
