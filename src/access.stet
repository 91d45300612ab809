// Who may see and do what. Queries and mutations get their rows from these functions, and don't
// test the user themselves. Everyone who has been let in shares one board, and an export that's
// only for technicians takes `Staff`.
import calls
import server/backend { Tx, User }
import server/members { Member }
import server/private_rows
import ./log { Position }
import ./roles { Role }
import ./state { Complaint, Note, Place, State }

pub fn is_technician(rank: Int) -> Bool { rank >= Role.technician.rank() }

pub fn check_let_in(rank: Int) {
  if rank < Role.teacher.rank() {
    fail calls.forbidden("A technician has to let you in first.").with_code("waiting")
  }
}

pub fn may_invite(sender: Member, role: Role) -> Bool {
  least: Role = if role is :teacher { :technician } else { :admin }
  not sender.disabled and sender.role >= least.rank()
}

// Returns every device and room that hasn't been removed, by id.
pub fn places(db: State, rank: Int) -> Map<Int, Place> {
  claim succeeds == (rank >= Role.teacher.rank())
  claim if succeeds {
    every id: Int { result.has(id) == (db.places.row(id)?.is_removed == false) }
  }

  check_let_in(rank)
  var found = db.places.all().to_map()
  found.retain((_, place) => not place.is_removed)
  found
}

pub fn place(db: State, rank: Int, id: Int) -> Place {
  check_let_in(rank)
  found = db.places.get(id) else fail calls.not_found("There's no such device or room.")
  if found.is_removed {
    fail calls.not_found("{found.name} has been removed from the network.")
  }

  found
}

// Teachers move about, so any of them may report on any room.
pub fn check_room(db: State, rank: Int, id: Int) {
  found = place(db, rank, id)
  if found.kind is not :room { fail calls.invalid("{found.name} isn't a room.") }
}

pub fn own_complaint(db: State, tx: Tx, shown: Position) -> Complaint {
  check_let_in(tx.role)
  is_same_entry = db.log.get(shown.serial)?.at == shown.at
  if not is_same_entry or not db.complaints.has(shown.serial) {
    fail calls.not_found("That complaint is no longer on the board.")
  }

  complaint = db.complaint(shown.serial)
  if complaint.author_id != tx.user_id { fail calls.forbidden("That isn't your complaint.") }
  complaint
}

pub fn repair_serials(db: State, rank: Int) -> List<Int> {
  check_let_in(rank)
  db.log.all_by(it => it.repairs).keys()
}

pub fn own_rooms(db: State, user: User) -> List<Int> {
  db.own_rooms.all().under(user.id).keys().map(key => key.1)
}

// The owner of every row in the handbook.
pub const technicians = "technicians"

pub fn technicians_notes(db: State, rank: Int, place_id: Int) -> Note? {
  claim if result is not none { rank > Role.teacher.rank() }

  if not is_technician(rank) { return none }
  stored = try db.handbook.get(place_id)
  copy try stored.read(private_rows.read_as(technicians))
}
