// A recovery keeps an outage together once one of its rooms works again. The others wait at the
// device that was blamed, where that report would otherwise split them up.
import calls
import server/backend { Staff, Tx }
import ./access
import ./grouping { Outage }
import ./log { Position }
import ./recovery_mail
import ./state { State, Wait }
import ./tree

// `report` says that `room` works, and `outage` is the one that the room was in until then.
pub fn start(edit db: State, edit tx: Tx, outage: Outage, room: Int, report: Int) {
  device = outage.device?.last() else return
  began_by = db.recovery_report(device) else report
  others = outage.complaints.filter(complaint => complaint.room != room)
  for complaint in others {
    db.waiting_rooms.put(complaint.room, Wait { device, began_by, joined_by: report })
  }

  recovery_mail.ask_authors(db, edit tx, room, others.map(complaint => complaint.serial))
}

// `seen` is the end of the log when the recovery's card was drawn. A room that has waited since
// then has had no new complaint, so the card showed all of its complaints.
export mutation stop_waiting(_: Staff, edit db: State, edit tx: Tx, device: Int, seen: Position) {
  _ = access.place(db, tx.role, device)
  log.check_is_in(db, seen)
  waiting = db.waiting_rooms.all_with_key(it => it.device, device).to_list()
  shown = waiting.filter(((_, wait)) => wait.joined_by <= seen.serial)
  if shown.is_empty() {
    fail calls.invalid("Those rooms have already stopped waiting.")
  }

  _ = log.add(edit db, tx, device, :stop_waiting(seen.serial))
  for (room, _) in shown { db.waiting_rooms.remove(room) }
}

// Frees the rooms that a move has taken out from below their recovery's device.
pub fn free_moved_rooms(edit db: State) {
  for (room, wait) in db.waiting_rooms.all().to_list() {
    if not tree.devices_above(db, room).has(wait.device) { db.waiting_rooms.remove(room) }
  }
}
