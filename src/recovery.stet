// A recovery keeps an outage together once one of its rooms works again. The others wait at the
// device that was blamed, where that report would otherwise split them up.
import ./grouping { Outage }
import ./state { State, Wait }
import ./tree

// `report` says that `room` works, and `outage` is the one that the room was in until then.
pub fn start(edit db: State, outage: Outage, room: Int, report: Int) {
  device = outage.device?.last() else return
  began_by = db.recovery_report(device) else report
  for complaint in outage.complaints {
    if complaint.room == room { continue }
    db.waiting_rooms.put(complaint.room, Wait { device, began_by, joined_by: report })
  }
}

// Frees the rooms that a move has taken out from below their recovery's device.
pub fn free_moved_rooms(edit db: State) {
  for (room, wait) in db.waiting_rooms.all().to_list() {
    if not tree.devices_above(db, room).has(wait.device) { db.waiting_rooms.remove(room) }
  }
}
