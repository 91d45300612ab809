// A recovery keeps an outage together once one of its rooms works again. The others wait at the
// device that was blamed, where that report would otherwise split them up.
import calls
import server/backend { Staff, Tx }
import ./access
import ./grouping { Outage }
import ./log { Position }
import ./recovery_mail
import ./roles { Role }
import ./situation
import ./state { State, Wait }
import ./tree

// `report` says that `room` works, and `outage` is the one that the room was in until then.
pub fn start(edit db: State, edit tx: Tx, outage: Outage, room: Int, report: Int) {
  claim every other: Int {
    if outage.device?.last() is some(device)
        and other != room
        and situation.has_room(outage, other) {
      db.waiting_rooms.row(other) is some(wait)
        and (wait.device, wait.joined_by) == (device, report)
    } else {
      db.waiting_rooms.row(other) == (old db).waiting_rooms.row(other)
    }
  }

  device = outage.device?.last() else return
  wait = Wait { device, began_by: db.recovery_report(device) else report, joined_by: report }
  others = outage.complaints.filter(complaint => complaint.room != room)
  for done, complaint in others {
    invariant every other: Int {
      is_added = any it in others[..done] { it.room == other }
      db.waiting_rooms.row(other)
        == if is_added { some(wait) } else { (old db).waiting_rooms.row(other) }
    }

    db.waiting_rooms.put(complaint.room, wait)
  }

  recovery_mail.ask_authors(db, edit tx, room, others.map(complaint => complaint.serial))
}

// `seen` is the end of the log when the recovery's card was drawn. A room that has waited since
// then has had no new complaint, so the card showed all of its complaints.
export mutation stop_waiting(_: Staff, edit db: State, edit tx: Tx, device: Int, seen: Position) {
  // It frees just the rooms that were already waiting there, and closes no complaint.
  claim if succeeds {
    every room: Int {
      is_shown = was_on_card(old db, room, device, seen)
      db.waiting_rooms.row(room) == if is_shown { none } else { (old db).waiting_rooms.row(room) }
    }
  }

  claim every serial: Int { db.complaints.row(serial) == (old db).complaints.row(serial) }

  // It's refused just for a place or a position that isn't there, or if it would free no room.
  claim succeeds
    == (tx.role >= Role.teacher.rank()
      and (old db).places.row(device)?.is_removed == false
      and log.is_in(old db, seen)
      and any room: Int { was_on_card(old db, room, device, seen) })

  _ = access.place(db, tx.role, device)
  log.check_is_in(db, seen)
  waiting = db.waiting_rooms.all_with_key(it => it.device, device).to_list()
  shown = waiting.filter(((_, wait)) => wait.joined_by <= seen.serial)
  if shown.is_empty() {
    fail calls.invalid("Those rooms have already stopped waiting.")
  }

  _ = log.add(edit db, tx, device, :stop_waiting(seen.serial))
  for done, (room, _) in shown {
    invariant every other: Int {
      is_freed = any it in shown[..done] { it.0 == other }
      db.waiting_rooms.row(other) == if is_freed { none } else { (old db).waiting_rooms.row(other) }
    }

    db.waiting_rooms.remove(room)
  }
}

spec fn was_on_card(db: State, room: Int, device: Int, seen: Position) -> Bool {
  db.waiting_rooms.row(room) is some(wait)
    and wait.device == device
    and wait.joined_by <= seen.serial
}

// Frees the rooms that a move has taken out from below their recovery's device.
pub fn free_moved_rooms(edit db: State) {
  for (room, wait) in db.waiting_rooms.all().to_list() {
    if not tree.devices_above(db, room).has(wait.device) { db.waiting_rooms.remove(room) }
  }
}
