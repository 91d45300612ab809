// What teachers say about a room. The server's order decides which of two reports is newer, so no
// phone's clock matters.
import calls
import server/backend { Tx }
import ./access
import ./log { Position }
import ./recovery
import ./roles { Role }
import ./situation
import ./state { Complaint, State }
import ./tree

pub type Note = state.Note

// Someone who already has a live complaint about the room is saying that it's still down. The new
// complaint replaces theirs, so that it's weighed as the fresh news that it is.
export mutation down(edit db: State, edit tx: Tx, room: Int, note: Note) -> Int {
  claim succeeds == may_report(old db, tx.role, room)

  // The new complaint is the newest report of all, and it's live.
  claim if succeeds {
    result == db.last_serial()
      and db.complaints.row(result) is some(made)
      and made.closed_by is none
      and (made.room, made.author_id) == (room, tx.user_id)
  }

  // It replaces its author's own about that room, so they never have two, and leaves all the rest.
  claim if succeeds {
    every serial: Int {
      if (old db).complaints.row(serial) is some(was) {
        is_replaced = was.room == room and was.author_id == tx.user_id
        db.complaints.row(serial) == if is_replaced { closed(was, result) } else { was }
      }
    }
  }

  access.check_room(db, tx.role, room)
  serial = log.add(edit db, tx, room, :down, note)
  var since: Moment = tx.now
  live = db.live_complaints_in(room)
  for done, (earlier, complaint) in live {
    invariant every other: Int {
      if (old db).complaints.row(other) is some(was) {
        is_replaced = was.author_id == tx.user_id and any it in live[..done] { it.0 == other }
        db.complaints.row(other) == if is_replaced { closed(was, serial) } else { was }
      }
    }

    if complaint.author_id != tx.user_id { continue }
    since = min(since, complaint.since)
    log.close_complaint(edit db, earlier, serial)
  }

  db.complaints.insert(serial, Complaint { room, author_id: tx.user_id, since })
  db.waiting_rooms.remove(room)
  db.own_rooms.put((tx.user_id, room), ())  // so that they see what's done about it
  serial
}

// `seen` has the complaints that were on the room's card when they pressed.
export mutation working(edit db: State, edit tx: Tx, room: Int, seen: List<Position>, note: Note) {
  // A complaint that hadn't reached their page is left just as it was.
  claim every serial: Int {
    if not log.is_among(old db, serial, seen) {
      db.complaints.row(serial) == (old db).complaints.row(serial)
    }
  }

  // Only a live complaint about this room can stand in its way.
  claim succeeds
    == (may_report(old db, tx.role, room) and every serial: Int {
      if (old db).live_room(serial) == room { log.is_among(old db, serial, seen) }
    })

  claim if succeeds {
    db.log.row(db.last_serial()) is some(entry) and entry.place == room and entry.event is :working
  }

  // It closes everyone's complaints about that room, and no others.
  claim if succeeds {
    every serial: Int {
      if (old db).complaints.row(serial) is some(was) {
        db.complaints.row(serial)
          == if was.room == room { closed(was, db.last_serial()) } else { was }
      }
    }
  }

  // It frees no other room, and only makes one wait at a device that could be blamed for them both.
  claim if succeeds {
    every other: Int {
      db.waiting_rooms.row(other) == (old db).waiting_rooms.row(other)
        or match db.waiting_rooms.row(other) {
          none => other == room
          some(wait) => other != room
            and wait.joined_by == db.last_serial()
            and were_down_together(old db, room, other, wait.device)
        }
    }
  }

  access.check_room(db, tx.role, room)
  live = db.live_complaints_in(room)
  if live.any(it => not seen.has(log.position_of(db, it.0))) {
    fail calls.invalid("{db.place(room).name} has just been reported down. Please check it again.")
  }

  outage = situation.outage_of(db, room)  // before this report rules its device out
  serial = log.add(edit db, tx, room, :working, note)
  if outage is some(ended) { recovery.start(edit db, edit tx, ended, room, serial) }
  for id in tree.route_to(db, room) { db.last_worked.put(id, serial) }
  for done, (earlier, _) in live {
    invariant every other: Int {
      if (old db).complaints.row(other) is some(was) {
        is_closed = any it in live[..done] { it.0 == other }
        db.complaints.row(other) == if is_closed { closed(was, serial) } else { was }
      }
    }

    log.close_complaint(edit db, earlier, serial)
  }
}

// This is for a complaint that was a mistake. Unlike a working report, it clears no device.
export mutation withdraw(edit db: State, edit tx: Tx, shown: Position) {
  // Any complaint but the one that their card showed is left just as it was.
  claim every serial: Int {
    if not log.is_among(old db, serial, [shown]) {
      db.complaints.row(serial) == (old db).complaints.row(serial)
    }
  }

  claim succeeds
    == (tx.role >= Role.teacher.rank()
      and log.is_among(old db, shown.serial, [shown])
      and (old db).complaints.row(shown.serial) is some(own)
      and own.author_id == tx.user_id
      and own.closed_by is none)
  claim if succeeds {
    db.complaints.row(shown.serial)?.closed_by == db.last_serial()
  }

  complaint = access.own_complaint(db, tx, shown)
  if complaint.closed_by is not none { fail calls.invalid("That complaint is no longer open.") }
  withdrawal = log.add(edit db, tx, complaint.room, :withdrawal)
  log.close_complaint(edit db, shown.serial, withdrawal)
}

// Anyone who has been let in may report on any room that's in the network.
spec fn may_report(db: State, rank: Int, room: Int) -> Bool {
  rank >= Role.teacher.rank()
    and db.places.row(room) is some(place)
    and place.kind is :room
    and not place.is_removed
}

spec fn were_down_together(db: State, room: Int, other: Int, device: Int) -> Bool {
  db.is_down_below(room, device) and db.is_down_below(other, device) and every serial: Int {
    if db.live_room(serial) is some(own) and (own == room or own == other) {
      situation.may_be_blamed(db, device, own, serial)
    }
  }
}

// A complaint that had already ended stays as it was.
spec fn closed(complaint: Complaint, serial: Int) -> Complaint {
  Complaint { ..complaint, closed_by: complaint.closed_by else serial }
}
