// The rooms that each person keeps at the top of their board, and the card that's shown for a room.
import extra/text_order
import server/backend { Now, Tx, User }
import ./access
import ./board { Link, Status }
import ./log { Position }
import ./news
import ./roles { Role }
import ./situation { Situation, blamed_place }
import ./state { State }
import ./timeline { Post }

// The outage or recovery that a room is in, or else the outage that it's below.
pub data Cause { place: Link, complaint_count: Int }

pub data RoomCard {
  key id: Int,
  name: Text,
  status: Status,
  cause: Cause?,
  news: Post?,
  kept_update: Post?,          // This is none unless the room has a live complaint.
  complaints: List<Position>,  // These are the live ones, which "It's working" sends back.
  own_complaint: Position?,    // A withdrawal sends this back.
  is_mine: Bool,
}

export query mine(user: User, db: State, now: Now) -> List<RoomCard> {
  claim succeeds == (user.role >= Role.teacher.rank())

  current = Situation(db, user.role, now)
  ids = access.own_rooms(db, user).filter(id => current.places.has(id))
  var cards = ids.map(id => card(db, current, user, id, now))
  text_order.sort_by(edit cards, room => room.name)
  cards
}

export mutation set_mine(edit db: State, edit tx: Tx, room: Int, is_mine: Bool) {
  access.check_room(db, tx.role, room)
  if is_mine {
    db.own_rooms.put((tx.user_id, room), ())
  } else {
    db.own_rooms.remove((tx.user_id, room))
  }
}

pub fn card(db: State, current: Situation, user: User, id: Int, now: Moment) -> RoomCard {
  proved require current.follows_from(db)
  claim if result.status is :working { situation.has_worked_since_repairs(db, id) }

  // It has all of the room's live complaints, and nothing that could stand for a later one.
  claim every serial: Int {
    if db.live_room(serial) == id { log.is_among(db, serial, result.complaints) }
  }

  claim every shown in result.complaints {
    db.live_room(shown.serial) == id and db.log.row(shown.serial)?.at == shown.at
  }

  claim if result.own_complaint is some(own) { result.complaints.has(own) }

  (trouble, live) = (trouble_of(db, current, id), db.live_complaints_in(id))
  posts = news.for_room(db, current.route(id), trouble?.began, not live.is_empty(), now)
  RoomCard {
    id,
    name: db.place(id).name,
    status: current.status(db, id),
    cause: trouble?.cause,
    news: posts.latest,
    kept_update: posts.kept_update,
    complaints: live.map(it => log.position_of(db, it.0)),
    own_complaint: live
      .first_where(it => it.1.author_id == user.id)
      .map(it => log.position_of(db, it.0)),
    is_mine: access.own_rooms(db, user).has(id),
  }
}

// The page is only sent the cause.
data Trouble { cause: Cause, began: Moment }

fn trouble_of(db: State, current: Situation, id: Int) -> Trouble? {
  if db.waiting_rooms.get(id) is some(wait) {
    recovery = current.recoveries.first_where(it => it.device == wait.device)
      else panic("a waiting room is in a recovery")
    cause = Cause { place: board.link(db, wait.device), complaint_count: recovery.complaints.size }
    return Trouble { cause, began: recovery.since }
  }

  // Where one outage is below another, a room's complaints are always in the lower one.
  above = current.outages.filter(outage => current.route(id).has(blamed_place(outage)))
  outage = try above.max_by(it => current.route(blamed_place(it)).size)
  place = board.link(db, blamed_place(outage))
  cause = Cause { place, complaint_count: outage.complaints.size }
  Trouble { cause, began: board.began(db, outage) }
}
