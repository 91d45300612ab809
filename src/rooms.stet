// The rooms that each person keeps at the top of their board, and the card that's shown for a room.
import extra/text_order
import server/backend { Now, Tx, User }
import ./access
import ./board { Link, Status }
import ./log { Position }
import ./roles { Role }
import ./situation { Situation, blamed_place }
import ./state { State }
import ./timeline { Post }

// The outage that a room is in, or is below.
pub data Cause { place: Link, complaint_count: Int }

pub data RoomCard {
  key id: Int,
  name: Text,
  status: Status,
  cause: Cause?,
  news: Post?,
  complaints: List<Position>,  // These are the live ones, which "It's working" sends back.
  own_complaint: Int?,
  is_mine: Bool,
}

// This is long enough for a notice of planned work.
const news_lasts = 168h

export query mine(user: User, db: State, now: Now) -> List<RoomCard> {
  claim succeeds == (user.role >= Role.teacher.rank())

  current = Situation(db, user.role, now)
  ids = access.own_rooms(db, user).filter(id => current.places.has(id))
  var cards = ids.map(id => card(db, current, user, id, now))
  text_order.sort_by(edit cards, room => room.name)
  cards
}

export mutation set_mine(edit db: State, edit tx: Tx, room: Int, is_mine: Bool) {
  access.check_room(db, tx.role, room)
  if is_mine {
    db.own_rooms.put((tx.user_id, room), ())
  } else {
    db.own_rooms.remove((tx.user_id, room))
  }
}

pub fn card(db: State, current: Situation, user: User, id: Int, now: Moment) -> RoomCard {
  proved require current.follows_from(db)
  claim if result.status is :working { situation.has_worked_since_repairs(db, id) }

  // It has all of the room's live complaints, and nothing that could stand for a later one.
  claim every serial: Int {
    if db.live_room(serial) == id { log.is_among(db, serial, result.complaints) }
  }

  claim every shown in result.complaints {
    db.live_room(shown.serial) == id and db.log.row(shown.serial)?.at == shown.at
  }

  // Where one outage is below another, a room's complaints are always in the lower one.
  above = current.outages.filter(outage => current.route(id).has(blamed_place(outage)))
  outage = above.max_by(it => current.route(blamed_place(it)).size)
  began = outage.map(it => board.began(db, it))
  news = timeline.latest_news(db, current.route(id), min(now - news_lasts, began else now))

  // The last outage's repair would read as if this one were over.
  is_outdated =
    news is some(post) and post.kind is :repair and began is some(start) and post.at < start
  live = db.live_complaints_in(id)
  RoomCard {
    id,
    name: db.place(id).name,
    status: current.status(db, id),
    cause: outage.map(it => Cause {
      place: board.link(db, blamed_place(it)),
      complaint_count: it.complaints.size,
    }),
    news: if is_outdated { none } else { news },
    complaints: live.map(it => log.position_of(db, it.0)),
    own_complaint: live.first_where(it => it.1.author_id == user.id)?.0,
    is_mine: access.own_rooms(db, user).has(id),
  }
}
