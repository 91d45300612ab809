// The board, which everyone shares: the outages, and each place's status for the diagram.
part proofs/board

import extra/text_order
import server/backend { Now, User }
import ./grouping
import ./log { Position }
import ./network { PlaceKind }
import ./news
import ./roles { Role }
import ./situation { Situation, blamed_place }
import ./state { State }
import ./timeline { Post }

pub type Status = situation.Status

pub data Link { key id: Int, name: Text }

// A place in the diagram. `above` has the ids of the devices above it, from the top down.
pub data Tile {
  key id: Int,
  kind: PlaceKind,
  name: Text,
  location: Text,
  above: List<Int>,
  status: Status,
}

// A report that rules out a device: a room was working through it after the outage began.
pub data Alibi { device: Link, room: Link, at: Moment }

pub data Outage {
  key id: Int,  // of the place that's blamed
  kind: PlaceKind,
  name: Text,
  location: Text,
  since: Moment,
  complaint_count: Int,
  complaints: List<Int>,  // "Mark repaired" sends these serials back.
  rooms_down: List<Link>,
  rooms_to_check: List<Link>,  // These are below the device, and have no live complaint.
  other_suspects: List<Link>,  // These are above it, and would explain the same complaints.
  alibi: Alibi?,
  news: Post?,  // news.stet chooses this and the next.
  kept_update: Post?,
}

// An outage that blames nothing, whose rooms are waiting to be checked again.
pub data Recovery {
  key id: Int,  // of the device that was blamed
  name: Text,
  location: Text,
  since: Moment,
  report: Post,  // This is the working report that began it.
  complaints: List<Int>,
  rooms: List<Link>,
  news: Post?,
  kept_update: Post?,
  position: Position,  // "Stop waiting" sends this back.
}

pub data Board {
  tiles: List<Tile>,
  outages: List<Outage>,
  recoveries: List<Recovery>,
  position: Position,  // "Mark repaired" sends back the one that the board was loaded with.
}

export query overview(user: User, db: State, now: Now) -> Board {
  claim succeeds == (user.role >= Role.teacher.rank())

  // Every live complaint's room is listed by exactly one outage or recovery.
  claim if succeeds and db.is_valid() {
    has_each_complaint_once(db, result.outages, result.recoveries)
  }

  // No outage lists a room that's waiting or has no complaint, blames a device that has worked
  // since one, or blames a room when a device would do.
  claim if succeeds {
    every outage in result.outages { is_fair(db, outage) }
  }

  // A recovery only lists rooms that have a complaint, and are waiting at its device.
  claim if succeeds {
    every recovery in result.recoveries { is_current(db, recovery) }
  }

  // "Mark repaired" sends back just the live complaints of its card's rooms.
  claim if succeeds and db.is_valid() {
    have_their_own_complaints(db, result.outages, result.recoveries)
  }

  // So none of them is another card's, and a repair closes only those that it's sent.
  claim if succeeds and db.is_valid() { share_no_complaint(result.outages, result.recoveries) }

  // Whatever is reported from now on has a higher serial.
  claim if succeeds { result.position == log.end(db) }

  // Nothing is shown as working on a report from before an outage that was repaired above it.
  claim if succeeds { shows_no_stale_report(db, result.tiles) }

  draw(db, Situation(db, user.role, now))
}

// The outage with the most rooms down comes first, and the older of two that are the same size.
pub fn draw(db: State, current: Situation) -> Board {
  proved require current.follows_from(db)
  claim if db.is_valid() {
    has_each_complaint_once(db, result.outages, result.recoveries)
      and have_their_own_complaints(db, result.outages, result.recoveries)
  }

  claim result.position == log.end(db)
  claim every recovery in result.recoveries { is_current(db, recovery) }
  claim every outage in result.outages { is_fair(db, outage) }
  claim shows_no_stale_report(db, result.tiles)

  tiles = tiles_by_name(db, current)
  outages = current.outages.map(outage => describe(db, current, tiles, outage))
  proof cards_keep_the_rules(db, current.outages, tiles, outages)
  recoveries = current.recoveries.map(recovery => describe_recovery(db, current, tiles, recovery))
  proof recovery_cards_keep_the_rules(db, current.recoveries, tiles, recoveries)
  Board {
    outages: outages.sorted_by(outage => (-outage.rooms_down.size, outage.since)),
    recoveries: recoveries.sorted_by(recovery => (-recovery.rooms.size, recovery.since)),
    tiles,
    position: log.end(db),
  }
}

fn tiles_by_name(db: State, current: Situation) -> List<Tile> {
  proved require current.follows_from(db)
  claim shows_no_stale_report(db, result)
  claim every id, _ in current.places {
    any tile in result { tile.id == id }
  }

  var tiles = current.places.map((id, place) => Tile {
    id,
    kind: place.kind,
    name: place.name,
    location: place.location,
    above: current.route(id).filter(other => other != id),
    status: current.status(db, id),
  })

  text_order.sort_by(edit tiles, tile => tile.name)
  tiles
}

pub fn link(db: State, id: Int) -> Link { Link { id, name: db.place(id).name } }

fn describe(db: State, current: Situation, tiles: [Tile], outage: grouping.Outage) -> Outage {
  claim is_card_of(result, outage, tiles)

  id = blamed_place(outage)
  (place, since) = (db.place(id), began(db, outage))
  posts = news.for_outage(db, current.route(id), since)
  to_check = tiles.filter(
    tile => tile.kind is :room and tile.above.has(id) and tile.status is not :down | :check_again
  )
  Outage {
    id,
    kind: place.kind,
    name: place.name,
    location: place.location,
    since,
    complaint_count: outage.complaints.size,
    complaints: outage.complaints.map(complaint => complaint.serial),
    rooms_down: rooms_of(db, tiles, outage.complaints),
    rooms_to_check: to_check.map(tile => link(db, tile.id)),
    other_suspects: current.route(id)[outage.cleared..]
      .filter(it => it != id)
      .map(it => link(db, it)),
    alibi: alibi(db, current, outage),
    news: posts.latest,
    kept_update: posts.kept_update,
  }
}

fn describe_recovery(
  db: State,
  current: Situation,
  tiles: [Tile],
  recovery: situation.Recovery,
) -> Recovery {
  claim is_recovery_card_of(result, recovery, tiles) and result.position.serial == db.last_serial()

  place = db.place(recovery.device)
  posts = news.for_outage(db, current.route(recovery.device), recovery.since)
  Recovery {
    id: recovery.device,
    name: place.name,
    location: place.location,
    since: recovery.since,
    report: timeline.post(db, recovery.began_by),
    complaints: recovery.complaints.map(complaint => complaint.serial),
    rooms: rooms_of(db, tiles, recovery.complaints),
    news: posts.latest,
    kept_update: posts.kept_update,
    position: log.end(db),
  }
}

// Returns each of the complaints' rooms once, in the tiles' order.
fn rooms_of(db: State, tiles: [Tile], complaints: [grouping.Complaint]) -> List<Link> {
  rooms = Set.of(complaints.map(complaint => complaint.room))
  tiles.filter(tile => rooms.has(tile.id)).map(tile => link(db, tile.id))
}

pub fn began(db: State, outage: grouping.Outage) -> Moment {
  starts = outage.complaints.map(complaint => db.complaint(complaint.serial).since)
  starts.min() else panic("an outage has a complaint")
}

// Returns the newest report that went through the lowest device that has been ruled out.
fn alibi(db: State, current: Situation, outage: grouping.Outage) -> Alibi? {
  device = try outage.oldest.route[..outage.cleared].last()
  through_it = current.working.filter(report => report.route.has(device))
  entry = db.entry(try through_it.map(report => report.serial).max())
  Alibi { device: link(db, device), room: link(db, entry.place), at: entry.at }
}

// ## What the proofs say of a board

pub spec fn lists(outage: Outage, room: Int) -> Bool {
  any down in outage.rooms_down { down.id == room }
}

pub spec fn waits_for(recovery: Recovery, room: Int) -> Bool {
  any waiting in recovery.rooms { waiting.id == room }
}

pub spec fn has_each_complaint_once(db: State, outages: [Outage], recoveries: [Recovery]) -> Bool {
  every serial: Int {
    if db.live_room(serial) is some(room) {
      outages.count(outage => lists(outage, room))
          + recoveries.count(recovery => waits_for(recovery, room))
        == 1
    }
  }
}

pub spec fn have_their_own_complaints(
  db: State,
  outages: [Outage],
  recoveries: [Recovery],
) -> Bool {
  (every outage in outages { are_live_in(db, outage.complaints, outage.rooms_down) })
    and every recovery in recoveries { are_live_in(db, recovery.complaints, recovery.rooms) }
}

pub spec fn are_live_in(db: State, serials: [Int], rooms: [Link]) -> Bool {
  every serial: Int {
    serials.has(serial) == any room in rooms { db.live_room(serial) == room.id }
  }
}

pub spec fn share_no_complaint(outages: [Outage], recoveries: [Recovery]) -> Bool {
  every serial: Int {
    outages.count(it => it.complaints.has(serial))
        + recoveries.count(it => it.complaints.has(serial))
      <= 1
  }
}

// It also has the position that "Stop waiting" goes by.
pub spec fn is_current(db: State, recovery: Recovery) -> Bool {
  recovery.position.serial == db.last_serial() and every waiting in recovery.rooms {
    db.waiting_rooms.row(waiting.id)?.device == recovery.id
      and any serial: Int { db.live_room(serial) == waiting.id }
  }
}

pub spec fn shows_no_stale_report(db: State, tiles: [Tile]) -> Bool {
  every tile in tiles {
    if tile.status is :working { situation.has_worked_since_repairs(db, tile.id) }
  }
}

pub spec fn is_fair(db: State, outage: Outage) -> Bool {
  (every down in outage.rooms_down {
    any serial: Int { db.down_room(serial) == down.id }
  })
    and (if lists(outage, outage.id) { situation.is_last_resort(db, outage.id) })
    and every serial: Int {
      if db.live_room(serial) is some(room) and lists(outage, room) {
        situation.may_be_blamed(db, outage.id, room, serial)
      }
    }
}
