// How the network stands now. Outages aren't saved, but are worked out from the reports each time,
// so they can't fall behind. Only which rooms are waiting in a recovery is.
part proofs/situation

import ./access
import ./grouping { Outage, WorkingReport }
import ./roles { Role }
import ./state { Complaint, Place, State }
import ./tree

pub type Status =
  | down         // A room has a live complaint, or a device is blamed for one.
  | check_again  // A room's live complaints are waiting, in a recovery.
  | at_risk      // It's below a device that's blamed.
  | repaired     // A repair closed a complaint about the room, and nobody has said that it works.
  | working
  | quiet  // There's no recent news.

// After this long, good news is no longer shown as current. The grouping doesn't forget it.
const good_news_lasts = 24h

// An outage that blames nothing. `began_by` is the serial of the working report that began it, and
// `since` is the time of that or of its oldest complaint.
pub data Recovery {
  device: Int,
  began_by: Int,
  since: Moment,
  complaints: List<grouping.Complaint>,
}

pub type Situation {
  pub readonly places: Map<Int, Place>,
  pub readonly outages: List<Outage>,
  pub readonly recoveries: List<Recovery>,
  pub readonly working: List<WorkingReport>,
  routes: Map<Int, List<Int>>,
  repaired_below: Map<Int, Int>,
  good_news: Map<Int, Int>,
}

pub fn Situation.new(db: State, rank: Int, now: Moment) -> Situation {
  claim succeeds == (rank >= Role.teacher.rank())
  claim if succeeds { result.follows_from(db) }

  places = access.places(db, rank)
  routes = Map.of(places.keys(), id => (id, tree.route_to(db, id)))
  working = working_reports(db)
  Situation {
    places,
    routes,
    outages: blame(db, working),
    recoveries: recoveries(db),
    working,
    repaired_below: repaired_below_each_place(db, now),
    good_news: good_news(db, now),
  }
}

// Returns the outage that a room's complaints are in, unless it has none or they're waiting.
pub fn outage_of(db: State, room: Int) -> Outage? {
  claim if result is some(outage) { is_sound(db, outage) and has_room(outage, room) }
  claim if result is some(outage) {
    every own: Int {
      if has_room(outage, own) { db.is_down_below(own, blamed_place(outage)) }
    }
  }

  if db.waiting_rooms.has(room) or db.live_complaints_in(room).is_empty() { return none }
  copy blame(db, working_reports(db))
    .first_where(outage => outage.complaints.any(it => it.room == room))
}

fn blame(db: State, working: [WorkingReport]) -> List<Outage> {
  proved require are_the_working_reports(db, working)
  claim are_sound(db, result)

  complaints = down_complaints(db)
  outages = grouping.group(complaints, working)
  proof grouping_fits_the_store(db, complaints, working, outages)
  outages
}

fn down_complaints(db: State) -> List<grouping.Complaint> {
  claim are_the_down_complaints(db, result) and grouping.rooms_have_one_route(result)

  db.complaints
    .all_by(it => it.live)
    .to_list()
    .filter(((_, complaint)) => not db.waiting_rooms.has(complaint.room))
    .map(((serial, complaint)) => with_route(db, serial, complaint.room))
}

fn with_route(db: State, serial: Int, room: Int) -> grouping.Complaint {
  claim (result.serial, result.room) == (serial, room)
  claim tree.leads_to(db.places, result.route + [room], room)

  grouping.Complaint { serial, room, route: tree.devices_above(db, room) }
}

fn recoveries(db: State) -> List<Recovery> {
  claim are_the_recoveries(db, result)

  var found = List<Recovery>()
  for device in Set.of(db.waiting_rooms.all().values().map(wait => wait.device)) {
    found.push(recovery_at(db, device))
  }

  found
}

fn recovery_at(db: State, device: Int) -> Recovery {
  claim result.device == device and has_its_rooms(db, result)

  began_by = db.recovery_report(device) else panic("a room is waiting there")
  live = waiting_complaints(db, device)
  complaints = live.map(((serial, complaint)) => with_route(db, serial, complaint.room))
  oldest = live.map(it => it.1.since).min() else panic("a waiting room has a live complaint")
  since = min(oldest, db.entry(began_by).at)
  Recovery { device, began_by, since, complaints }
}

fn waiting_complaints(db: State, device: Int) -> List<(Int, Complaint)> {
  claim every (serial, complaint) in result {
    db.live_room(serial) == complaint.room
      and db.waiting_rooms.row(complaint.room)?.device == device
  }

  claim every serial: Int {
    if db.live_room(serial) is some(room) and db.waiting_rooms.row(room)?.device == device {
      any it in result { it.0 == serial }
    }
  }

  var found = List<(Int, Complaint)>()
  rooms = db.waiting_rooms.all_with_key(it => it.device, device).keys()
  for done, room in rooms {
    invariant every (serial, complaint) in found {
      db.live_room(serial) == complaint.room and rooms.has(complaint.room)
    }

    invariant every serial: Int {
      if db.live_room(serial) is some(own) and rooms[..done].has(own) {
        any it in found { it.0 == serial }
      }
    }

    found.extend(db.live_complaints_in(room))
  }

  found
}

// This includes the places that have been removed, since their reports still count.
fn working_reports(db: State) -> List<WorkingReport> {
  claim are_the_working_reports(db, result)

  db.last_worked.all()
    .to_list()
    .map(((id, serial)) => { WorkingReport { serial, route: tree.route_to(db, id) } })
}

// Returns, for each place, the newest complaint at or below it that a recent repair has closed,
// wherever that was posted. So this goes up from each complaint's room, which is to be confirmed.
// An older repair doesn't matter, since any report from before its complaints has lapsed too.
fn repaired_below_each_place(db: State, now: Moment) -> Map<Int, Int> {
  var newest = Map<Int, Int>()
  for repair in db.log.all_by(it => it.repairs).reversed() {
    if now - repair.value().at >= good_news_lasts { break }
    for (serial, complaint) in db.complaints.all_with_key(it => it.closer, repair.key()).to_list() {
      for id in tree.route_to(db, complaint.room) {
        newest[id] = max(serial, newest.get(id) else 0)
      }
    }
  }

  newest
}

// Returns each place's newest working report, unless that has lapsed, or is older than a complaint
// that was closed by a repair on the place or above it.
fn good_news(db: State, now: Moment) -> Map<Int, Int> {
  claim every id, _ in result { has_worked_since_repairs(db, id) }

  var recent = Map<Int, Int>(), oldest = db.last_serial()
  for (id, serial) in db.last_worked.all().to_list() {
    invariant every kept, worked in recent {
      db.last_worked.row(kept) == worked and worked >= oldest
    }

    if now - db.entry(serial).at >= good_news_lasts { continue }
    recent[id] = serial
    oldest = min(oldest, serial)
  }

  closed = closed_by_repair_on_each_place(db, oldest)
  var reports = Map<Int, Int>()
  for id, serial in recent {
    invariant every kept, _ in reports { has_worked_since_repairs(db, kept) }

    if tree.route_to(db, id).all(place => (closed.get(place) else serial) <= serial) {
      reports[id] = serial
    }
  }

  reports
}

// Returns, for each place, the newest complaint after `since` that a repair on that very place has
// closed. `good_news` carries that down to all that's below it, even rooms that never complained.
fn closed_by_repair_on_each_place(db: State, since: Int) -> Map<Int, Int> {
  claim every serial: Int {
    if serial > since and repaired_place(db, serial) is some(place) {
      result.get(place) is some(found) and found >= serial
    }
  }

  var newest = Map<Int, Int>()
  later = db.complaints.all().after(since).to_list()
  for done, (serial, complaint) in later {
    invariant every it in later[..done] {
      if repaired_place(db, it.0) is some(place) {
        newest.get(place) is some(found) and found >= it.0
      }
    }

    closer = db.entry(complaint.closed_by else continue)
    if closer.event is :repair(_) {
      newest[closer.place] = max(serial, newest.get(closer.place) else serial)
    }
  }

  newest
}

// Returns the device that an outage is blamed on, or else its room.
pub fn blamed_place(outage: Outage) -> Int { outage.device?.last() else outage.oldest.room }

// Returns the ids from the top of the tree down to a place.
pub fn Situation.route(self, id: Int) -> read List<Int> {
  @routes.get(id) else panic("every place has a route")
}

// Whether a room, or any room below a device, has a live complaint that's newer than `report`.
fn Situation.has_complaint_since(self, id: Int, report: Int) -> Bool {
  @outages.any(outage => has_newer(outage.complaints, id, report))
    or @recoveries.any(recovery => has_newer(recovery.complaints, id, report))
}

fn has_newer(complaints: [grouping.Complaint], id: Int, report: Int) -> Bool {
  complaints.any(it => it.serial > report and (it.room == id or it.route.has(id)))
}

pub fn Situation.status(self, db: State, id: Int) -> Status {
  proved require @follows_from(db)
  claim if result is :working { has_worked_since_repairs(db, id) }

  if db.waiting_rooms.has(id) { return :check_again }
  if not db.live_complaints_in(id).is_empty() { return :down }
  if @outages.any(outage => blamed_place(outage) == id) { return :down }
  if @outages.any(outage => @route(id).has(blamed_place(outage))) { return :at_risk }

  if @repaired_below.get(id) is some(complaint) and complaint > (db.last_worked.get(id) else 0) {
    return if db.place(id).kind is :room { :repaired } else { :quiet }
  }

  serial = @good_news.get(id) else return :quiet
  if @has_complaint_since(id, serial) { :quiet } else { :working }
}

// ## What the proofs say of a situation

pub spec fn Situation.follows_from(self, db: State) -> Bool {
  (every id: Int { @places.has(id) == (db.places.row(id)?.is_removed == false) })
    and are_sound(db, @outages)
    and are_the_recoveries(db, @recoveries)
    and every id, _ in @good_news { has_worked_since_repairs(db, id) }
}

// Whether a report has gone through a place since each complaint that was closed by a repair on it
// or above it.
pub spec fn has_worked_since_repairs(db: State, id: Int) -> Bool {
  db.last_worked.row(id) is some(worked) and every serial: Int {
    if repaired_place(db, serial) is some(place) and tree.is_at_or_below(db.places, id, place) {
      serial <= worked
    }
  }
}

// The place whose repair closed the complaint that has this serial, if one did.
spec fn repaired_place(db: State, serial: Int) -> Int? {
  closer = try db.log.row(try db.complaints.row(serial)?.closed_by)
  if closer.event is :repair(_) { closer.place } else { none }
}

// The brief's first two rules, in terms of the saved rows.
pub spec fn are_sound(db: State, outages: [Outage]) -> Bool {
  (every serial: Int {
    if db.down_room(serial) is some(room) { outages.count(outage => has_room(outage, room)) == 1 }
  }) and every outage in outages { is_sound(db, outage) }
}

pub spec fn is_sound(db: State, outage: Outage) -> Bool {
  outage.complaints.size > 0
    and (if has_room(outage, blamed_place(outage)) { is_last_resort(db, blamed_place(outage)) })
    and (every complaint in outage.complaints { db.down_room(complaint.serial) == complaint.room })
    and every serial: Int {
      if db.live_room(serial) is some(room) and has_room(outage, room) {
        may_be_blamed(db, blamed_place(outage), room, serial)
          and has_serial(outage.complaints, serial)
      }
    }
}

pub spec fn has_room(outage: Outage, room: Int) -> Bool {
  any complaint in outage.complaints { complaint.room == room }
}

// Each waiting room's device has one recovery.
pub spec fn are_the_recoveries(db: State, recoveries: [Recovery]) -> Bool {
  (every room: Int {
    if db.waiting_rooms.row(room) is some(wait) {
      recoveries.count(it => it.device == wait.device) == 1
    }
  }) and every recovery in recoveries { has_its_rooms(db, recovery) }
}

// It has just the rooms that are waiting at its device with a live complaint.
pub spec fn has_its_rooms(db: State, recovery: Recovery) -> Bool {
  (every complaint in recovery.complaints {
    db.live_room(complaint.serial) == complaint.room
      and db.waiting_rooms.row(complaint.room)?.device == recovery.device
  })
    and every serial: Int {
      if db.live_room(serial) is some(room)
          and db.waiting_rooms.row(room)?.device == recovery.device {
        waits_for(recovery, room) and has_serial(recovery.complaints, serial)
      }
    }
}

pub spec fn has_serial(complaints: [grouping.Complaint], serial: Int) -> Bool {
  any complaint in complaints { complaint.serial == serial }
}

pub spec fn waits_for(recovery: Recovery, room: Int) -> Bool {
  any complaint in recovery.complaints { complaint.room == room }
}

// A complaint may be blamed on its own room, or on a device above it that no newer report has gone
// through.
pub spec fn may_be_blamed(db: State, place: Int, room: Int, serial: Int) -> Bool {
  place == room
    or (tree.is_at_or_below(db.places, room, place) and every id: Int {
      if db.last_worked.row(id) is some(worked) and worked > serial {
        not tree.is_at_or_below(db.places, id, place)
      }
    })
}

// Whether a room has a live complaint that can't be blamed on anything else. Without this, a board
// that blamed every room for itself would count as sound.
pub spec fn is_last_resort(db: State, room: Int) -> Bool {
  any serial: Int {
    db.live_room(serial) == room
      and every place: Int { place == room or not may_be_blamed(db, place, room, serial) }
  }
}
