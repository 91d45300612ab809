// How the network stands now. Outages aren't saved, but are worked out from the reports each time,
// so they can't fall behind.
import ./access
import ./grouping { Outage, WorkingReport }
import ./state { Place, State }
import ./tree

pub type Status =
  | down     // A room has a live complaint, or a device is blamed for one.
  | at_risk  // It's below a device that's blamed.
  | working
  | quiet  // There's no recent news.

// After this long, good news is no longer shown as current. The grouping doesn't forget it.
const good_news_lasts = 24h

pub type Situation {
  pub readonly places: Map<Int, Place>,
  pub readonly outages: List<Outage>,
  pub readonly working: List<WorkingReport>,
  routes: Map<Int, List<Int>>,
}

pub fn Situation.new(db: State, rank: Int) -> Situation {
  places = access.places(db, rank)
  routes = Map.of(places.keys(), id => (id, tree.route_to(db, id)))
  working = places.keys().filter_map(id => {
    WorkingReport { serial: try db.last_worked.get(id), route: devices_in(db, id) }
  })

  complaints = db.complaints.all_by(it => it.live).to_list().map(((serial, complaint)) => {
    grouping.Complaint { serial, room: complaint.room, route: devices_in(db, complaint.room) }
  })

  Situation { places, routes, outages: grouping.group(complaints, working), working }
}

// Returns the devices that a place's traffic goes through, which for a device includes itself.
fn devices_in(db: State, id: Int) -> List<Int> {
  if db.places.get(id)?.kind == :room { tree.devices_above(db, id) } else { tree.route_to(db, id) }
}

// Returns the device that an outage is blamed on, or else its room.
pub fn blamed_place(outage: Outage) -> Int { outage.device?.last() else outage.oldest.room }

// Returns the ids from the top of the tree down to a place.
pub fn Situation.route(self, id: Int) -> read List<Int> {
  @routes.get(id) else panic("every place has a route")
}

// Returns the serials of the live complaints in a room, or in all the rooms below a device.
pub fn Situation.complaints_at(self, id: Int) -> List<Int> {
  var serials = List<Int>()
  for outage in @outages {
    for complaint in outage.complaints {
      if complaint.room == id or complaint.route.has(id) { serials.push(complaint.serial) }
    }
  }

  serials
}

pub fn Situation.status(self, db: State, id: Int, now: Moment) -> Status {
  if not db.live_complaints_in(id).is_empty() { return :down }
  if @outages.any(outage => blamed_place(outage) == id) { return :down }
  if @outages.any(outage => @route(id).has(blamed_place(outage))) { return :at_risk }

  worked = db.last_worked.get(id) else return :quiet
  is_newest = @complaints_at(id).all(serial => serial < worked)
  if is_newest and now - db.entry(worked).at < good_news_lasts { :working } else { :quiet }
}
