// How the network stands now. Outages aren't saved, but are worked out from the reports each time,
// so they can't fall behind.
import ./access
import ./grouping { Outage, WorkingReport }
import ./state { Place, State }
import ./tree

pub type Status =
  | down      // A room has a live complaint, or a device is blamed for one.
  | at_risk   // It's below a device that's blamed.
  | repaired  // A repair closed the room's last complaint, and nobody has said that it works.
  | working
  | quiet  // There's no recent news.

// After this long, good news is no longer shown as current. The grouping doesn't forget it.
const good_news_lasts = 24h

pub type Situation {
  pub readonly places: Map<Int, Place>,
  pub readonly outages: List<Outage>,
  pub readonly working: List<WorkingReport>,
  routes: Map<Int, List<Int>>,
}

pub fn Situation.new(db: State, rank: Int) -> Situation {
  places = access.places(db, rank)
  routes = Map.of(places.keys(), id => (id, tree.route_to(db, id)))

  // This includes the places that have been removed, since their reports still count.
  working = db.last_worked.all()
    .to_list()
    .map(((id, serial)) => { WorkingReport { serial, route: tree.route_to(db, id) } })

  complaints = db.complaints.all_by(it => it.live).to_list().map(((serial, complaint)) => {
    grouping.Complaint {
      serial,
      room: complaint.room,
      route: tree.devices_above(db, complaint.room),
    }
  })

  Situation { places, routes, outages: grouping.group(complaints, working), working }
}

// Returns the device that an outage is blamed on, or else its room.
pub fn blamed_place(outage: Outage) -> Int { outage.device?.last() else outage.oldest.room }

// Returns the ids from the top of the tree down to a place.
pub fn Situation.route(self, id: Int) -> read List<Int> {
  @routes.get(id) else panic("every place has a route")
}

// Returns the serials of the live complaints in a room, or in all the rooms below a device.
fn Situation.complaints_at(self, id: Int) -> List<Int> {
  var serials = List<Int>()
  for outage in @outages {
    for complaint in outage.complaints {
      if complaint.room == id or complaint.route.has(id) { serials.push(complaint.serial) }
    }
  }

  serials
}

pub fn Situation.status(self, db: State, id: Int, now: Moment) -> Status {
  if not db.live_complaints_in(id).is_empty() { return :down }
  if @outages.any(outage => blamed_place(outage) == id) { return :down }
  if @outages.any(outage => @route(id).has(blamed_place(outage))) { return :at_risk }

  serial = last_good_news(db, id) else return :quiet
  news = db.entry(serial)
  is_newest = @complaints_at(id).all(complaint => complaint < serial)
  if not is_newest or now - news.at >= good_news_lasts { return :quiet }
  if news.event is :working { :working } else { :repaired }
}

// Returns the serial of a place's last working report, or of a later repair that closed its last
// complaint.
fn last_good_news(db: State, id: Int) -> Int? {
  last_closed = db.complaints.all_by(it => it.closings).under(id).reversed().limit(1).values()
  repair =
    last_closed.filter_map(it => it.closed_by).first_where(it => db.entry(it).event is :repair(_))
  [repair, db.last_worked.get(id)].filter_map(serial => serial).max()
}
