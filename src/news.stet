// Which of the technicians' posts a card shows. Each is on the card's place or above it, and a
// `route` has those places, from the top down.
import ./state { State }
import ./timeline { Post }

pub data News {
  latest: Post?,       // The latest update or repair.
  kept_update: Post?,  // An update that's still shown after repairs further up.
}

// This is long enough for a notice of planned work.
const notice_lasts = 168h

// An outage or a recovery has what was posted since it began.
pub fn for_outage(db: State, route: [Int], began: Moment) -> News {
  choose(db, route, Scope { updates_since: began, repairs_since: began, has_complaint: true })
}

// A room has what was posted in the past week, or since the outage that it's in or below began. But
// a repair from before that outage would read as if this one were over.
pub fn for_room(db: State, route: [Int], began: Moment?, has_complaint: Bool, now: Moment) -> News {
  updates_since = min(now - notice_lasts, began else now)
  choose(db, route, Scope { updates_since, repairs_since: began else updates_since, has_complaint })
}

data Scope { updates_since: Moment, repairs_since: Moment, has_complaint: Bool }

fn choose(db: State, route: [Int], scope: Scope) -> News {
  latest = newest_post(db, route) else return News { latest: none, kept_update: none }
  is_repair = db.entry(latest).event is :repair(_)
  since = if is_repair { scope.repairs_since } else { scope.updates_since }
  may_keep = is_repair and scope.has_complaint
  News {
    latest: post_since(db, latest, since),
    kept_update: if may_keep { kept_update(db, route, scope.updates_since) } else { none },
  }
}

// A repair further up may have nothing to do with a card that's still down. So this returns the
// newest update on a route, if the repairs that have followed it were all above its place.
fn kept_update(db: State, route: [Int], since: Moment) -> Post? {
  update = try route
    .flat_map(id => db.log.all_with_key(it => it.updates, id).reversed().limit(1).keys())
    .max()
  depth = route.find(db.entry(update).place) else panic("it was found on the route")
  if newest_post(db, route[depth..]) == update { post_since(db, update, since) } else { none }
}

fn newest_post(db: State, places: [Int]) -> Int? {
  places.flat_map(id => db.log.all_with_key(it => it.news, id).reversed().limit(1).keys()).max()
}

fn post_since(db: State, serial: Int, since: Moment) -> Post? {
  if db.entry(serial).at >= since { timeline.post(db, serial) } else { none }
}
