// The tree of devices and rooms, which technicians record.
import extra/text_order
import server/backend { User }
import ./access
import ./state { State }

pub type PlaceKind = state.PlaceKind
pub type PlaceName = state.PlaceName
pub type Location = state.Location

pub data Details { name: PlaceName, location: Location = "", parent: Int? }
pub data ListedPlace { key id: Int, kind: PlaceKind, details: Details }

fn Details.new(place: state.Place) -> Details {
  Details { name: place.name, location: place.location, parent: place.parent }
}

// Lists the whole network by name, with Room 9 before Room 10.
export query places(user: User, db: State) -> List<ListedPlace> {
  var listed = access.places(db, user)
    .map((id, place) => ListedPlace { id, kind: place.kind, details: Details(place) })
  text_order.sort_by(edit listed, place => place.details.name)
  listed
}
