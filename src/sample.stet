// A made-up school, for trying the app before recording a real one.
import calls
import server/backend { Staff }
import ./access
import ./network { Details, Location, PlaceName }
import ./state { State }

export mutation load(staff: Staff, edit db: State) {
  if not access.places(db, staff.role).is_empty() {
    fail calls.invalid("The sample can only be loaded while the network is empty.")
  }

  core = add(edit db, none, "Core switch", "Server room", ["Main office", "Staff room"])
  main = add(edit db, core, "Main building", "Closet by the stairs", ["Library", "Cafeteria"])
  _ = add(edit db, main, "First floor", "Closet 1B", [
    "Room 101", "Room 102", "Room 103", "Room 104",
  ])
  _ = add(edit db, main, "Second floor", "Closet 2B", [
    "Room 201", "Room 202", "Room 203", "Room 204",
  ])
  science = add(edit db, core, "Science wing", "Prep room", ["Biology", "Chemistry", "Physics"])
  _ = add(edit db, science, "Computing suite", "Rack in Lab A", ["Lab A", "Lab B"])
  _ = add(edit db, core, "Arts and sports", "Backstage", ["Art studio", "Music room", "Gym"])
}

// Adds a device with its rooms, and returns its id.
fn add(
  edit db: State,
  parent: Int?,
  name: PlaceName,
  location: Location,
  rooms: [PlaceName],
) -> Int {
  id = network.add(edit db, :device, Details { name, location, parent })
  for room in rooms {
    _ = network.add(edit db, :room, Details { name: room, parent: id })
  }

  id
}
