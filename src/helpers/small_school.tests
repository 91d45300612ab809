// A school that's small enough to keep in mind, and the ids of its places. They mean nothing in
// the sample school, so a file takes just one school's ids by name, and prefixes the other's.
//
//     Core ─┬─ Office
//           ├─ East ─── Gym
//           └─ West ─┬─ Room 9, Room 10
//                    └─ Annex ─── Lab
import server/scenarios { TestClient }
import ../network
import ./accounts { invited }
import ./actions { new_device }

pub const core = 1
pub const west = 2
pub const east = 3
pub const annex = 4
pub const office = 5
pub const room_9 = 6
pub const room_10 = 7
pub const gym = 8
pub const lab = 9

// Returns Tom, the technician who recorded it.
pub fn build_school() -> TestClient {
  (tom, _) = invited("tom", :technician)
  _ = new_device(tom, "Core", none)
  for (name, parent) in [("West", core), ("East", core), ("Annex", west)] {
    _ = new_device(tom, name, parent)
  }

  for (device, names) in [
    (core, "Office"),
    (west, "Room 9\nRoom 10"),
    (east, "Gym"),
    (annex, "Lab"),
  ] {
    tom.send(Server.network.add_rooms(device, names))
  }

  tom
}
