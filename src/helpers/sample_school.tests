// The school that "Load a sample school" records, which src/sample.stet lays out, and the ids of
// some of its places. They mean nothing in the small school.
import server/scenarios { TestClient }
import ../sample
import ./accounts { invited }

pub const core_switch = 1
pub const main_office = 2
pub const main_building = 4
pub const library = 5
pub const first_floor = 7
pub const room_101 = 8
pub const room_102 = 9
pub const room_103 = 10
pub const room_104 = 11
pub const second_floor = 12
pub const room_201 = 13
pub const room_202 = 14
pub const science_wing = 17
pub const biology = 18
pub const lab_a = 22
pub const art_studio = 25
pub const gym = 27

// Returns Tom, the technician who loaded it, and the teachers Ann and Bo.
pub fn load_sample() -> (TestClient, TestClient, TestClient) {
  (tom, _) = invited("Tom", :technician)
  tom.send(Server.sample.load())
  (tom, invited("Ann").0, invited("Bo").0)
}
