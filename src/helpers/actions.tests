// What people do, by calling the server with no page.
import calls { Edit, Seen }
import server/scenarios { TestClient }
import ../board
import ../log { Position }
import ../network { Details, PlaceName }
import ../posts
import ../recovery
import ../reports { Note }
import ../rooms
import ./answers { on_card }

// ## Teachers

pub fn say_down(client: TestClient, room: Int) -> Int { client.send(Server.reports.down(room, "")) }

pub fn say_all_down(client: TestClient, rooms: [Int]) {
  for room in rooms { _ = say_down(client, room) }
}

pub fn say_working(client: TestClient, room: Int) {
  client.send(Server.reports.working(room, on_card(client, room), ""))
}

// This needs the complaint's room to be among their own, as it is after they've made it.
pub fn take_back(client: TestClient, serial: Int) {
  shown = client.send(Server.rooms.mine()).filter_map(card => card.own_complaint)
  client.send(
    Server.reports.withdraw(
      shown.first_where(it => it.serial == serial) else panic("it isn't on a card")
    )
  )
}

pub fn keep_rooms(client: TestClient, rooms: [Int]) {
  for room in rooms { client.send(Server.rooms.set_mine(room, true)) }
}

// ## Technicians

pub fn post_repair(
  technician: TestClient,
  place: Int,
  seen_through: Int,
  chosen: List<Int>,
  note: Note = "",
) -> Int {
  // The time only matters after a restore, so one that's later than any scene will do.
  seen = Position { serial: seen_through, at: Moment.epoch() + 1_000_000h }
  technician.send(Server.posts.repair(place, seen, chosen, note))
}

// Returns the call that "Stop waiting" would make on the first recovery's card, without sending it.
pub fn stop_call(client: TestClient) -> calls.ExportCall<()> {
  card = copy client.send(Server.board.overview()).recoveries[0]
  Server.recovery.stop_waiting(card.id, card.position)
}

pub fn new_device(technician: TestClient, name: PlaceName, parent: Int?) -> Int {
  technician.send(Server.network.add_device(Details { name, parent }))
}

pub fn move(technician: TestClient, id: Int, parent: Int?) {
  was = technician.send(Server.network.branch(id)).details
  _ = technician.send(Server.network.update(id, Edit.of(was, Details { ..was, parent })))
}

pub fn rename_place(technician: TestClient, id: Int, name: PlaceName) {
  was = technician.send(Server.network.branch(id)).details
  _ = technician.send(Server.network.update(id, Edit.of(was, Details { ..was, name })))
}

pub fn remove_branch(technician: TestClient, id: Int) {
  technician.send(Server.network.remove(Seen.of(technician.send(Server.network.branch(id)))))
}
