// What the server says, has saved or has mailed, in a form that's easy to compare.
import server/scenarios { Checkpoint, TestClient, stored_rows, wait }
import ../board { Link, Status }
import ../log { Position }
import ../thread

// Returns each outage as what's blamed, its number of complaints and their rooms. The
// recoveries follow, each with its device and its rooms.
pub fn outages(client: TestClient) -> List<Text> {
  board = client.send(Server.board.overview())
  board.outages.map(it => "{it.name} ({it.complaint_count}): {names(it.rooms_down)}")
    + board.recoveries.map(it => "{it.name} (waiting): {names(it.rooms)}")
}

fn names(links: [Link]) -> Text { links.map(it => it.name).join(", ") }

pub fn with_status(client: TestClient, status: Status) -> Text {
  tiles = client.send(Server.board.overview()).tiles
  tiles.filter(tile => tile.status == status).map(tile => tile.name).join(", ")
}

pub fn all_rooms(client: TestClient) -> List<Int> {
  client.send(Server.board.overview()).tiles.filter(it => it.kind is :room).map(it => it.id)
}

// Returns the complaints that a room's card has now.
pub fn on_card(client: TestClient, room: Int) -> List<Position> {
  copy (client.send(Server.thread.of(room, none)).room else panic("not a room")).complaints
}

// Returns the position that each repair was sent with. The page also leaves late complaints out of
// those that it asks to close, so a wrong position wouldn't show on the board.
pub fn positions_sent() -> List<Int> {
  stored_rows("log").filter_map(row => (try row.value.cut_text(`{"repair":`).1).cut('}').0.to_int())
}

// Returns the rooms that each mail to someone links to. Every link has to be a room's.
pub fn mails_to(name: Str, since: Checkpoint) -> List<List<Int>> {
  wait(10s)
  since.outgoing_calls("MAIL {name}@example.com").map(sent => {
    links = sent.body.lines().filter(line => line.contains("://"))
    links.map(
      link => link.strip_prefix("https://app.example/places/")?.to_int() else panic("{link}")
    )
  })
}

pub fn mail_count(since: Checkpoint) -> Int {
  wait(10s)
  since.outgoing_calls("MAIL ").size
}
