// The network as a tree of boxes and cables. It's made of nested lists, so that it rearranges
// itself on a phone, and a screen reader can walk it.
import ../../src/board { Board, Status, Tile }
import ./layout { PlaceIcon }
import ./status { StatusIcon, status_words }

// Draws the branch that starts at `top`, or else the whole network.
pub view Diagram(board: Board, top: Int? = none) {
  live by_parent = group_by_parent(board.tiles)
  live tops =
    board.tiles.filter(tile => if top is none { tile.above.is_empty() } else { top == tile.id })

  <figure class="card diagram" aria-label="Network diagram">
    <ul class="tops">
      for device in @tops {
        <Branch device={device} board={board} by_parent={@by_parent}/>
      }
    </ul>
    <figcaption>
      for status in Status.all {
        <span class="key toned" data-status={status.name}>
          <StatusIcon status={status}/>
          {status_words(status, :room)}
        </span>
      }
    </figcaption>
  </figure>
}

fn group_by_parent(tiles: [Tile]) -> Map<Int, List<Tile>> {
  var by_parent = Map<Int, List<Tile>>()
  for tile in tiles {
    if tile.above.last() is some(parent) { by_parent.get_or_insert(parent, []).push(tile) }
  }

  by_parent
}

view Branch(device: Tile, board: Board, by_parent: Map<Int, List<Tile>>) {
  live below: List<Tile> = by_parent.get(device.id) else []
  live rooms = @below.filter(tile => tile.kind is :room)

  <li>
    <div class="branch" class.blamed={device.status is :down} data-name={device.name}>
      <DeviceBox
        device={device}
        complaints={board.outages.first_where(it => it.id == device.id)?.complaint_count}
      />
      <ul class="cables">
        if not @rooms.is_empty() {
          <li class="rooms">
            for room in @rooms { <RoomChip room={room}/> }
          </li>
        }
        for next in @below if next.kind is :device {
          <Branch device={next} board={board} by_parent={by_parent}/>
        }
      </ul>
    </div>
  </li>
}

view DeviceBox(device: Tile, complaints: Int?) {
  live words = status_words(device.status, :device)

  <a
    class="device"
    href="/places/{device.id}"
    data-status={device.status.name}
    aria-label="{device.name}: {@words}"
  >
    <PlaceIcon kind={:device}/>
    <span>
      <b>{device.name}</b>
      <small>
        if complaints is some(count) {
          {count.with_noun("complaint", "complaints")}
        } else {
          {device.location}
        }
      </small>
    </span>
    if device.status is not :quiet { <StatusIcon status={device.status}/> }
  </a>
}

view RoomChip(room: Tile) {
  live words = status_words(room.status, :room)

  <a
    class="room toned"
    href="/places/{room.id}"
    data-status={room.status.name}
    aria-label="{room.name}: {@words}"
  >
    <StatusIcon status={room.status}/>
    {room.name}
  </a>
}
