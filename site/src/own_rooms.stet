// The top of the board, with the rooms that this person has chosen.
import text_search
import widgets/combobox
import ../../src/board { Tile }
import ../../src/rooms { RoomCard }
import ./double_press
import ./room_card { Room }

pub view OwnRooms(own: List<RoomCard>, tiles: List<Tile>) {
  var typed = ""
  live others = tiles.filter(tile => tile.kind is :room and not own.any(room => room.id == tile.id))
  live matches = @others.filter(tile => text_search.contains(tile.name, @typed))
  live prompt = if own.is_empty() { "Which room are you in?" } else { "Add another room" }

  fn add(room: Int) {
    searched = @typed
    double_press.guard()
    await Server.rooms.set_mine(room, true)
    if @typed == searched { @typed = "" }
  }

  <section class="stack">
    <h2>"Your rooms"</h2>
    if own.is_empty() {
      <p class="muted">"Choose a room to say that it's down or working, and to see its updates."</p>
    }
    for room in own { <Room room={room}/> }
    <combobox.Combobox
      aria-label={@prompt}
      placeholder={@prompt}
      text={@typed}
      options={@matches}
      mode={:auto_highlight}
      no_options="No other room has that name."
      on.input={@typed = value}
      on.pick={await add(value.id)}
    >
      view row(tile) { {tile.name} }
    </combobox.Combobox>
  </section>
}
