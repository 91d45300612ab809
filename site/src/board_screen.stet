// The first screen, with every outage and the diagram.
import icons { Icon }
import ../../src/account
import ../../src/board { Board }
import ../../src/rooms
import ./diagram { Diagram }
import ./late_complaints { Opening, held_opening }
import ./layout { Shell }
import ./mark_repaired { Positions }
import ./outage_card { Cards, Group, Reader }
import ./own_rooms { OwnRooms }

view BoardScreen() at "/" in Shell {
  live overview = await Server.board.overview()
  live own = await Server.rooms.mine()
  live me = await Server.account.me()
  live opening = held_opening(Opening { screen: :board, seen: @overview.position })
  live positions = Positions { loaded: @opening.current.seen, drawn: @overview.position }

  <title>"{headline(@overview)} · One Thread"</title>
  if @overview.tiles.is_empty() {
    <NothingRecorded is_technician={@me.is_technician}/>
  } else {
    <main class="board">
      // A technician has come to see what's broken, and a teacher to report on a room.
      <div class="stack">
        if @me.is_technician {
          <Outages overview={@overview} reader={:technician_at_board(@positions)}/>
        }
        <OwnRooms own={@own} tiles={@overview.tiles}/>
      </div>
      <div class="stack">
        if not @me.is_technician { <Outages overview={@overview} reader={:teacher}/> }
        <section class="stack">
          <h2>"The network"</h2>
          <Diagram board={@overview}/>
        </section>
      </div>
    </main>
  }
}

fn headline(overview: Board) -> Text {
  count = overview.outages.size + overview.recoveries.size
  if count == 0 { return "No outages" }
  outages = count.with_noun("outage", "outages")
  down = overview.outages.sum(outage => outage.rooms_down.size)
  waiting = overview.recoveries.sum(recovery => recovery.rooms.size)
  if down == 0 {
    return "{outages}, {waiting.with_noun("room", "rooms")} to check again"
  }

  to_check: Text = if waiting == 0 { "" } else { ", {waiting} to check again" }
  "{outages}, {down.with_noun("room", "rooms")} down{to_check}"
}

view Outages(overview: Board, reader: Reader) {
  <section class="stack">
    <h1>{headline(overview)}</h1>
    if overview.outages.is_empty() and overview.recoveries.is_empty() {
      <p class="alert success"><Icon name={icons.circle_check}/>"Nobody has an open complaint."</p>
    } else {
      <div class="outages">
        <Cards group={Group.of(overview)} reader={reader}/>
      </div>
    }
  </section>
}

view NothingRecorded(is_technician: Bool) {
  <main class="flow narrow">
    <div class="empty">
      <Icon name={icons.network}/>
      <h1>"The network hasn't been recorded yet."</h1>
      if is_technician {
        <p>"Add the school's switches and rooms, and teachers can start to report."</p>
        <a class="button primary" href="/network">"Record the network"</a>
      } else {
        <p>"Once a technician has added your room, you can report on it here."</p>
      }
    </div>
  </main>
}
