// The first screen, with every outage and the diagram.
import icons { Icon }
import ../../src/account
import ../../src/board { Board }
import ./diagram { Diagram }
import ./layout { Shell }
import ./outage_card { OutageCard }

view BoardScreen() at "/" in Shell {
  live overview = await Server.board.overview()
  live me = await Server.account.me()

  <title>"{headline(@overview)} · One Thread"</title>
  if @overview.tiles.is_empty() {
    <NothingRecorded is_technician={@me.is_technician}/>
  } else {
    <main class="board">
      <div class="stack">
        <Outages overview={@overview}/>
      </div>
      <section class="stack">
        <h2>"The network"</h2>
        <Diagram board={@overview}/>
      </section>
    </main>
  }
}

fn headline(overview: Board) -> Text {
  if overview.outages.is_empty() { return "No outages" }
  rooms = overview.outages.sum(outage => outage.rooms_down.size).with_noun("room", "rooms")
  "{overview.outages.size.with_noun("outage", "outages")}, {rooms} down"
}

view Outages(overview: Board) {
  <section class="stack">
    <h1>{headline(overview)}</h1>
    if overview.outages.is_empty() {
      <p class="alert success"><Icon name={icons.circle_check}/>"Nobody has an open complaint."</p>
    }
    for outage in overview.outages { <OutageCard outage={outage}/> }
  </section>
}

view NothingRecorded(is_technician: Bool) {
  <main class="flow narrow">
    <div class="empty">
      <Icon name={icons.network}/>
      <h1>"The network hasn't been recorded yet."</h1>
      if is_technician {
        <p>"Add the school's switches and rooms, and teachers can start to report."</p>
        <a class="button primary" href="/network">"Record the network"</a>
      } else {
        <p>"Once a technician has added your room, you can report on it here."</p>
      }
    </div>
  </main>
}
