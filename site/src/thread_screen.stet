// The screen for one device or room, which is its outage's thread while it's blamed.
import icons { Icon }
import ../../src/account
import ../../src/thread { Thread }
import ./diagram { Diagram }
import ./handbook_card { HandbookCard }
import ./layout { PlaceIcon, Shell }
import ./outage_card { Cards, Group, Reader }
import ./posts { Timeline }
import ./room_card { Room }
import ./status { StatusBadge }
import ./technician_tools { TechnicianTools }

view ThreadScreen(id: Int, before: Int? = none) at "/places/{id}" in Shell {
  live shown = await Server.thread.of(id, before)
  live me = await Server.account.me()
  live reader: Reader = if @me.is_technician { :technician_at_place } else { :teacher }
  live cards = arrange(@shown)

  <title>"{@shown.place.name} · One Thread"</title>
  <main class="board">
    <Heading shown={@shown}/>
    <div class="stack">
      if @shown.room is some(room) {
        <Room room={room}/>
      } else if @shown.branch.outages.is_empty() and @shown.branch.recoveries.is_empty() {
        <p class="alert success">
          <Icon name={icons.circle_check}/>"No outage touches this device."
        </p>
      }
      <Cards group={@cards.above_tools} reader={@reader}/>
      if @me.is_technician {
        <TechnicianTools shown={@shown}/>
        <HandbookCard place={id}/>
      }
      <Cards group={@cards.below_tools} reader={@reader}/>
    </div>
    <div class="stack">
      if @shown.room is none { <Diagram board={@shown.branch} top={id}/> }
      <Cards group={@cards.other_column} reader={@reader}/>
      <Posts shown={@shown} is_first_page={before is none}/>
    </div>
  </main>
}

data Arrangement {
  above_tools: Group = Group {},
  below_tools: Group = Group {},
  other_column: Group = Group {},
}

// A room's screen has all of its cards in the other column. A device's own are above the tools and
// the rest are below, except that a recovery follows every outage.
fn arrange(shown: Thread) -> Arrangement {
  (id, all) = (shown.place.id, Group.of(shown.branch))
  if shown.room is not none { return Arrangement { other_column: all } }

  (own, others) = (all.filter(place => place == id), all.filter(place => place != id))
  if others.outages.is_empty() { return Arrangement { above_tools: own, below_tools: others } }
  Arrangement {
    above_tools: Group { outages: own.outages },
    below_tools: Group { outages: others.outages, recoveries: all.recoveries },
  }
}

view Heading(shown: Thread) {
  live place = shown.place

  <header class="place-heading">
    <nav aria-label="What it's connected through">
      <a href="/">"Board"</a>
      for device in shown.above {
        <Icon name={icons.chevron_right}/>
        <a href="/places/{device.id}">{device.name}</a>
      }
    </nav>
    <div class="row">
      <h1><PlaceIcon kind={@place.kind}/>{@place.name}</h1>
      <StatusBadge status={@place.status} kind={@place.kind}/>
      <span class="muted">{@place.location}</span>
    </div>
  </header>
}

view Posts(shown: Thread, is_first_page: Bool) {
  live id = shown.place.id

  <section class="card stack">
    <h2>"Thread"</h2>
    if shown.posts.is_empty() {
      <p class="empty">"Nothing has been reported or posted here."</p>
    }
    <Timeline posts={shown.posts}/>
    if shown.older is not none or not is_first_page {
      <nav class="row" aria-label="Pages of the thread">
        if not is_first_page { <a href="/places/{@id}">"Newest"</a> }
        if shown.older is some(older) {
          <a class="end" href="/places/{@id}?before={older}">"Older"</a>
        }
      </nav>
    }
  </section>
}
