// The screen for one device or room, which is its outage's thread while it's blamed.
import icons { Icon }
import ../../src/account
import ../../src/thread { Thread }
import ./diagram { Diagram }
import ./handbook_card { HandbookCard }
import ./layout { PlaceIcon, Shell }
import ./outage_card { OutageCard, RecoveryCard }
import ./posts { Timeline }
import ./room_card { Room }
import ./status { StatusBadge }
import ./technician_tools { TechnicianTools }

view ThreadScreen(id: Int, before: Int? = none) at "/places/{id}" in Shell {
  live shown = await Server.thread.of(id, before)
  live me = await Server.account.me()
  live outages = @shown.branch.outages
  live recoveries = @shown.branch.recoveries

  // A device's own cards are above the tools, except that a recovery follows every other outage.
  live first_recovery: Int? = if @outages.all(outage => outage.id == id) { id } else { none }

  <title>"{@shown.place.name} · One Thread"</title>
  <main class="board">
    <Heading shown={@shown}/>
    <div class="stack">
      if @shown.room is some(room) {
        <Room room={room}/>
      } else if @outages.is_empty() and @recoveries.is_empty() {
        <p class="alert success">
          <Icon name={icons.circle_check}/>"No outage touches this device."
        </p>
      } else {
        for outage in @outages if outage.id == id { <OutageCard outage={outage}/> }
        for recovery in @recoveries if recovery.id == @first_recovery {
          <RecoveryCard recovery={recovery} is_technician={@me.is_technician}/>
        }
      }
      if @me.is_technician {
        <TechnicianTools shown={@shown}/>
        <HandbookCard place={id}/>
      }
      if @shown.room is none {
        for outage in @outages if outage.id != id { <OutageCard outage={outage}/> }
        for recovery in @recoveries if recovery.id != @first_recovery {
          <RecoveryCard recovery={recovery} is_technician={@me.is_technician}/>
        }
      }
    </div>
    <div class="stack">
      if @shown.room is none {
        <Diagram board={@shown.branch} top={id}/>
      } else {
        for outage in @outages { <OutageCard outage={outage}/> }
        for recovery in @recoveries {
          <RecoveryCard recovery={recovery} is_technician={@me.is_technician}/>
        }
      }
      <Posts shown={@shown} is_first_page={before is none}/>
    </div>
  </main>
}

view Heading(shown: Thread) {
  live place = shown.place

  <header class="place-heading">
    <nav aria-label="What it's connected through">
      <a href="/">"Board"</a>
      for device in shown.above {
        <Icon name={icons.chevron_right}/>
        <a href="/places/{device.id}">{device.name}</a>
      }
    </nav>
    <div class="row">
      <h1><PlaceIcon kind={@place.kind}/>{@place.name}</h1>
      <StatusBadge status={@place.status} kind={@place.kind}/>
      <span class="muted">{@place.location}</span>
    </div>
  </header>
}

view Posts(shown: Thread, is_first_page: Bool) {
  live id = shown.place.id

  <section class="card stack">
    <h2>"Thread"</h2>
    if shown.posts.is_empty() {
      <p class="empty">"Nothing has been reported or posted here."</p>
    }
    <Timeline posts={shown.posts}/>
    if shown.older is not none or not is_first_page {
      <nav class="row" aria-label="Pages of the thread">
        if not is_first_page { <a href="/places/{@id}">"Newest"</a> }
        if shown.older is some(older) {
          <a class="end" href="/places/{@id}?before={older}">"Older"</a>
        }
      </nav>
    }
  </section>
}
