// What the screens share.
import icons { Icon }
import router
import widgets/dialog
import widgets/toasts
import ../../src/account
import ../../src/network { PlaceKind }
import ../../src/people
import ./double_press
import ./sign_in { SignInAgain }

// Goes around every screen.
pub view Layout(children: view()) {
  <title>"One Thread per Outage"</title>
  if Server.session_ended { <SignInAgain/> }

  // An invisible screen keeps its typing and its scroll position.
  <div class.signed-out={Server.session_ended}>children()</div>

  // The last title wins, and the screen's may be private.
  if Server.session_ended { <title>"Sign in again"</title> }
}

// Frames what someone sees before they're in, or in place of a screen that was refused.
pub view Doorway(children: view()) {
  <main class="doorway">
    <div class="pitch">
      <Icon name={icons.network}/>
      <strong>"One Thread per Outage"</strong>
      <p class="muted">"Say whether your room's network works, and follow the repair."</p>
    </div>
    children()
  </main>
}

// Goes around the screens that need an account.
pub view Shell(children: view()) in Layout {
  live me = await Server.account.me()
  live section = router.segments().first() else ""

  task live { await Server.follow_changes() }

  <div class="shell">
    <header>
      <a class="brand" href="/"><Icon name={icons.network}/>"One Thread"</a>
      <nav>
        <a href="/" aria-current={if @section == "" { "page" }}>
          <Icon name={icons.activity}/>
          "Board"
        </a>
        <a href="/repairs" aria-current={if @section == "repairs" { "page" }}>
          <Icon name={icons.wrench}/>
          "Repairs"
        </a>
        if @me.is_technician {
          <a href="/network" aria-current={if @section == "network" { "page" }}>
            <Icon name={icons.cable}/>
            "Network"
          </a>
          <a href="/people" aria-label="People" aria-current={if @section == "people" { "page" }}>
            <Icon name={icons.users}/>
            "People"
            <WaitingBadge/>
          </a>
        }
      </nav>
      <div class="row">
        <a class="own-name" href="/account">{@me.name}</a>
        <button
          class="ghost small"
          on.click={
            double_press.guard()
            Server.sign_out("/")
          }
        >
          "Sign out"
        </button>
      </div>
    </header>
    children()
  </div>
  <dialog.ConfirmDialog/>
  <toasts.ToastList/>
}

view WaitingBadge() {
  live waiting = Server.people.waiting_count()

  if @waiting is some(count) and count > 0 {
    <span class="badge waiting" title="Waiting to be let in">{count}</span>
  }
}

// An input and its label. If what's typed is refused, Stet puts the reason after the label, inside
// the div.
pub view Field(label: Str, ...input) {<div><label>{label} <input .../></label></div>}

pub view PlaceIcon(kind: PlaceKind) {
  <Icon name={if kind is :device { icons.server } else { icons.door_open }}/>
}
