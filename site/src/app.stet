// The page. Each screen is a view with an address, in one of the files that's imported here.
import calls { CallError }
import site
import ./layout { Doorway, Layout }
import ./account_screen
import ./board_screen
import ./double_press
import ./history_screen
import ./network_screen
import ./people_screen
import ./reset_screens
import ./sign_in { SignInForm }
import ./thread_screen

const config = site.Config {}

// Every handler that saves or signs out first guards its spot against a second press.
claim before Server.mutations() { double_press.guard called }
claim before Server.sign_out(_) { double_press.guard called }

// This takes a screen's place if there's no such address, or if a query that the screen awaits is
// refused.
view ErrorPage(error: CallError) at else in Layout {
  <Doorway>
    // If a session has just ended, the layout is already offering a sign-in.
    if error.kind is :signed_out and not Server.session_ended {
      <SignInForm/>
    } else if error.code == "waiting" {
      <WaitingCard/>
    } else {
      <div class="card stack">
        <h1>{error.message}</h1>
        <a href="/">"Go to the board"</a>
      </div>
    }
  </Doorway>
}

view WaitingCard() {
  task live { await Server.follow_changes() }

  <div class="card stack">
    <h1>"You're nearly in"</h1>
    <p>"Ask one of your school's technicians to let you in. The board will then open here."</p>
    <button
      on.click={
        double_press.guard()
        Server.sign_out("/")
      }
    >
      "Sign out"
    </button>
  </div>
}
