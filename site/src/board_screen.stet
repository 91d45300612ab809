// The first screen.
import ../../src/network
import ./layout { Layout }

view BoardScreen() at "/" in Layout {
  live places = await Server.network.places()

  <header>
    <h1>"Board"</h1>
    <button on.click={Server.sign_out("/")}>"Sign out"</button>
  </header>
  if @places.is_empty() { <p class="empty">"The network hasn't been recorded yet."</p> }
  <ul class="list">
    for place in @places { <li>{place.details.name}</li> }
  </ul>
}
