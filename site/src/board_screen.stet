// The first screen.
import ../../src/network
import ./layout { Shell }

view BoardScreen() at "/" in Shell {
  live places = await Server.network.places()

  <main class="flow">
    <h1>"Board"</h1>
    if @places.is_empty() { <p class="empty">"The network hasn't been recorded yet."</p> }
    <ul class="list">
      for place in @places { <li>{place.details.name}</li> }
    </ul>
  </main>
}
