// The tournaments that are open.
import ../../src/tournaments
import ./layout { Shell }

view Home() at "/" in Shell {
  live open = await Server.tournaments.open()

  <title>"Tournaments"</title>
  <main class="flow">
    <h1>"Tournaments"</h1>
    <ul class="list">
      for shown in @open key shown.listing.id { <li>{shown.listing.details.title}</li> }
    </ul>
  </main>
}
