// The club's tournaments.
import icons { Icon }
import widgets/relative_time { RelativeTime }
import ../../src/account
import ../../src/tournaments { Overview }
import ./layout { Shell }

view Home() at "/" in Shell {
  live is_host = await Server.account.is_staff()
  live open = await Server.tournaments.open()

  <title>"Tournaments"</title>
  <main class="flow">
    <header>
      <h1>"Open for entries"</h1>
      if @is_host {
        <a class="button primary" href="/new-tournament">
          <Icon name={icons.plus}/>"Host a tournament"
        </a>
      }
    </header>
    if @open.is_empty() {
      <p class="empty">
        <span>
          "Nothing is open just now. Meanwhile, "
          <a href="/workshop">"build a strategy"</a>
          " and try it against the classics."
        </span>
      </p>
    }
    <ul class="cards open">
      for shown in @open key shown.listing.id { <OpenCard shown={shown}/> }
    </ul>
  </main>
}

view OpenCard(shown: Overview) {
  details = shown.listing.details

  <li class="card">
    <h3><a class="card-link" href="/tournaments/{shown.listing.id}">{details.title}</a></h3>
    <p class="muted">
      "Hosted by {shown.host}"
      if details.closes_at is some(deadline) { " · Closes " <RelativeTime at={deadline}/> }
    </p>
    <p class="blurb">{details.blurb}</p>
    <dl class="stats">
      <div><dt>"Entries"</dt><dd>{shown.listing.entry_count}</dd></div>
      <div><dt>"Rounds"</dt><dd>"2 × {details.game.rounds}"</dd></div>
      <div><dt>"Misheard"</dt><dd>"{details.game.percent_misheard}%"</dd></div>
    </dl>
    if shown.has_entered {
      <span class="badge success"><Icon name={icons.check}/>"You've entered"</span>
    } else {
      <span class="badge primary">"You haven't entered yet"</span>
    }
  </li>
}
