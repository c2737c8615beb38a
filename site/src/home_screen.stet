// The club's tournaments.
import icons { Icon }
import locale
import widgets/relative_time { RelativeTime }
import ../../src/account
import ../../src/results { Finished }
import ../../src/tournaments { Listing, Overview }
import ./entering { EnteredBadge }
import ./layout { Shell }
import ./standings { ordinal }
import ./tournament_screen { entry_count }

view Home(before: Text? = none) at "/" in Shell {
  live is_host = await Server.account.is_staff()
  live open = await Server.tournaments.open()
  live awaiting = await Server.tournaments.awaiting_results()
  live finished = await Server.results.finished(before)

  <title>"Tournaments"</title>
  <main class="flow">
    <header>
      <h1>"Open for entries"</h1>
      if @is_host {
        <a class="button primary" href="/new-tournament">
          <Icon name={icons.plus}/>"Host a tournament"
        </a>
      }
    </header>
    if @open.is_empty() {
      <p class="empty">
        <span>
          "Nothing is open just now. Meanwhile, "
          <a href="/workshop">"build a strategy"</a>
          " and try it against the classics."
        </span>
      </p>
    }
    <ul class="cards open">
      for shown in @open key shown.listing.id { <OpenCard shown={shown}/> }
    </ul>
    <section>
      <h2>"Results"</h2>
      if @finished.items.is_empty() and @awaiting.is_empty() {
        <p class="empty">"Standings and replays appear here when a tournament closes."</p>
      }
      <ul class="list finished">
        for shown in @awaiting key shown.listing.id { <AwaitingRow shown={shown}/> }
        for past in @finished.items key past.listing.id { <FinishedRow past={past}/> }
      </ul>
      <nav class="row">
        if before is not none { <a href="/">"Latest results"</a> }
        if @finished.next is some(next) {
          <a href="/?before={next}" class="end">"Older results"</a>
        }
      </nav>
    </section>
  </main>
}

view OpenCard(shown: Overview) {
  details = shown.listing.details

  <li class="card">
    <h3><a class="card-link" href="/tournaments/{shown.listing.id}">{details.title}</a></h3>
    <p class="muted">
      "Hosted by {shown.host}"
      if details.closes_at is some(deadline) { " · Closes " <RelativeTime at={deadline}/> }
    </p>
    <p class="blurb">{details.blurb}</p>
    <dl class="stats">
      <div><dt>"Entries"</dt><dd>{shown.listing.entry_count}</dd></div>
      <div><dt>"Rounds"</dt><dd>"2 × {details.game.rounds}"</dd></div>
      <div><dt>"Misheard"</dt><dd>"{details.game.percent_misheard}%"</dd></div>
    </dl>
    <EnteredBadge shown={shown}/>
  </li>
}

view ClosedHeading(listing: Listing, closed_at: Moment) {
  <div>
    <a href="/tournaments/{listing.id}">{listing.details.title}</a>
    <small>"{locale.moment_date(closed_at)} · {entry_count(listing)}"</small>
  </div>
}

view AwaitingRow(shown: Overview) {
  closed_at = shown.closed_at else panic("only a closed tournament awaits its results")

  <li>
    <ClosedHeading listing={shown.listing} closed_at={closed_at}/>
    <span class="muted">"Waiting for results"</span>
  </li>
}

view FinishedRow(past: Finished) {
  <li>
    <ClosedHeading listing={past.listing} closed_at={past.closed_at}/>
    if past.listing.entry_count < 2 {
      <span class="muted">"No matches were played"</span>
    } else {
      <span class="winners"><Icon name={icons.trophy}/>{who_won(past)}</span>
      if past.my_rank is some(rank) {
        <span class="badge primary">"You came {ordinal(rank)}"</span>
      }
    }
  </li>
}

fn who_won(past: Finished) -> Text {
  match past.winners {
    [winner] => "{winner.player} won with {winner.strategy_name}"
    [one, other] => "{one.player} and {other.player} tied"
    else => "{past.winners.size} players tied"
  }
}
