// The club's tournaments and seasons.
import icons { Icon }
import locale
import widgets/relative_time { RelativeTime }
import ../../share/game { is_enough_to_play }
import ../../src/account
import ../../src/results { Finished }
import ../../src/season_table { SeasonSummary }
import ../../src/tournaments { Listing, Overview }
import ./entrants { EnteredBadge }
import ./layout { Shell }
import ./season_standings { Leaders }
import ./wording { entry_count, ordinal }

view Home(before: Text? = none) at "/" in Shell {
  live is_host = await Server.account.is_staff()
  live open = await Server.tournaments.open()
  live awaiting = await Server.tournaments.awaiting_results()
  live finished = await Server.results.finished(before)
  live running_seasons = await Server.season_table.running()
  live past_seasons = await Server.season_table.finished()

  <title>"Tournaments"</title>
  <main class="flow">
    <header>
      <h1>"Open for entries"</h1>
      if @is_host {
        <div class="row">
          <a class="button ghost" href="/new-season"><Icon name={icons.crown}/>"Start a season"</a>
          <a class="button primary" href="/new-tournament">
            <Icon name={icons.plus}/>"Host a tournament"
          </a>
        </div>
      }
    </header>
    if @open.is_empty() {
      <p class="empty">
        <span>
          "Nothing is open just now. Meanwhile, "
          <a href="/workshop">"build a strategy"</a>
          " and try it against the classics."
        </span>
      </p>
    }
    <ul class="cards open">
      for shown in @open key shown.listing.id { <OpenCard shown={shown}/> }
    </ul>
    <Seasons heading="Seasons" seasons={@running_seasons}/>
    <section>
      <h2>"Results"</h2>
      if @finished.items.is_empty() and @awaiting.is_empty() {
        <p class="empty">"Standings and replays appear here when a tournament closes."</p>
      }
      <ul class="list finished">
        for shown in @awaiting key shown.listing.id { <AwaitingRow shown={shown}/> }
        for past in @finished.items key past.listing.id { <FinishedRow past={past}/> }
      </ul>
      <nav class="row">
        if before is not none { <a href="/">"Latest results"</a> }
        if @finished.next is some(next) {
          <a href="/?before={next}" class="end">"Older results"</a>
        }
      </nav>
    </section>
    <Seasons heading="Champions" seasons={@past_seasons}/>
  </main>
}

view OpenCard(shown: Overview) {
  details = shown.listing.details

  <li class="card">
    <h3><a class="card-link" href="/tournaments/{shown.listing.id}">{details.title}</a></h3>
    <p class="muted">
      "Hosted by {shown.host}"
      if shown.season is some(season) { " · Part of {season.title}" }
      if details.closes_at is some(deadline) { " · Closes " <RelativeTime at={deadline}/> }
    </p>
    <p class="blurb">{details.blurb}</p>
    <dl class="stats">
      <div><dt>"Entries"</dt><dd>{shown.listing.entry_count}</dd></div>
      <div><dt>"Rounds"</dt><dd>"2 × {details.game.rounds}"</dd></div>
      <div><dt>"Misheard"</dt><dd>"{details.game.percent_misheard}%"</dd></div>
    </dl>
    <EnteredBadge shown={shown}/>
  </li>
}

view ClosedHeading(listing: Listing, closed_at: Moment) {
  <div>
    <a href="/tournaments/{listing.id}">{listing.details.title}</a>
    <small>"{locale.moment_date(closed_at)} · {entry_count(listing)}"</small>
  </div>
}

view AwaitingRow(shown: Overview) {
  closed_at = shown.closed_at else panic("only a closed tournament awaits its results")

  <li>
    <ClosedHeading listing={shown.listing} closed_at={closed_at}/>
    <span class="muted">"Waiting for results"</span>
  </li>
}

view FinishedRow(past: Finished) {
  <li>
    <ClosedHeading listing={past.listing} closed_at={past.closed_at}/>
    if not is_enough_to_play(past.listing.entry_count) {
      <span class="muted">"No matches were played"</span>
    } else {
      <span class="winners"><Icon name={icons.trophy}/>{who_won(past)}</span>
      if past.my_rank is some(rank) {
        <span class="badge primary">"You came {ordinal(rank)}"</span>
      }
    }
  </li>
}

fn who_won(past: Finished) -> Text {
  match past.winners {
    [winner] => "{winner.player} won with {winner.strategy_name}"
    [one, other] => "{one.player} and {other.player} tied"
    else => "{past.winners.size} players tied"
  }
}

view Seasons(heading: Str, seasons: List<SeasonSummary>) {
  if seasons.is_empty() { return }

  <section>
    <h2>{heading}</h2>
    <ul class="list seasons">
      for shown in seasons { <SeasonLine shown={shown}/> }
    </ul>
  </section>
}

view SeasonLine(shown: SeasonSummary) {
  is_finished = shown.finished_at is not none
  played = shown.played_count.with_noun("tournament", "tournaments")

  <li>
    <div>
      <a href="/seasons/{shown.id}">{shown.title}</a>
      <small>
        if shown.finished_at is some(at) {
          "{locale.moment_date(at)} · {played}"
        } else {
          "{played} so far"
        }
      </small>
    </div>
    <Leaders leaders={shown.leaders} is_finished={is_finished}/>
    if shown.my_place is some(place) {
      <span class="badge primary">
        if is_finished { "You came {ordinal(place)}" } else { "You're {ordinal(place)}" }
      </span>
    }
  </li>
}
