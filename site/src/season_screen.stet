// One season, with its table and the tournaments that are still to come.
import icons { Icon }
import locale
import widgets/relative_time { RelativeTime }
import ../../share/season { max_tournaments }
import ../../src/season_table
import ../../src/seasons { Terms }
import ../../src/tournaments { Overview }
import ./entrants { EnteredBadge }
import ./layout { Shell }
import ./season_controls { PutIn, SeasonControls, TakeOut }
import ./season_standings { Leaders, SeasonStandings, leaders_of }
import ./wording { no_champion }

view SeasonScreen(id: Text) at "/seasons/{id}" in Shell {
  live shown = await Server.seasons.one(id)
  live standings = await Server.season_table.one(id)
  live awaiting = await Server.tournaments.awaiting_results()
  live open = await Server.tournaments.open()
  live to_come = (@awaiting + @open).filter(it => it.season?.id == id)
  live leaders = leaders_of(@standings)
  live terms = @shown.listing.terms
  live is_full = @shown.listing.tournament_ids.size >= max_tournaments

  <title>{@terms.title}</title>
  <main class="flow">
    <header>
      <hgroup>
        <h1>{@terms.title}</h1>
        <p>
          "A season hosted by {@shown.host} · {what_counts(@terms)}"
          if @shown.finished_at is some(at) { " · Finished {locale.moment_date(at)}" }
        </p>
      </hgroup>
      if @shown.may_run { <SeasonControls shown={@shown} standings={@standings}/> }
    </header>
    if not @leaders.is_empty() {
      <p class="card first-place" class.champion={@shown.finished_at is not none}>
        <Leaders leaders={@leaders} is_finished={@shown.finished_at is not none}/>
      </p>
    } else if @shown.finished_at is not none {
      <p class="card first-place">{no_champion}</p>
    }
    <section>
      <hgroup>
        <h2>"The table"</h2>
        <p>
          "Each player is shown with their latest strategy. "
          "Results that don't count are struck out, and equal totals go by wins. "
          <span class="narrow-only">"The table scrolls sideways. "</span>
          <a href="/guide#seasons">"How points are given"</a>
        </p>
      </hgroup>
      if @standings.tournaments.is_empty() {
        <p class="empty">"The table appears here when its first tournament has been played."</p>
      } else {
        <SeasonStandings shown={@standings} is_finished={@shown.finished_at is not none}/>
      }
    </section>
    if @shown.finished_at is none {
      <section>
        <header>
          <h2>"Still to come"</h2>
          if @is_full {
            <span class="muted">"This season is full, with {max_tournaments} tournaments."</span>
          } else if @shown.may_run {
            <a class="button primary" href="/new-tournament?season={id}">
              <Icon name={icons.plus}/>"Host a tournament"
            </a>
          }
        </header>
        if @to_come.is_empty() {
          <p class="empty">"None of its tournaments is open just now."</p>
        }
        <ul class="list to-come">
          for tournament in @to_come key tournament.listing.id { <ToCome shown={tournament}/> }
        </ul>
        if @shown.may_run and not @is_full { <PutIn season_id={id} open={@open}/> }
      </section>
    }
  </main>
}

fn what_counts(terms: Terms) -> Text {
  if terms.counted == 1 {
    "Your best result counts"
  } else {
    "Your best {terms.counted} results count"
  }
}

view ToCome(shown: Overview) {
  details = shown.listing.details

  <li>
    <div>
      <a href="/tournaments/{shown.listing.id}">{details.title}</a>
      <small>
        if shown.closed_at is not none {
          "Waiting for results"
        } else if details.closes_at is some(deadline) {
          "Closes " <RelativeTime at={deadline}/>
        } else {
          "Open until the host closes it"
        }
      </small>
    </div>
    <EnteredBadge shown={shown}/>
    <TakeOut shown={shown}/>
  </li>
}
