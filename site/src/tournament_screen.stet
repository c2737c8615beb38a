// One tournament, which shows its entries until closing and its results afterwards.
import locale
import widgets/relative_time { RelativeTime }
import ../../src/entries
import ../../src/results
import ../../src/strategies
import ../../src/tournaments { Overview }
import ./entering { EntryCard }
import ./entrants { Entrants }
import ./entry_table { LockedEntry }
import ./game_card { GameCard }
import ./layout { Shell }
import ./outcome { Results }
import ./tournament_controls { TournamentControls }

view TournamentScreen(id: Text) at "/tournaments/{id}" in Shell {
  live shown = await Server.tournaments.one(id)
  live entry = await Server.entries.mine(id)
  live entrants = await Server.entries.entrants(id)
  live mine = await Server.strategies.mine()
  live outcome = await Server.results.outcome(id)
  live details = @shown.listing.details

  <title>{@details.title}</title>
  <main class="flow">
    <header>
      <hgroup>
        <h1>{@details.title}</h1>
        <p>"Hosted by {@shown.host} · " <Closing shown={@shown}/></p>
        if @shown.season is some(season) {
          <p class="season">
            "Part of the season " <a href="/seasons/{season.id}">{season.title}</a>
          </p>
        }
      </hgroup>
      if @shown.may_run { <TournamentControls listing={@shown.listing}/> }
    </header>
    if not @details.blurb.is_blank() { <p class="blurb">{@details.blurb}</p> }
    if @outcome is some(outcome) {
      <Results
        id={id}
        outcome={outcome}
        played={@details.game}
        entry={@entry}
        is_in_season={@shown.season is not none}
      />
    } else if @shown.closed_at is not none {
      <p class="alert">
        "The entries are locked. The results will appear here once the matches have been played."
      </p>
      <div class="halves">
        if @entry is some(entry) { <LockedEntry entry={entry}/> }
        <GameCard shown={@details.game}/>
      </div>
      <Entrants entrants={@entrants}/>
    } else {
      <div class="halves">
        <EntryCard listing={@shown.listing} entry={@entry} mine={@mine}/>
        <GameCard shown={@details.game}/>
      </div>
      <Entrants entrants={@entrants}/>
    }
  </main>
}

view Closing(shown: Overview) {
  if shown.closed_at is some(closed_at) {
    "Closed {locale.date_time(closed_at)}"
  } else if shown.listing.details.closes_at is some(deadline) {
    "Closes " <RelativeTime at={deadline}/> " ({locale.date_time(deadline)})"
  } else {
    "Open until the host closes it"
  }
}
