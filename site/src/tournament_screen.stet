// One tournament, which shows its entries until closing and its results afterwards.
import icons { Icon }
import locale
import router
import widgets/relative_time { RelativeTime }
import ../../src/entries
import ../../src/hosting
import ../../src/results
import ../../src/strategies
import ../../src/tournaments { Listing, Overview }
import ./decisions
import ./entering { EntryCard }
import ./entrants { Entrants }
import ./entry_table { LockedEntry }
import ./game_card { GameCard }
import ./layout { Shell }
import ./outcome { Results }

view TournamentScreen(id: Text) at "/tournaments/{id}" in Shell {
  live shown = await Server.tournaments.one(id)
  live entry = await Server.entries.mine(id)
  live entrants = await Server.entries.entrants(id)
  live mine = await Server.strategies.mine()
  live outcome = await Server.results.outcome(id)
  live details = @shown.listing.details

  <title>{@details.title}</title>
  <main class="flow">
    <header>
      <hgroup>
        <h1>{@details.title}</h1>
        <p>"Hosted by {@shown.host} · " <Closing shown={@shown}/></p>
        if @shown.season is some(season) {
          <p class="season">
            "Part of the season " <a href="/seasons/{season.id}">{season.title}</a>
          </p>
        }
      </hgroup>
      if @shown.may_run { <HostControls listing={@shown.listing}/> }
    </header>
    if not @details.blurb.is_blank() { <p class="blurb">{@details.blurb}</p> }
    if @outcome is some(outcome) {
      <Results
        id={id}
        outcome={outcome}
        played={@details.game}
        entry={@entry}
        is_in_season={@shown.season is not none}
      />
    } else if @shown.closed_at is not none {
      <p class="alert">
        "The entries are locked. The results will appear here once the matches have been played."
      </p>
      <div class="halves">
        if @entry is some(entry) { <LockedEntry entry={entry}/> }
        <GameCard shown={@details.game}/>
      </div>
      <Entrants entrants={@entrants}/>
    } else {
      <div class="halves">
        <EntryCard listing={@shown.listing} entry={@entry} mine={@mine}/>
        <GameCard shown={@details.game}/>
      </div>
      <Entrants entrants={@entrants}/>
    }
  </main>
}

view Closing(shown: Overview) {
  if shown.closed_at is some(closed_at) {
    "Closed {locale.date_time(closed_at)}"
  } else if shown.listing.details.closes_at is some(deadline) {
    "Closes " <RelativeTime at={deadline}/> " ({locale.date_time(deadline)})"
  } else {
    "Open until the host closes it"
  }
}

view HostControls(listing: Listing) {
  live decision = decisions.confirming(listing)

  <div class="row">
    <a class="button ghost" href="/tournaments/{listing.id}/edit">
      <Icon name={icons.pencil}/>"Edit"
    </a>
    <button
      class="ghost"
      on.click={
        detail = "It's removed with its {entry_count(listing)}. Players keep their strategies."
        question = "Call off {listing.details.title}?"
        if await @decision.ask(question, detail, "Call it off", is_destructive: true)
            is some(seen) {
          await Server.hosting.call_off(seen)
          router.push("/")
        }
      }
    >
      <Icon name={icons.ban}/>"Call off"
    </button>
    <button
      disabled={listing.entry_count < 2}
      on.click={
        detail =
          "Its {entry_count(listing)} lock, and every one meets every other. This can't be undone."
        if await @decision.ask("Close {listing.details.title} now?", detail, "Close it")
            is some(seen) {
          await Server.hosting.close(seen)
        }
      }
    >
      <Icon name={icons.swords}/>"Close and play"
    </button>
  </div>
}

pub fn entry_count(listing: Listing) -> Text { listing.entry_count.with_noun("entry", "entries") }
