// The buttons with which a host runs a season.
import calls
import icons { Icon }
import locale
import router
import ../../src/season_hosting
import ../../src/season_table { SeasonTable }
import ../../src/seasons { SeasonListing, SeasonOverview }
import ../../src/tournaments { Overview }
import ./decisions
import ./season_standings { leaders_of }
import ./wording { no_champion }

// The season as its host has seen it. The server refuses their decision unless it's still so.
//
// The table comes by a query of its own, and can lag behind the listing. They're told who would be
// champion from the table, so the results that they've seen are just those that it has columns for.
fn as_seen(listing: SeasonListing, standings: SeasonTable) -> SeasonListing {
  SeasonListing { ..listing, played_count: standings.tournaments.size }
}

// Finish is always offered, so that the server can say why it has to wait.
pub view SeasonControls(shown: SeasonOverview, standings: SeasonTable) {
  live listing = as_seen(shown.listing, standings)
  live decision = decisions.confirming(@listing)
  title = shown.listing.terms.title

  <div class="row">
    <a class="button ghost" href="/seasons/{shown.listing.id}/edit">
      <Icon name={icons.pencil}/>"Edit"
    </a>
    if not shown.is_fixed {
      <button
        class="ghost"
        on.click={
          detail = "Its tournaments stay open with their entries, in no season."
          if await @decision.ask("Delete {title}?", detail, "Delete it", is_destructive: true)
              is some(seen) {
            await Server.season_hosting.delete(seen)
            router.push("/")
          }
        }
      >
        <Icon name={icons.trash}/>"Delete"
      </button>
    }
    <button
      on.click={
        crowned = who_is_crowned(@listing, leaders_of(standings).map(it => it.player))
        detail = "{crowned} This can't be undone, and nothing can be added afterwards."
        if await @decision.ask("Finish {title}?", detail, "Finish it") is some(seen) {
          await Server.season_hosting.finish(seen)
        }
      }
    >
      <Icon name={icons.crown}/>"Finish the season"
    </button>
  </div>
}

fn who_is_crowned(listing: SeasonListing, leaders: [Text]) -> Text {
  match leaders {
    [] if listing.played_count > 0 and listing.played_count == listing.tournament_ids.size =>
      no_champion
    [] => "Whoever is first becomes champion."
    [leader] => "{leader} becomes champion."
    else => "{locale.list(leaders)} become joint champions."
  }
}

// Offers those of the open tournaments that this user may move here.
pub view PutIn(season_id: Text, open: List<Overview>) {
  var picked_id: Text? = none
  live choices = open.filter(it => may_move(it) and it.season?.id != season_id)
  live chosen = @choices.first_where(it => it.listing.id == @picked_id)

  if not @choices.is_empty() {
    <div class="row">
      <select
        aria-label="Tournament to put in"
        value={@chosen?.listing.id else ""}
        on.change={@picked_id = value}
      >
        <option value="">"Put in an open tournament…"</option>
        for choice in @choices key choice.listing.id {
          note = choice.season.map(it => " (now in {it.title})") else ""
          <option value={choice.listing.id}>"{choice.listing.details.title}{note}"</option>
        }
      </select>
      if @chosen is some(chosen) {
        <PutInButton key={chosen.listing.id} season_id={season_id} chosen={chosen}/>
      }
    </div>
  }
}

view PutInButton(season_id: Text, chosen: Overview) {
  live leaving = calls.deciding_on(chosen.season?.id)

  <button
    on.click={await Server.season_hosting.put_in(season_id, chosen.listing.id, @leaving.seen)}
  >
    if chosen.season is none { "Put it in" } else { "Move it here" }
  </button>
}

pub view TakeOut(shown: Overview) {
  if may_move(shown) and shown.season is some(held_by) {
    <button
      class="small"
      aria-label="Take out {shown.listing.details.title}"
      on.click={await Server.season_hosting.take_out(held_by.id, shown.listing.id)}
    >
      "Take out"
    </button>
  }
}

fn may_move(shown: Overview) -> Bool { shown.may_run and shown.season?.may_run != false }
