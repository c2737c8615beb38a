// The forms and buttons with which a host runs a season.
import calls
import editing { Draft }
import icons { Icon }
import locale
import router
import ../../share/season { max_tournaments }
import ../../src/account
import ../../src/season_hosting
import ../../src/seasons { SeasonListing, SeasonOverview, Terms }
import ../../src/tournaments { Overview }
import ./decisions
import ./layout { Field, Shell }

view NewSeason() at "/new-season" in Shell {
  live is_host = await Server.account.is_staff()
  var draft = Draft<Terms>.blank().preset((edit new) => new.counted.set(5))

  <title>"Start a season"</title>
  <main class="flow narrow">
    <h1>"Start a season"</h1>
    if @is_host {
      <form
        class="card"
        edits={edit @draft}
        key={1}
        on.submit={
          id = await Server.season_hosting.start(form)
          router.push("/seasons/{id}")
        }
      >
        <TermsFields draft={edit @draft} is_fixed={false}/>
        <footer>
          <button type="button" on.click={router.push("/")}>"Cancel"</button>
          <button class="primary">"Start the season"</button>
        </footer>
      </form>
    } else {
      <p class="alert">"Only a host can start a season. An admin can make you one."</p>
    }
  </main>
}

view EditSeason(id: Text) at "/seasons/{id}/edit" in Shell {
  live shown = await Server.seasons.one(id)
  var draft = Draft.of(@shown.listing.terms)

  // If a tournament closes while this is open, the field that locks goes back to what's saved.
  task keep_fixed_number {
    run while @shown.is_fixed

    @draft.counted.set(@shown.listing.terms.counted)
  }

  <title>"Edit the season"</title>
  <main class="flow narrow">
    <h1>"Edit the season"</h1>
    if @shown.may_run {
      <form
        class="card"
        edits={edit @draft}
        key={id}
        on.submit={
          await Server.season_hosting.update(id, form)
          router.push("/seasons/{id}")
        }
      >
        <TermsFields draft={edit @draft} is_fixed={@shown.is_fixed}/>
        <footer>
          <button type="button" on.click={router.push("/seasons/{id}")}>"Cancel"</button>
          <button class="primary">"Save"</button>
        </footer>
      </form>
    } else {
      <p class="alert">
        "Only its host or an admin can edit a season, and only until it finishes."
      </p>
    }
  </main>
}

view TermsFields(edit draft: Draft<Terms>, is_fixed: Bool) {
  hint = if is_fixed {
    "One of its tournaments has closed, so this is fixed."
  } else {
    "From 1 to {max_tournaments}. You can change this until its first tournament closes."
  }

  <Field label="Title" value={edit @draft.title} required maxlength="60"/>
  <Field
    label="How many of each player's best results count"
    hint={hint}
    type="number"
    value={edit @draft.counted}
    required
    disabled={is_fixed}
  />
}

// Finish is always offered, so that the server can say why it has to wait.
pub view SeasonControls(shown: SeasonOverview, leaders: List<Text>, column_count: Int) {
  // The leaders come from the table, which can lag behind the listing. So this counts its results.
  live listing = SeasonListing { ..shown.listing, played_count: column_count }
  live decision = decisions.confirming(@listing)
  title = shown.listing.terms.title

  <div class="row">
    <a class="button ghost" href="/seasons/{shown.listing.id}/edit">
      <Icon name={icons.pencil}/>"Edit"
    </a>
    if not shown.is_fixed {
      <button
        class="ghost"
        on.click={
          detail = "Its tournaments stay open with their entries, in no season."
          if await @decision.ask("Delete {title}?", detail, "Delete it", is_destructive: true)
              is some(seen) {
            await Server.season_hosting.delete(seen)
            router.push("/")
          }
        }
      >
        <Icon name={icons.trash}/>"Delete"
      </button>
    }
    <button
      on.click={
        crowned = who_is_crowned(@listing, leaders)
        detail = "{crowned} This can't be undone, and nothing can be added afterwards."
        if await @decision.ask("Finish {title}?", detail, "Finish it") is some(seen) {
          await Server.season_hosting.finish(seen)
        }
      }
    >
      <Icon name={icons.crown}/>"Finish the season"
    </button>
  </div>
}

pub const no_champion = "This season has no champion, since none of its tournaments gave points."

fn who_is_crowned(listing: SeasonListing, leaders: [Text]) -> Text {
  match leaders {
    [] if listing.played_count > 0 and listing.played_count == listing.tournament_ids.size =>
      no_champion
    [] => "Whoever is first becomes champion."
    [leader] => "{leader} becomes champion."
    else => "{locale.list(leaders)} become joint champions."
  }
}

// Offers those of the open tournaments that this user may move here.
pub view PutIn(season_id: Text, open: List<Overview>) {
  var picked_id: Text? = none
  live choices = open.filter(it => may_move(it) and it.season?.id != season_id)
  live chosen = @choices.first_where(it => it.listing.id == @picked_id)

  if not @choices.is_empty() {
    <div class="row">
      <select
        aria-label="Tournament to put in"
        value={@chosen?.listing.id else ""}
        on.change={@picked_id = value}
      >
        <option value="">"Put in an open tournament…"</option>
        for choice in @choices key choice.listing.id {
          note = choice.season.map(it => " (now in {it.title})") else ""
          <option value={choice.listing.id}>"{choice.listing.details.title}{note}"</option>
        }
      </select>
      if @chosen is some(chosen) {
        <PutInButton key={chosen.listing.id} season_id={season_id} chosen={chosen}/>
      }
    </div>
  }
}

view PutInButton(season_id: Text, chosen: Overview) {
  live leaving = calls.deciding_on(chosen.season?.id)

  <button
    on.click={await Server.season_hosting.put_in(season_id, chosen.listing.id, @leaving.seen)}
  >
    if chosen.season is none { "Put it in" } else { "Move it here" }
  </button>
}

pub view TakeOut(shown: Overview) {
  if may_move(shown) and shown.season is some(held_by) {
    <button
      class="small"
      aria-label="Take out {shown.listing.details.title}"
      on.click={await Server.season_hosting.take_out(held_by.id, shown.listing.id)}
    >
      "Take out"
    </button>
  }
}

fn may_move(shown: Overview) -> Bool { shown.may_run and shown.season?.may_run != false }
