// The forms with which a host starts a tournament, and changes one.
import editing { Draft }
import router
import ../../share/game { Game, Payoffs }
import ../../share/lengths { max_blurb_length, max_title_length }
import ../../src/account
import ../../src/hosting
import ../../src/seasons
import ../../src/tournaments { Details }
import ./game_card
import ./host_forms { FormButtons, FormScreen }
import ./layout { Field, Shell }

table Preset | title: Str  | payoffs: Payoffs {
  dilemma    | "Dilemma"   | game.dilemma
  stag_hunt  | "Stag hunt" | Payoffs { both_share: 5, both_grab: 2, grabber: 3, sharer: 0 }
  chicken    | "Chicken"   | Payoffs { both_share: 3, both_grab: 0, grabber: 5, sharer: 1 }
}

view NewTournament(season: Text = "") at "/new-tournament" in Shell {
  live is_host = await Server.account.is_staff()
  live my_seasons = await Server.seasons.run_by_me()
  var draft = Draft<Details>.blank().preset((edit new) => new.game.set(game.usual))
  var picked_id = season
  live chosen = @my_seasons.first_where(it => it.id == @picked_id)

  <FormScreen
    title="Host a tournament"
    is_allowed={@is_host}
    refusal="Only a host can start a tournament. An admin can make you one."
  >
    <form
      class="card"
      edits={edit @draft}
      key={1}
      on.submit={
        id = await Server.hosting.start(form, season_id: @chosen?.id)
        router.push("/tournaments/{id}")
      }
    >
      if not @my_seasons.is_empty() {
        <label>
          "Season"
          <select value={@chosen?.id else ""} on.change={@picked_id = value}>
            <option value="">"No season"</option>
            for choice in @my_seasons { <option value={choice.id}>{choice.title}</option> }
          </select>
        </label>
      }
      <DetailsFields draft={edit @draft} is_game_fixed={false}/>
      if @chosen is none and not @picked_id.is_empty() {
        <p class="alert" role="status">
          "The season that you chose can't take another tournament, so this one will be in no season."
        </p>
      }
      <FormButtons submit="Open for entries" cancel_to="/"/>
    </form>
  </FormScreen>
}

view EditTournament(id: Text) at "/tournaments/{id}/edit" in Shell {
  live shown = await Server.tournaments.one(id)
  live is_game_fixed = @shown.listing.entry_count > 0
  var draft = Draft.of(@shown.listing.details)

  // If someone enters while this is open, the fields that lock go back to what's saved.
  task keep_fixed_game {
    run while @is_game_fixed

    @draft.game.set(@shown.listing.details.game)
  }

  <FormScreen
    title="Edit the tournament"
    is_allowed={@shown.may_run}
    refusal="Only its host or an admin can edit a tournament, and only until it closes."
  >
    <form
      class="card"
      edits={edit @draft}
      key={id}
      on.submit={
        await Server.hosting.update(id, form)
        router.push("/tournaments/{id}")
      }
    >
      <DetailsFields draft={edit @draft} is_game_fixed={@is_game_fixed}/>
      <FormButtons submit="Save" cancel_to="/tournaments/{id}"/>
    </form>
  </FormScreen>
}

view DetailsFields(edit draft: Draft<Details>, is_game_fixed: Bool) {
  <Field label="Title" value={edit @draft.title} required maxlength={max_title_length}/>
  <label>
    "A word to the players (optional)"
    <textarea value={edit @draft.blurb} maxlength={max_blurb_length}></textarea>
  </label>
  <Field
    label="Closing time (optional)"
    hint="In your own time zone. If you leave it blank, entries stay open until you close them."
    type="datetime-local"
    value={edit @draft.closes_at}
  />
  <fieldset disabled={is_game_fixed}>
    <legend>"The game"</legend>
    if is_game_fixed {
      <p class="alert">"Someone has entered, so the game is fixed."</p>
    } else {
      <p class="muted">"You can change this until the first player enters."</p>
    }
    <PayoffFields draft={edit @draft.game.payoffs}/>
    <LengthAndNoise draft={edit @draft.game}/>
  </fieldset>
}

view PayoffFields(edit draft: Draft<Payoffs>) {
  <div class="segmented" role="group" aria-label="Well-known payoffs">
    for preset in Preset.all {
      <button
        type="button"
        aria-pressed={@draft.value() == preset.payoffs}
        on.click={@draft.set(preset.payoffs)}
      >
        {preset.title}
      </button>
    }
  </div>
  <div class="pairs">
    <Field label="Both share: each gets" type="number" value={edit @draft.both_share} required/>
    <Field label="Both grab: each gets" type="number" value={edit @draft.both_grab} required/>
    <Field label="One grabs: the grabber gets" type="number" value={edit @draft.grabber} required/>
    <Field label="One grabs: the sharer gets" type="number" value={edit @draft.sharer} required/>
  </div>
  if @draft.value() is some(payoffs) { <p class="muted">{game_card.temptation(payoffs)}</p> }
}

view LengthAndNoise(edit draft: Draft<Game>) {
  <div class="pairs">
    <Field label="Rounds in each leg" type="number" value={edit @draft.rounds} required/>
    <Field label="Moves misheard (%)" type="number" value={edit @draft.percent_misheard} required/>
  </div>
  if @draft.value() is some(chosen) {
    <p class="muted">"Misheard: {game_card.misheard(chosen)}."</p>
  }
}
