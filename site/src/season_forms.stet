// The forms with which a host starts a season, and changes one.
import editing { Draft }
import router
import ../../share/lengths { max_title_length }
import ../../share/season { max_tournaments }
import ../../src/account
import ../../src/season_hosting
import ../../src/seasons { Terms }
import ./host_forms { FormButtons, FormScreen }
import ./layout { Field, Shell }

view NewSeason() at "/new-season" in Shell {
  live is_host = await Server.account.is_staff()
  var draft = Draft<Terms>.blank().preset((edit new) => new.counted.set(5))

  <FormScreen
    title="Start a season"
    is_allowed={@is_host}
    refusal="Only a host can start a season. An admin can make you one."
  >
    <form
      class="card"
      edits={edit @draft}
      key={1}
      on.submit={
        id = await Server.season_hosting.start(form)
        router.push("/seasons/{id}")
      }
    >
      <TermsFields draft={edit @draft} is_fixed={false}/>
      <FormButtons submit="Start the season" cancel_to="/"/>
    </form>
  </FormScreen>
}

view EditSeason(id: Text) at "/seasons/{id}/edit" in Shell {
  live shown = await Server.seasons.one(id)
  var draft = Draft.of(@shown.listing.terms)

  // If a tournament closes while this is open, the field that locks goes back to what's saved.
  task keep_fixed_number {
    run while @shown.is_fixed

    @draft.counted.set(@shown.listing.terms.counted)
  }

  <FormScreen
    title="Edit the season"
    is_allowed={@shown.may_run}
    refusal="Only its host or an admin can edit a season, and only until it finishes."
  >
    <form
      class="card"
      edits={edit @draft}
      key={id}
      on.submit={
        await Server.season_hosting.update(id, form)
        router.push("/seasons/{id}")
      }
    >
      <TermsFields draft={edit @draft} is_fixed={@shown.is_fixed}/>
      <FormButtons submit="Save" cancel_to="/seasons/{id}"/>
    </form>
  </FormScreen>
}

view TermsFields(edit draft: Draft<Terms>, is_fixed: Bool) {
  hint = if is_fixed {
    "One of its tournaments has closed, so this is fixed."
  } else {
    "From 1 to {max_tournaments}. You can change this until its first tournament closes."
  }

  <Field label="Title" value={edit @draft.title} required maxlength={max_title_length}/>
  <Field
    label="How many of each player's best results count"
    hint={hint}
    type="number"
    value={edit @draft.counted}
    required
    disabled={is_fixed}
  />
}
