// Where a player edits one strategy, and tries it out.
import calls
import drafts
import editing { Draft }
import icons { Icon }
import router
import widgets/dialog
import ../../share/lengths { max_strategy_name_length }
import ../../share/strategy { Strategy }
import ../../src/strategies { SavedStrategy }
import ../../src/tournaments
import ./copying { copy_to_workshop }
import ./diagram { Diagram, DiagramKey }
import ./entering { EnterElsewhere }
import ./layout { Field, Shell }
import ./leaving
import ./practice { Practice }
import ./state_fields { StateFields }

view EditorScreen(id: Text) at "/workshop/{id}" in Shell {
  live saved = await Server.strategies.one(id)
  live mine = await Server.strategies.mine()
  live open = await Server.tournaments.open()
  live listings = @open.map(it => it.listing)
  var draft = Draft.of(@saved.strategy)
  live rows = @draft.rows.value() else @saved.strategy.rows
  live shown = Strategy { name: @draft.name.value() else @saved.strategy.name, rows: @rows }
  live is_saved = @draft.value() == @saved.strategy

  task guard_unsaved_work {
    run while not @is_saved and not leaving.is_signing_out

    await leaving.guard_unsaved_table()
  }

  <title>{@saved.strategy.name}</title>
  <main class="flow">
    <Heading saved={@saved} shown={@shown}/>
    <div class="bench">
      <form
        class="card"
        edits={edit @draft}
        key={id}
        on.submit={await Server.strategies.update(id, form)}
      >
        <Field
          label="Name"
          hint="If you enter it, others see this name after closing. They never see the table."
          value={edit @draft.name}
          required
          maxlength={max_strategy_name_length}
        />
        <StateFields draft={edit @draft.rows} rows={@rows}/>
        <drafts.Autosave name="strategy"/>
        <footer>
          <span role="status" class="muted">
            if @is_saved { "Saved" } else { "Not saved yet" }
          </span>
          <button type="button" disabled={@is_saved} on.click={form.reset()}>"Undo changes"</button>
          <button class="primary" disabled={@is_saved}>"Save"</button>
        </footer>
      </form>
      <div class="stack">
        <figure class="card"><Diagram rows={@rows}/><DiagramKey/></figure>
        if not @listings.is_empty() {
          <EnterElsewhere open={@listings} saved={@saved} is_saved={@is_saved}/>
        }
      </div>
    </div>
    <Practice rows={@rows} others={@mine.filter(it => it.id != id)} open={@listings}/>
  </main>
}

// `shown` has any changes that haven't been saved.
view Heading(saved: SavedStrategy, shown: Strategy) {
  live decision = calls.deciding_on(saved)  // decisions.stet says why this isn't `confirming`.

  <header>
    <hgroup>
      <p><a href="/workshop">"Workshop"</a></p>
      <h1>{saved.strategy.name}</h1>
    </hgroup>
    <div class="row">
      <button class="ghost" on.click={await copy_to_workshop(shown)}>
        <Icon name={icons.copy_icon}/>"Make a copy"
      </button>
      <button
        class="ghost"
        on.click={
          detail = "If you've entered it in a tournament, that entry stays."
          if await dialog.confirm(
            "Delete {saved.strategy.name}?",
            detail: detail,
            accept: "Delete it",
            is_destructive: true,
          ) {
            await Server.strategies.delete(@decision.seen)
            router.push("/workshop")
          }
        }
      >
        <Icon name={icons.trash_2}/>"Delete"
      </button>
    </div>
  </header>
}
