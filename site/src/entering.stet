// Entering a strategy, from a tournament's screen or from the strategy's own.
import calls
import icons { Icon }
import widgets/dialog
import widgets/toasts
import ../../share/entry_source { is_table_kept, is_up_to_date }
import ../../src/entries { OwnEntry }
import ../../src/strategies { SavedStrategy }
import ../../src/tournaments { Listing }
import ./entry_table { EnteredTable, Preview }

// A player's own entry in an open tournament, and the way to make or replace it.
pub view EntryCard(listing: Listing, entry: OwnEntry?, mine: List<SavedStrategy>) {
  <div class="card stack entry">
    if entry is some(entered) {
      <Entered tournament_id={listing.id} entry={entered} mine={mine}/>
    } else {
      <h3>"Enter a strategy"</h3>
      <p class="muted">
        "Nobody else sees its table, not even the host. You can replace or withdraw it until closing."
      </p>
    }
    if mine.is_empty() {
      <a class="button primary" href="/workshop">"Build a strategy"</a>
    } else {
      <Chooser listing={listing} entry={entry} mine={mine}/>
    }
  </div>
}

view Entered(tournament_id: Text, entry: OwnEntry, mine: List<SavedStrategy>) {
  live decision = calls.deciding_on(entry)  // decisions.stet says why this isn't `confirming`.
  live source = mine.first_where(it => it.id == entry.strategy_id)?.strategy

  <div class="row">
    <h3>"You've entered {entry.strategy.name}"</h3>
    <button
      class="small end"
      on.click={
        is_safe = is_table_kept(entry.strategy, @source)
        warning = "The entered version will be lost unless you copy it to your workshop first. "
        if await dialog.confirm(
          "Withdraw {entry.strategy.name}?",
          detail: "{if is_safe { "" } else { warning }}You can enter again until closing.",
          accept: "Withdraw it",
          is_destructive: not is_safe,
        ) {
          await Server.entries.withdraw(tournament_id, @decision.seen, only_if_kept: is_safe)
        }
      }
    >
      "Withdraw"
    </button>
  </div>
  <EnteredTable entry={entry}/>
  if @source is none {
    <p class="alert">
      "You've deleted this from your workshop, but it still plays as it's shown here."
    </p>
  } else if not is_up_to_date(entry.strategy, @source) {
    <p class="alert warning">
      "You've changed it in your workshop since. This older version plays unless you update your entry."
    </p>
  }
}

view Chooser(listing: Listing, entry: OwnEntry?, mine: List<SavedStrategy>) {
  var picked_id: Text? = none
  live chosen =
    mine.first_where(it => it.id == (@picked_id else entry?.strategy_id else "")) else mine[0]

  if entry is none { <Preview rows={@chosen.strategy.rows}/> }
  <div class="row">
    <select aria-label="Strategy to enter" value={@chosen.id} on.change={@picked_id = value}>
      for saved in mine { <option value={saved.id}>{saved.strategy.name}</option> }
    </select>
    <EnterButton key={@chosen.id} listing={listing} entry={entry} chosen={@chosen} class="primary"/>
    <a class="end" href="/workshop/{@chosen.id}">"Open it in the workshop"</a>
  </div>
}

view EnterButton(listing: Listing, entry: OwnEntry?, chosen: SavedStrategy, ...button) {
  live game_shown = calls.deciding_on(listing.details.game)
  live choice = calls.deciding_on(chosen)
  live replacing = calls.deciding_on(entry)
  is_entered = entry is some(entered)
    and entered.strategy_id == chosen.id
    and is_up_to_date(entered.strategy, chosen.strategy)

  if is_entered {
    <span class="badge success"><Icon name={icons.check}/>"Entered"</span>
  } else {
    <button
      on.click={
        await Server.entries.enter(listing.id, @game_shown.seen, @choice.seen, @replacing.seen)
        toasts.show("{chosen.strategy.name} is entered in {listing.details.title}.", kind: :success)
      }
      ...
    >
      match entry {
        none => "Enter"
        some(entered) if entered.strategy_id == chosen.id => "Update entry"
        some(_) => "Enter instead"
      }
    </button>
  }
}

// The open tournaments, for the screen on which a strategy is edited.
pub view EnterElsewhere(open: List<Listing>, saved: SavedStrategy, is_saved: Bool) {
  <div class="card stack">
    <h3>"Open tournaments"</h3>
    if not is_saved { <p class="muted">"Save your changes to enter them."</p> }
    <ul class="list tournaments">
      for listing in open {
        <TournamentRow listing={listing} saved={saved} is_saved={is_saved}/>
      }
    </ul>
  </div>
}

view TournamentRow(listing: Listing, saved: SavedStrategy, is_saved: Bool) {
  live loaded = Server.entries.mine(listing.id)

  <li>
    <div>
      <a href="/tournaments/{listing.id}">{listing.details.title}</a>
      if @loaded is some(some(entry)) {
        if entry.strategy_id != saved.id {
          <small>"You've entered {entry.strategy.name}."</small>
        } else if not is_up_to_date(entry.strategy, saved.strategy) {
          <small class="warning">"An older version is entered."</small>
        }
      }
    </div>
    if is_saved and @loaded is some(entry) {
      <EnterButton listing={listing} entry={entry} chosen={saved} class="small"/>
    }
  </li>
}
