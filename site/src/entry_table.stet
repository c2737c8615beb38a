// An entry's table, which only its owner is shown.
import ../../share/strategy { Rows }
import ../../src/entries { OwnEntry }
import ./copying { copy_to_workshop }
import ./diagram { Diagram }

// A player's own entry in a tournament that has closed.
pub view LockedEntry(entry: OwnEntry) {
  <div class="card stack locked">
    <h3>{entry.strategy.name}</h3>
    <EnteredTable entry={entry}/>
  </div>
}

// This may be the table's only copy, so it always comes with a way to get it back.
pub view EnteredTable(entry: OwnEntry) {
  <Preview rows={entry.strategy.rows}/>
  <div class="row">
    <small class="muted">"Still only you can see this."</small>
    <button class="small end" on.click={await copy_to_workshop(entry.strategy)}>
      "Copy to your workshop"
    </button>
  </div>
}

pub view Preview(rows: Rows) {
  <div class="preview"><Diagram rows={rows}/></div>
}
