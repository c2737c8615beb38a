// Asking a host to confirm something that can't be undone.
//
// Withdrawing an entry and deleting a strategy don't use this. A host's confirmation says how
// things stand, as with the number of entries, and other people keep changing that. A player's only
// names the strategy, and just the screen shows its table, which nobody else can change. So those
// two go by what the screen showed, and a change from another device refuses the first try.
import calls { Seen }
import widgets/dialog

// A decision that goes by how `shown` stood when its confirmation was opened. `calls.deciding_on`
// goes by when the screen was, which doesn't suit one that stays open all evening.
pub helper confirming<T: Owned + Copy + Equal>(shown: T) {
  var change_count = 0

  // The server can't see a change that has since been undone.
  task count_changes {
    restart on shown

    @change_count += 1
  }

  // Returns what the server should check is still so, or none if they say no.
  pub fn ask(title: Str, detail: Str, accept: Str, is_destructive: Bool = false) -> Seen<T>? {
    // allow(unchecked-edit): the question itself says how things stand
    (seen, count_when_asked) = (Seen.of(shown), copy @change_count)
    if not await dialog.confirm(
      title,
      detail: detail,
      accept: accept,
      is_destructive: is_destructive,
    ) {
      return none
    }

    if @change_count != count_when_asked {
      fail calls.invalid(
        "That wasn't saved, because this has changed since you opened it. Please check it and try again."
      )
    }

    seen
  }
}
