// An entry is a copy of a strategy, so that strategy may have changed since. There are two
// questions to ask about that. In both, `source` is the strategy as it's now saved in the workshop,
// or none if it has been deleted. Any other copy of it makes no difference.
import ./strategy { Strategy }

// Whether entering it again would change nothing. The standings show an entry's name, so renaming
// the strategy is a change.
pub fn is_up_to_date(entered: Strategy, source: read Strategy?) -> Bool { source == entered }

// Whether the entry can be withdrawn without losing its table. A new name loses nothing.
pub fn is_table_kept(entered: Strategy, source: read Strategy?) -> Bool {
  source?.rows == entered.rows
}
