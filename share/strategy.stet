// A strategy is a small table of states. Each gives a move, and the state that comes next.
import ./lengths { max_nickname_length, max_strategy_name_length }

pub table Move | title: Str | verb: Str | past: Str {
  share        | "Share"    | "shares"  | "shared"
  grab         | "Grab"     | "grabs"   | "grabbed"
}

pub fn Move.opposite(self) -> Move {
  if self is :share { :grab } else { :share }
}

pub const max_states = 8

// A state's position in its table. People know it by its letter.
pub type StateNumber = Int where 0 <= it < max_states

pub fn letter(number: StateNumber) -> Text { "{Char(u8('A') + u8(number))}" }

// A form shows the message that follows each `where`.
pub type Nickname = Text
  where it.char_count() <= max_nickname_length, "Keep a nickname to 12 characters."

pub data Row {
  move: Move,
  after_share: StateNumber,
  after_grab: StateNumber,
  nickname: Nickname = "",
}

// Play starts in the first row.
pub type Rows = List<Row>
  where 1 <= it.size <= max_states
      and it.all(row => row.after_share < it.size and row.after_grab < it.size),
    "A strategy has 1 to 8 states, and each has to lead to one of them."

pub type StrategyName = Text
  where not it.is_blank() and it.char_count() <= max_strategy_name_length,
    "Enter a name of up to 30 characters."

pub data Strategy { name: StrategyName, rows: Rows }

pub fn Row.next(self, heard: Move) -> StateNumber {
  if heard is :share { @after_share } else { @after_grab }
}
