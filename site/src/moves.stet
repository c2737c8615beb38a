// How a move is drawn. A share is round and a grab is a diamond, so color isn't needed to tell them
// apart.
import ../../share/strategy { Move }

pub view Token(move: Move, ...span) {<span class="token {move.name}" ...></span>}

pub view MoveLabel(move: Move) {
  <span class="move-label"><Token move={move}/>{move.title}</span>
}
