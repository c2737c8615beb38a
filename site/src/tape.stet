// A leg at a glance, with a column for each round. The left side's moves are along the top.
import ../../share/feuds { Mishearing }
import ../../share/matches { Leg }
import ../../share/pair { Side }
import ../../share/play { Round }
import ./moves { Token }

// With `is_playing`, the rounds after `current` are still to come.
pub view Tape(leg: Leg, current: Int? = none, is_playing: Bool = false, on.pick: Int) {
  live causes = leg.feuds.flat_map(feud => feud.causes)

  // The slider and the list of feuds give the same facts to a screen reader or a keyboard.
  <div class="tape" aria-hidden="true">
    for i, round in leg.rounds key i {
      feud = copy leg.feuds.first_where(it => it.start <= i < it.end)
      <div
        class="round"
        role="presentation"
        class.feud={feud is not none}
        class.misunderstanding={feud?.is_misunderstanding() == true}
        class.opens={feud?.start == i}
        class.ends={feud?.end == i + 1}
        class.current={current == i}
        class.to-come={is_playing and i > (current else 0)}
        data-round="{i + 1}"
        on.click={on.pick(i)}
      >
        <span class="count">
          if i == 0 or (i + 1) % 5 == 0 or current == i { "{i + 1}" }
        </span>
        <span class="moves">
          for speaker in Side.all {
            // The ring goes round the move that was misheard.
            listener = speaker.other()
            <span
              class="cell {speaker.name}"
              class.misheard={round.turn(listener).mishears}
              class.cause={@causes.has(Mishearing { round: i, listener })}
            >
              <Token move={round.turn(speaker).move}/>
            </span>
          }
        </span>
      </div>
    }
  </div>
}

// A leg's moves in miniature.
pub view Ribbon(rounds: List<Round>) {
  <svg class="ribbon" viewBox="0 0 {rounds.size} 2" preserveAspectRatio="none" aria-hidden="true">
    for i, round in rounds key i {
      if round.left.move is :grab { <rect x={i} y="0" width="1" height="1"/> }
      if round.right.move is :grab { <rect x={i} y="1" width="1" height="1"/> }
    }
  </svg>
}

pub view TapeKey() {
  <ul class="key muted">
    <li><Token move={:share}/>"share"</li>
    <li><Token move={:grab}/>"grab"</li>
    <li><span class="sample misheard"></span>"misheard by the other side"</li>
    <li><span class="sample misheard cause"></span>"misheard, and set off a feud"</li>
    <li><span class="band misunderstanding"></span>"feud from a misunderstanding"</li>
    <li><span class="band"></span>"other feud"</li>
  </ul>
}
