// What a tournament's screen shows once it has closed.
import icons { Icon }
import locale
import ../../share/game { Game, is_enough_to_play }
import ../../share/mishearing { Pattern }
import ../../share/pair { Side }
import ../../src/entries { OwnEntry }
import ../../src/results { Outcome, Standing }
import ./entry_table { LockedEntry }
import ./game_card { GameCard }
import ./head_to_head { HeadToHead }
import ./standings { Podium, Standings }
import ./wording { ordinal }

pub view Results(id: Text, outcome: Outcome, played: Game, entry: OwnEntry?, is_in_season: Bool) {
  standings = outcome.standings

  if not is_enough_to_play(standings.size) {
    <p class="empty">"It closed with fewer than two entries, so no matches were played."</p>
    if entry is some(entered) { <LockedEntry entry={entered}/> }
  } else {
    <Podium standings={standings}/>
    <WorstFeud id={id} standings={standings}/>
    <Standings standings={standings} played={played} is_in_season={is_in_season}/>
    if standings.first_where(it => it.contestant.is_me) is some(mine) and entry is some(entered) {
      <MyMatches id={id} mine={mine} standings={standings} entry={entered}/>
    }
    <HeadToHead id={id} standings={standings}/>
  }
  <section>
    <h2>"What everyone faced"</h2>
    <div class="halves">
      <GameCard shown={played}/>
      if played.percent_misheard > 0 { <PatternCard pattern={outcome.pattern}/> }
    </div>
  </section>
}

// The match with the longest feud that a mishearing set off, and that feud's length.
fn match_with_worst_feud(standings: [Standing]) -> (Standing, Standing, Int)? {
  var worst: (Standing, Standing, Int)? = none
  for i, one in standings {
    for other in standings[i + 1..] {
      length = one.bouts[other.contestant.number]?.longest_misunderstanding else 0
      if length > (worst?.2 else 0) { worst = (copy one, copy other, length) }
    }
  }

  worst
}

view WorstFeud(id: Text, standings: List<Standing>) {
  (one, other, length) = match_with_worst_feud(standings) else return

  <p class="worst-feud">
    <Icon name={icons.ear_off}/>
    <span>
      "The longest misunderstanding had {one.contestant.player} and {other.contestant.player} feuding for {length} rounds. "
      <a href="/tournaments/{id}/matches/{one.contestant.number}/{other.contestant.number}?worst=true">
        "Watch it"
      </a>
    </span>
  </p>
}

view MyMatches(id: Text, mine: Standing, standings: List<Standing>, entry: OwnEntry) {
  <section>
    <h2>"You came {ordinal(mine.rank)} of {standings.size}"</h2>
    <div class="halves">
      <ul class="list my-matches">
        for theirs in standings key theirs.contestant.number {
          opponent = theirs.contestant
          bout = mine.bouts[opponent.number] else continue
          reply = theirs.bouts[mine.contestant.number] else continue
          <li>
            <div>
              <a href="/tournaments/{id}/matches/{mine.contestant.number}/{opponent.number}">
                "Against {opponent.player}"
              </a>
              <small>
                "{opponent.strategy_name} · {bout.feud_count.with_noun("feud", "feuds")}"
              </small>
            </div>
            <span class="number"><b>{bout.points}</b> "–{reply.points}"</span>
          </li>
        }
      </ul>
      <LockedEntry entry={entry}/>
    </div>
  </section>
}

view PatternCard(pattern: Pattern) {
  <div class="card stack">
    <h3>"The mishearings"</h3>
    <p class="muted">
      "These were drawn at closing, and every pairing faced them. The two sides swap for the second leg."
    </p>
    for side in Side.all {
      rounds = List.filled_by(pattern.size, i => i).filter(i => pattern[i].of(side))
      <div class="pattern">
        <svg viewBox="0 0 {pattern.size} 1" preserveAspectRatio="none" aria-hidden="true">
          for round in rounds { <rect x={round} width="1" height="1"/> }
        </svg>
        <small>{who_mishears(side, rounds)}</small>
      </div>
    }
  </div>
}

fn who_mishears(side: Side, rounds: [Int]) -> Text {
  who = if side is :left { "One side" } else { "The other" }
  if rounds.is_empty() { return "{who} hears everything right." }
  noun = if rounds.size == 1 { "round" } else { "rounds" }
  "{who} mishears in {noun} {locale.list(rounds.map(round => "{round + 1}"))}."
}
