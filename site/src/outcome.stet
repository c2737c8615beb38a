// What a tournament's screen shows once it has closed.
import ../../share/game { Game }
import ../../src/results { Outcome }
import ./game_card { GameCard }
import ./standings { Podium, Standings }

pub view Results(outcome: Outcome, played: Game) {
  if outcome.standings.size < 2 {
    <p class="empty">"It closed with fewer than two entries, so no matches were played."</p>
  } else {
    <Podium standings={outcome.standings}/>
    <Standings standings={outcome.standings} played={played}/>
  }
  <GameCard shown={played}/>
}
