// How to play. Visitors see it under the sign-in form, and players have a screen for it.
import ../../share/classics { copycat, forgiver }
import ../../share/game { dilemma }
import ../../share/matches { Leg }
import ../../share/pair { Pair }
import ../../share/season { max_tournaments }
import ../../share/strategy { Strategy, max_states }
import ./diagram { Diagram, DiagramKey }
import ./game_card { PayoffGrid }
import ./layout { Shell }
import ./tape { Tape, TapeKey }

view GuideScreen() at "/guide" in Shell {
  <title>"How to play"</title>
  <main class="flow">
    <h1>"How to play"</h1>
    <HowToPlay/>
  </main>
}

// Twenty rounds against Copycat, in which the sixth move from the top row is misheard.
fn example(against: Strategy) -> Leg {
  pattern = List.filled_by(20, round => Pair { left: false, right: round == 5 })
  matches.play_match(against.rows, copycat.rows, dilemma, pattern).first_leg
}

pub view HowToPlay() {
  <section class="halves">
    <div>
      <h2>"1. Share or grab"</h2>
      <p>
        "In each round, both sides choose at once. The host sets what each outcome pays, and these are the usual payoffs."
      </p>
      <p>
        "Grabbing is tempting, but you'll meet the same opponent again next round. The highest total over all of your matches wins, however many of them you lose."
      </p>
    </div>
    <div class="card"><PayoffGrid payoffs={dilemma}/></div>
  </section>
  <section class="halves">
    <div>
      <h2>"2. Build a strategy"</h2>
      <p>
        "A strategy is a table of up to {max_states} states. Each gives a move, and says which state comes next when it hears the opponent share or grab."
      </p>
      <p>
        "This is Copycat. It starts out friendly, and then does whatever it last heard. Nobody else ever sees your own table, not even the host."
      </p>
    </div>
    <div class="card stack"><Diagram rows={copycat.rows}/><DiagramKey/></div>
  </section>
  <section class="halves">
    <div>
      <h2>"3. Expect to be misheard"</h2>
      <p>
        "Some moves are heard as their opposites. You're paid for what was really played, but your strategy reacts to what it heard."
      </p>
      <p>
        "When both sides grab, and go two rounds or more without both sharing, that's a feud. Replays mark the mishearing behind it, if there was one."
      </p>
    </div>
    <div class="card stack">
      <p>"One slip, and two Copycats feud to the end."</p>
      <Tape leg={example(copycat)}/>
      <p>"Forgiver lets the same slip go."</p>
      <Tape leg={example(forgiver)}/>
      <TapeKey/>
    </div>
  </section>
  <section>
    <h2>"4. Meet everyone"</h2>
    <p>
      "Enter one strategy in a tournament, and change your mind as often as you like until it closes. Then the entries lock, and every one meets every other."
    </p>
    <p>
      "Luck is shared out evenly. One pattern of mishearings is drawn at closing, and every pairing plays it twice, swapping sides for the second leg. A match's score is the sum of the payoffs in both."
    </p>
  </section>
  <section id="seasons">
    <h2>"5. Play a season"</h2>
    <p>
      "One night's luck can sink a good strategy, so a season adds up as many as {max_tournaments} tournaments. In each you get 1 season point, plus 2 for each entrant with a lower total, plus 1 for each other entrant with the same total. So totals of 128, 78 and 60 earn 5, 3 and 1. A tournament with fewer than two entries gives no points and no win."
    </p>
    <p>
      "The host says how many of your best results count, and your season total is their sum. Equal totals go by the most wins. A win is any first place, even one that's shared or doesn't count. Whoever is first when the host finishes the season is its champion, jointly if they're level. A season that gave no points has no champion."
    </p>
  </section>
}
