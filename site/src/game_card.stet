// Shows the game that a tournament plays.
import ../../share/game { Game, Payoffs }
import ../../share/strategy { Move }
import ./moves { MoveLabel }

pub view GameCard(shown: Game) {
  <div class="card stack">
    <h3>"The game"</h3>
    <PayoffGrid payoffs={shown.payoffs}/>
    <p class="muted">{temptation(shown.payoffs)}</p>
    <dl class="facts">
      <div><dt>"Each match"</dt><dd>"2 legs of {shown.rounds} rounds"</dd></div>
      <div><dt>"Misheard"</dt><dd>{misheard(shown)}</dd></div>
    </dl>
  </div>
}

pub view PayoffGrid(payoffs: Payoffs) {
  <table class="payoffs">
    <thead>
      <tr>
        <td></td>
        for theirs in Move.all { <th scope="col">"They " <MoveLabel move={theirs}/></th> }
      </tr>
    </thead>
    <tbody>
      for mine in Move.all {
        <tr>
          <th scope="row">"You " <MoveLabel move={mine}/></th>
          for theirs in Move.all {
            <td class="you-{mine.name}">
              <b>"You get {payoffs.earned(mine, theirs)}"</b>
              <small>"They get {payoffs.earned(theirs, mine)}"</small>
            </td>
          }
        </tr>
      }
    </tbody>
  </table>
}

pub fn misheard(shown: Game) -> Text {
  if shown.percent_misheard == 0 { return "Nothing" }
  "{shown.percent_misheard}%, which is {shown.misheard_count()} of a leg's {shown.move_count()} moves"
}

pub fn temptation(payoffs: Payoffs) -> Text {
  when_grabbing_pays(
    against_share: payoffs.grabber > payoffs.both_share,
    against_grab: payoffs.both_grab > payoffs.sharer,
  )
}

table when_grabbing_pays(against_share: Bool, against_grab: Bool) -> Str {
  true  | true  => "In any one round, grabbing pays more than sharing."
  true  | false => "Grabbing pays more than sharing only when the other side shares."
  false | true  => "Grabbing pays more than sharing only when the other side grabs too."
  false | false => "Grabbing never pays more than sharing."
}
