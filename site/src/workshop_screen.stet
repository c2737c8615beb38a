// A player's own strategies.
import ../../src/strategies
import ./layout { Layout }

view Workshop() at "/" in Layout {
  live mine = await Server.strategies.mine()

  <h1>"Your workshop"</h1>
  <ul class="list">
    for saved in @mine { <li>{saved.strategy.name}</li> }
  </ul>
  <button on.click={Server.sign_out("/")}>"Sign out"</button>
}
