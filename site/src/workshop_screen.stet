// A player's own strategies.
import ../../src/strategies
import ./layout { Shell }

view Workshop() at "/" in Shell {
  live mine = await Server.strategies.mine()

  <main class="flow">
    <h1>"Your workshop"</h1>
    <ul class="list">
      for saved in @mine { <li>{saved.strategy.name}</li> }
    </ul>
  </main>
}
