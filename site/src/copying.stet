// Every strategy begins as a copy, of a blank one, a classic, another of the player's or an entry.
import router
import ../../share/strategy { Strategy }
import ../../src/strategies

// Saves it as a new strategy, and opens that.
pub fn copy_to_workshop(strategy: Strategy) {
  id = await Server.strategies.add(strategy)
  router.push("/workshop/{id}")
}
