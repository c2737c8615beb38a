// A player's own strategies, and the classics that they can start from.
import icons { Icon }
import ../../share/classics
import ../../share/strategy { Row, Strategy }
import ../../src/strategies
import ./copying { copy_to_workshop }
import ./diagram { Diagram, DiagramKey }
import ./layout { Shell }

const blank = Strategy {
  name: "Untitled",
  rows: [Row { move: :share, after_share: 0, after_grab: 0 }],
}

view Workshop() at "/workshop" in Shell {
  live mine = await Server.strategies.mine()

  <title>"Workshop"</title>
  <main class="flow">
    <header>
      <hgroup>
        <h1>"Your workshop"</h1>
        <p>"Nobody else can see what's here, not even a host."</p>
      </hgroup>
      <button class="primary" on.click={await copy_to_workshop(blank)}>
        <Icon name={icons.plus}/>"New strategy"
      </button>
    </header>
    if @mine.is_empty() {
      <p class="empty">
        "You haven't built a strategy yet. Start a new one, or tinker with a classic."
      </p>
    }
    <ul class="cards mine">
      for saved in @mine {
        <li class="card">
          <h3><a class="card-link" href="/workshop/{saved.id}">{saved.strategy.name}</a></h3>
          <p class="muted">{saved.strategy.rows.size.with_noun("state", "states")}</p>
          <div class="preview"><Diagram rows={saved.strategy.rows}/></div>
        </li>
      }
    </ul>
    <Classics/>
  </main>
}

view Classics() {
  <section>
    <header><h2>"The classics"</h2><DiagramKey/></header>
    <ul class="cards">
      for classic in classics.all key classic.strategy.name {
        <li class="card">
          <h3>{classic.strategy.name}</h3>
          <p class="muted">{classic.idea}</p>
          <div class="preview"><Diagram rows={classic.strategy.rows}/></div>
          <button on.click={await copy_to_workshop(classic.strategy)}>
            "Start from {classic.strategy.name}"
          </button>
        </li>
      }
    </ul>
  </section>
}
