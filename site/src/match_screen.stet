// The replay of one of a tournament's matches.
import ../../share/pair { Pair, Side }
import ../../src/entries
import ../../src/results { Contestant }
import ./layout { Shell }
import ./replay { MatchReplay, OwnTable }

// With `worst`, it opens at the match's longest misunderstanding.
view MatchScreen(
  id: Text,
  one: Int,
  other: Int,
  worst: Bool = false,
) at "/tournaments/{id}/matches/{one}/{other}" in Shell {
  live shown = await Server.results.replay(id, one, other)
  live entry = await Server.entries.mine(id)
  live names = Pair { left: @shown.contestants.left.player, right: @shown.contestants.right.player }

  <title>"{@names.left} and {@names.right}"</title>
  <main class="flow">
    <p><a href="/tournaments/{id}">{@shown.title}</a></p>
    <div class="scoreboard">
      <Corner contestant={@shown.contestants.left}/>
      <h1 aria-label="{@names.left} {@shown.played.score.left}, {@names.right} {@shown.played.score.right}">
        "{@shown.played.score.left}–{@shown.played.score.right}"
      </h1>
      <Corner contestant={@shown.contestants.right}/>
    </div>
    <MatchReplay
      played={@shown.played}
      names={@names}
      own={own_table(@shown.contestants, @entry)}
      opens_at_worst={worst}
    />
  </main>
}

fn own_table(contestants: Pair<Contestant>, entry: entries.OwnEntry?) -> OwnTable? {
  side = try Side.all.first_where(it => contestants.of(it).is_me)
  OwnTable { side, rows: try entry?.strategy.rows }
}

view Corner(contestant: Contestant) {
  <div class="corner">
    <h2>{contestant.player}</h2>
    <p class="muted">
      {contestant.strategy_name}
      if contestant.is_me { " " <span class="badge primary">"You"</span> }
    </p>
  </div>
}
