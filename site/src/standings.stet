// Who won a tournament, and how everyone did.
import fields
import icons { Icon }
import locale
import extra/data_table { Query }
import ../../share/game { Game, max_entries }
import ../../share/season
import ../../src/results { Standing }
import ./wording { ordinal }

// If many share a place, the podium says how many more there are.
pub view Podium(standings: List<Standing>) {
  <ol class="podium">
    for rank in 1..=3 {
      level = standings.filter(it => it.rank == rank)
      first = level.first() else continue
      <li class="card" class.winner={rank == 1}>
        <span class="place">
          <Icon name={if rank == 1 { icons.trophy } else { icons.medal }}/>
          if level.size > 1 { "Joint {ordinal(rank)}" } else { {ordinal(rank)} }
        </span>
        for standing in level[..min(level.size, 3)] key standing.contestant.number {
          <div>
            <h3>{standing.contestant.player}</h3>
            <p class="muted">"with {standing.contestant.strategy_name}"</p>
          </div>
        }
        if level.size > 3 { <p>"and {level.size - 3} more"</p> }
        <p class="score"><b>{first.points.with_commas()}</b> " points"</p>
      </li>
    }
  </ol>
}

// One row of the table.
data StandingsRow {
  number: Int,
  rank: Int,
  player: Text,
  strategy: Text,
  is_me: Bool,
  points: Int,
  season_points: Int,
  per_round: F64,
  percent_shared: F64,
  feuds: Int,
  misunderstandings: Int,
}

StandingsRow is fields.Fields

const columns = [
  data_table.column("rank", "#", width: 48),
  data_table.column("player", "Player"),
  data_table.column("points", "Points", numeric: true),
  data_table.column("season_points", "Season points", numeric: true),
  data_table.column("per_round", "Per round", numeric: true),
  data_table.column("percent_shared", "Shared", numeric: true),
  data_table.column("feuds", "Feuds", numeric: true),
  data_table.column("misunderstandings", "From mishearing", numeric: true),
]

// It takes a standing that has at least one bout.
fn row_of(standing: Standing, totals: [Int], played: Game) -> StandingsRow {
  bouts = standing.bouts.filter_map(bout => bout)
  rounds = F64(bouts.size * 2 * played.rounds)
  StandingsRow {
    number: standing.contestant.number,
    rank: standing.rank,
    player: standing.contestant.player,
    strategy: standing.contestant.strategy_name,
    is_me: standing.contestant.is_me,
    points: standing.points,
    season_points: season.points(totals, standing.points),
    per_round: F64(standing.points) / rounds,
    percent_shared: 100.0 * F64(bouts.sum(bout => bout.share_count)) / rounds,
    feuds: bouts.sum(bout => bout.feud_count),
    misunderstandings: bouts.sum(bout => bout.misunderstanding_count),
  }
}

pub view Standings(standings: List<Standing>, played: Game, is_in_season: Bool) {
  var query = Query { page_size: max_entries }
  live totals = standings.map(it => it.points)
  live average = F64(@totals.sum()) / F64(@totals.size)
  live widest = max(F64(@totals[0]) - @average, @average - F64(@totals[@totals.size - 1]))
  live lines = data_table.table(
    standings.map(it => row_of(it, @totals, played)),
    it => "{it.number}",
    columns.filter(it => is_in_season or it.field != "season_points"),
    @query,
    on.query: @query = value,
  )

  <section>
    <hgroup>
      <h2>"Standings"</h2>
      <p class="about-bars">
        "The bars show how far each total is above or below the average of {to_tenths(@average)}."
      </p>
    </hgroup>
    <data_table.Table
      table={@lines}
      label="Standings"
      cards={false}
      class="standings"
      class.in-season={is_in_season}
    >
      view cell(row, field) {
        match field {
          "player" => {
            <b class="player">{row.player}</b>
            if row.is_me { " " <span class="badge primary me">"You"</span> }
            " "
            <span class="strategy muted">{row.strategy}</span>
          }
          "points" => {
            <Bar lead={F64(row.points) - @average} widest={@widest}/>
            <b class="points">{row.points.with_commas()}</b>
          }
          "per_round" => "{row.per_round.to_fixed(2)}"
          "percent_shared" => "{row.percent_shared.to_fixed(0)}%"
          else => "{@lines.cell_text(row, field)}"
        }
      }
    </data_table.Table>
  </section>
}

// It grows from the middle, to the right for a total that leads the average. `widest` fills a side.
view Bar(lead: F64, widest: F64) {
  side: HtmlName = if lead > 0.0 { "above" } else { "below" }
  label = if lead == 0.0 { "Just average" } else { "{to_tenths(lead.abs())} {side} average" }

  <span class="bar" role="img" aria-label={label}>
    if lead != 0.0 {
      <span class={side} style.width="{(50.0 * lead.abs() / widest).round()}%"></span>
    }
  </span>
}

fn to_tenths(points: F64) -> Text { locale.number((10.0 * points).round() / 10.0) }
