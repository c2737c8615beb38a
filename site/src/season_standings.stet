// Who leads a season, and how everyone has done in each of its tournaments.
import fields
import icons { Icon }
import locale
import extra/data_table { Column, Query }
import ../../share/game { max_entries }
import ../../share/season { max_tournaments }
import ../../src/season_table { Leader, Score, SeasonTable }

pub fn leaders_of(standings: SeasonTable) -> List<Leader> {
  standings.rows
    .filter(it => it.place == 1)
    .map(it => Leader { player: it.player, strategy_name: it.strategy_name })
}

// Names those in first place, who are its champions if the season has finished.
pub view Leaders(leaders: List<Leader>, is_finished: Bool) {
  names = leaders.map(it => it.player)
  title = match (is_finished, names.size > 1) {
    (true, false) => "Champion"
    (true, true) => "Joint champions"
    (false, false) => "Leader"
    (false, true) => "Joint leaders"
  }

  if names.is_empty() {
    <span class="leaders muted">"No points yet"</span>
  } else {
    <span class="leaders">
      <Icon name={if is_finished { icons.crown } else { icons.trending_up }}/>
      <span>
        "{title}: " <b>{locale.list(names)}</b>
        if leaders is [leader] { " with {leader.strategy_name}" }
      </span>
    </span>
  }
}

// One row of the table. The other cells come from the season's row at `position`.
data SeasonStandingsRow { position: Int, place: Int, player: Text, total: Int, wins: Int }

SeasonStandingsRow is fields.Fields

// A tournament's column is named by its position, and headed by its number in the list of titles.
fn columns_for(tournament_count: Int) -> List<Column> {
  [
    data_table.column("place", "#", width: 48),
    data_table.column("player", "Player"),
    data_table.column("total", "Total", numeric: true),
    data_table.column("wins", "Wins", numeric: true),
  ]
    + List.filled_by(tournament_count, i => {
      data_table.column("{i}", "{i + 1}", sortable: false, numeric: true, has_data: false)
    })
}

pub view SeasonStandings(shown: SeasonTable, is_finished: Bool) {
  var query = Query { page_size: max_tournaments * max_entries }
  live lines = List.filled_by(shown.rows.size, position => {
    row = shown.rows[position]
    SeasonStandingsRow {
      position,
      place: row.place,
      player: row.player,
      total: row.total,
      wins: row.wins,
    }
  })

  live grid = data_table.table(
    @lines,
    it => "{it.position}",
    columns_for(shown.tournaments.size),
    @query,
    on.query: @query = value,
  )

  nobody = if is_finished { "Nobody earned points" } else { "Nobody has points yet" }

  <data_table.Table
    table={@grid}
    label="The season's table"
    empty="{nobody}, since it takes two entries to play."
    cards={false}
    class="season-table pin-first"
  >
    view header(index, column) {
      if column.field.to_int() is some(position) {
        tournament = shown.tournaments[position]
        <th scope="col" class="tournament">
          <a href="/tournaments/{tournament.id}" title={tournament.title}>{column.label}</a>
        </th>
      } else {
        <data_table.Header table={@grid} index={index} column={column}/>
      }
    }
    view cell(line, field) {
      row = shown.rows[line.position]
      if field.to_int() is some(position) {
        <ScoreCell score={row.scores[position]}/>
      } else if field == "player" {
        <span class="player">
          <b>{row.player}</b>
          if row.is_me { " " <span class="badge primary me">"You"</span> }
          " "
          <span class="strategy muted">{row.strategy_name}</span>
        </span>
      } else if field == "total" {
        <b>{row.total.with_commas()}</b>
      } else {
        "{@grid.cell_text(line, field)}"
      }
    }
  </data_table.Table>
  <ol class="titles" aria-label="The table's tournaments">
    for tournament in shown.tournaments {
      <li><a href="/tournaments/{tournament.id}">{tournament.title}</a></li>
    }
  </ol>
}

view ScoreCell(score: Score?) {
  match score {
    none => <span class="muted">"–"</span>
    some(it) if it.counts => "{it.points}"
    some(it) => <span class="struck">
      <s class="muted">"{it.points}"</s><span class="sr-only">" (doesn't count)"</span>
    </span>
  }
}
