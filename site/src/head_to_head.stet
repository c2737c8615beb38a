// Every match of a tournament in one grid, where each cell opens a replay.
import fields
import extra/data_table { Column, Query }
import ../../share/game { max_entries }
import ../../src/results { Bout, Standing }

// One row of the table. The other cells come from the standing at `position`.
data HeadToHeadRow { position: Int, player: Text }

HeadToHeadRow is fields.Fields

// An opponent's column is named by their position in the standings.
fn columns_for(standings: [Standing]) -> List<Column> {
  [data_table.column("player", "Points for", sortable: false)]
    + List.filled_by(standings.size, i => {
      data_table.column("{i}", standings[i].contestant.player, sortable: false, has_data: false)
    })
}

pub view HeadToHead(id: Text, standings: List<Standing>) {
  live all_points = standings.flat_map(it => it.bouts.filter_map(bout => bout?.points))
  live (lowest, highest) = (@all_points.min() else 0, @all_points.max() else 0)
  live lines = List.filled_by(standings.size, i => HeadToHeadRow {
    position: i,
    player: standings[i].contestant.player,
  })

  live grid = data_table.table(@lines, it => "{it.position}", columns_for(standings), Query {
    page_size: max_entries,
  })

  <section>
    <hgroup>
      <h2>"Every match"</h2>
      <p>
        "Each row has one player's points against the others. Pick one to watch its replay. "
        <span class="dot"></span>
        " marks a match in which a mishearing set off a feud."
      </p>
    </hgroup>
    <data_table.Table
      table={@grid}
      label="Every match"
      cards={false}
      class="head-to-head pin-first"
    >
      view cell(line, field) {
        mine = standings[line.position]
        if field.to_int() is some(position) {
          theirs = standings[position]
          if mine.bouts[theirs.contestant.number] is some(bout) {
            heat = 8 + 52 * (bout.points - @lowest) / max(@highest - @lowest, 1)
            <Cell id={id} mine={mine} theirs={theirs} bout={bout} heat={heat}/>
          }
        } else {
          <b class="player">{line.player}</b>
        }
      }
    </data_table.Table>
  </section>
}

// `heat` is how strongly the cell is colored, as a percentage.
view Cell(id: Text, mine: Standing, theirs: Standing, bout: Bout, heat: Int) {
  <a
    class="score"
    href="/tournaments/{id}/matches/{mine.contestant.number}/{theirs.contestant.number}"
    aria-label="{mine.contestant.player} against {theirs.contestant.player}: {bout.points}"
    style.--heat="{heat}%"
  >
    "{bout.points}"
    if bout.misunderstanding_count > 0 { <span class="dot"></span> }
  </a>
}
