// Practice matches, which are played in the browser and never saved.
import fields
import icons { Icon }
import extra/data_table
import widgets/dialog
import ../../share/classics
import ../../share/game { Game }
import ../../share/matches { Match }
import ../../share/mishearing
import ../../share/pair { Pair }
import ../../share/strategy { Rows }
import ../../src/strategies { SavedStrategy }
import ../../src/tournaments { Listing }
import ./replay { MatchReplay, OwnTable }
import ./tape { Ribbon }

data Partner { id: Text, name: Text, rows: Rows }

// One row of the table.
data PracticeRow { id: Text, name: Text, mine: Int, theirs: Int, feuds: Int }

PracticeRow is fields.Fields

const columns = [
  data_table.column("name", "Against"),
  data_table.column("moves", "First leg, with your moves on top", sortable: false, has_data: false),
  data_table.column("mine", "You", numeric: true),
  data_table.column("theirs", "Them", numeric: true),
  data_table.column("feuds", "Feuds", numeric: true),
]

fn partners(rows: Rows, others: [SavedStrategy]) -> List<Partner> {
  classics.all.map(it => Partner {
    id: it.strategy.name,
    name: it.strategy.name,
    rows: it.strategy.rows,
  })
    + [Partner { id: "twin", name: "Its twin", rows }]
    + others.map(it => Partner {
      id: it.id,
      name: "Your {it.strategy.name}",
      rows: it.strategy.rows,
    })
}

// `others` are the rest of the player's strategies, and `open` has the games to choose from.
pub view Practice(rows: Rows, others: List<SavedStrategy>, open: List<Listing>) {
  var tournament_id: Text = open.first()?.id else ""
  var seed: u64 = 1
  var watching: Text? = none
  live tournament = open.first_where(it => it.id == @tournament_id)  // none once it has closed
  live chosen = @tournament?.details.game else game.usual
  live pattern = mishearing.draw(@chosen, @seed)
  live bouts = partners(rows, others)
    .map(it => (it, matches.play_match(rows, it.rows, @chosen.payoffs, @pattern)))
  live lines = @bouts.map(((partner, played)) => PracticeRow {
    id: partner.id,
    name: partner.name,
    mine: played.score.left,
    theirs: played.score.right,
    feuds: played.all_feuds().size,
  })

  live scores = data_table.table(@lines, line => line.id, columns)

  <section class="practice">
    <header>
      <hgroup>
        <h2>"Practice"</h2>
        <p>
          "It scores "
          <b>{@lines.sum(line => line.mine).with_commas()}</b>
          " in all, with {@chosen.percent_misheard}% of moves misheard over two legs of {@chosen.rounds} rounds."
        </p>
      </hgroup>
      <div class="row">
        <select
          aria-label="Game to practice"
          value={@tournament?.id else ""}
          on.change={@tournament_id = value}
        >
          for listing in open {
            <option value={listing.id}>{listing.details.title}</option>
          }
          <option value="">"The usual game"</option>
        </select>
        <button on.click={@seed += 1}><Icon name={icons.dices}/>"New mishearings"</button>
      </div>
    </header>
    <data_table.Table table={@scores} label="Practice matches" class="scores" cards={false}>
      view cell(line, field) {
        if field == "name" {
          <button
            class="link"
            aria-label="Watch against {line.name}"
            on.click={@watching = line.id}
          >
            <Icon name={icons.circle_play}/>{line.name}
          </button>
        } else if field == "moves" {
          if @bouts.first_where(((partner, _)) => partner.id == line.id) is some((_, played)) {
            <Ribbon rounds={played.first_leg.rounds}/>
          }
        } else {
          {@scores.cell_text(line, field)}
        }
      }
    </data_table.Table>
    if @scores.page_count > 1 { <data_table.Footer table={@scores}/> }
    if @bouts.first_where(((partner, _)) => @watching == partner.id) is some((partner, played)) {
      <Watch rows={rows} opponent={partner.name} played={played} on.close={@watching = none}/>
    }
  </section>
}

view Watch(rows: Rows, opponent: Text, played: Match, on.close) {
  <dialog.Dialog class="watch" aria-label="Practice match" on.close={on.close()}>
    <div class="row">
      <h2>"You {played.score.left}–{played.score.right} {opponent}"</h2>
      <button class="ghost icon end" aria-label="Close" on.click={on.close()}>
        <Icon name={icons.x}/>
      </button>
    </div>
    <MatchReplay
      played={played}
      names={Pair { left: "You", right: opponent }}
      own={OwnTable { side: :left, rows: copy rows }}
    />
  </dialog.Dialog>
}
