// A match to watch, whether it's from a tournament or from practice.
import icons { Icon }
import extra/data_table
import widgets/tabs
import ../../share/feuds { Feud }
import ../../share/game { Payoffs }
import ../../share/matches { Leg, Match, points, total }
import ../../share/pair { Pair, Side }
import ../../share/strategy { Rows }
import ./diagram { Diagram }
import ./moves { Token }
import ./story { SumRow }
import ./tape { Tape, TapeKey }

// The viewer's own table, if they played in the match.
pub data OwnTable { side: Side, rows: Rows }

table Half | title: Str {
  first    | "First leg"
  second   | "Second leg"
}

fn leg_of(played: Match, half: Half) -> read Leg {
  if half is :first { played.first_leg } else { played.second_leg }
}

// The match's longest feud that a mishearing set off, and the leg that it's in.
fn longest_misunderstanding(played: Match) -> (Half, Feud)? {
  Half.all
    .flat_map(half => leg_of(played, half).feuds.map(feud => (half, copy feud)))
    .filter(((_, feud)) => feud.is_misunderstanding())
    .max_by(((_, feud)) => feud.length())
}

pub view MatchReplay(
  played: Match,
  names: Pair<Text>,
  own: OwnTable?,
  opens_at_worst: Bool = false,
) {
  live featured = if opens_at_worst { longest_misunderstanding(played) } else { none }
  var half = @featured?.0 else Half.first
  live opening = story.opening_round(
    if @featured is some((its_half, feud)) and its_half == @half {
      [feud]
    } else {
      leg_of(played, @half).feuds
    }
  )

  <div class="stack">
    <tabs.Tabs
      id="legs"
      aria-label="Legs"
      items={Half.all}
      selected={@half}
      on.select={@half = value}
    >
      view label(it) {
        rounds = leg_of(played, it).rounds
        "{it.title}: {total(played.payoffs, rounds, :left)}–{total(played.payoffs, rounds, :right)}"
      }
    </tabs.Tabs>
    <tabs.Panel id="legs">
      // In practice the game can change, and the round that was showing may then be gone.
      <LegReplay
        key={(@half, played.first_leg.rounds.size)}
        leg={leg_of(played, @half)}
        opening={@opening}
        payoffs={played.payoffs}
        names={names}
        own={own}
      >
        <MatchSum rows={story.sum_rows(played, names)} names={names}/>
      </LegReplay>
    </tabs.Panel>
  </div>
}

// `children` goes under the list of feuds.
view LegReplay(
  leg: Leg,
  opening: Int,
  payoffs: Payoffs,
  names: Pair<Text>,
  own: OwnTable?,
  children: view(),
) {
  var at = opening
  var is_playing = false

  fn go_to(round: Int) {
    @is_playing = false
    @at = round
  }

  <div class="stack">
    <div class="card stack">
      <Controls at={edit @at} is_playing={edit @is_playing} count={leg.rounds.size}/>
      <p class="muted">"Top row: " <b>{names.left}</b> ". Bottom row: " <b>{names.right}</b> "."</p>
      <Tape leg={leg} current={@at} is_playing={@is_playing} on.pick={go_to(value)}/>
      <TapeKey/>
    </div>
    <div class="halves">
      <div class="card stack">
        <h3>"Round {@at + 1}"</h3>
        <RoundDetail leg={leg} at={@at} payoffs={payoffs} names={names}/>
        if own is some(table) {
          <div class="own-table">
            <Diagram
              rows={table.rows}
              current={story.state_in(table.rows, table.side, leg.rounds, @at)}
            />
          </div>
          <small class="muted">"The state that your strategy was in. Only you can see this."</small>
        }
      </div>
      <div class="stack">
        <Feuds leg={leg} names={names} on.pick={go_to(value)}/>
        children()
      </div>
    </div>
  </div>
}

view Controls(edit at: Int, edit is_playing: Bool, count: Int) {
  task advance {
    run while @is_playing

    while @at < count - 1 {
      await sleep(300ms)
      @at = min(@at + 1, count - 1)
    }

    @is_playing = false
  }

  <div class="controls">
    if @is_playing {
      <button class="primary" on.click={@is_playing = false}>
        <Icon name={icons.pause}/>"Pause"
      </button>
    } else {
      <button
        class="primary"
        on.click={
          if @at == count - 1 { @at = 0 }
          @is_playing = true
        }
      >
        <Icon name={icons.play}/>"Play"
      </button>
    }
    <button class="ghost icon" aria-label="First round" disabled={@at == 0} on.click={@at = 0}>
      <Icon name={icons.skip_back}/>
    </button>
    <button class="ghost icon" aria-label="Previous round" disabled={@at == 0} on.click={@at -= 1}>
      <Icon name={icons.chevron_left}/>
    </button>
    <button
      class="ghost icon"
      aria-label="Next round"
      disabled={@at == count - 1}
      on.click={@at += 1}
    >
      <Icon name={icons.chevron_right}/>
    </button>
    <input
      type="range"
      aria-label="Round"
      min="1"
      max={count}
      value={@at + 1}
      on.input={@at = value - 1}
    />
  </div>
}

view RoundDetail(leg: Leg, at: Int, payoffs: Payoffs, names: Pair<Text>) {
  round = leg.rounds[at]

  <ul class="list turns">
    for side in Side.all {
      turn = round.turn(side)
      <li>
        <Token move={turn.move}/>
        <div>
          "{names.of(side)} {turn.move.past}"
          if turn.mishears {
            <small>
              <mark>
                "and misheard a {round.heard_by(side).opposite().name} as a {round.heard_by(side).name}"
              </mark>
            </small>
          } else {
            <small>"and heard a {round.heard_by(side).name}"</small>
          }
        </div>
        <div class="points number">
          <b>"+{points(payoffs, round, side)}"</b>
          <small>"{total(payoffs, leg.rounds[..=at], side)} in this leg"</small>
        </div>
      </li>
    }
  </ul>
}

view Feuds(leg: Leg, names: Pair<Text>, on.pick: Int) {
  <div class="card stack">
    <h3>
      if leg.feuds.is_empty() { "No feuds" } else { {leg.feuds.size.with_noun("feud", "feuds")} }
    </h3>
    if leg.feuds.is_empty() {
      <p class="muted">"Any grabbing in this leg was one-sided, or over in a round."</p>
    }
    <ul class="feuds">
      for feud in leg.feuds key feud.start {
        <li>
          <button
            class="plain"
            class.misunderstanding={feud.is_misunderstanding()}
            on.click={on.pick(feud.causes.first()?.round else feud.start)}
          >
            <b>{story.feud_rounds(feud)}</b>
            <span>{story.feud_reason(feud, leg.rounds, names)}</span>
          </button>
        </li>
      }
    </ul>
  </div>
}

view MatchSum(rows: List<SumRow>, names: Pair<Text>) {
  live columns = [
    data_table.column("outcome", "Outcome", sortable: false),
    data_table.column("rounds", "Rounds", sortable: false, numeric: true),
    data_table.column("left", names.left, sortable: false, numeric: true),
    data_table.column("right", names.right, sortable: false, numeric: true),
  ]
  live sums = data_table.table(rows, row => row.id, @columns)

  <div class="card stack">
    <h3>"How both legs add up"</h3>
    <data_table.Table table={@sums} label="How both legs add up" cards={false} class="tallies"/>
  </div>
}
