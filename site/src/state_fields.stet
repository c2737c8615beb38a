// The table of states, as fields to edit.
import editing { Draft }
import icons { Icon }
import ../../share/lengths { max_nickname_length }
import ../../share/strategy { Move, Row, Rows, StateNumber, letter, max_states }
import ./moves { MoveLabel }
import ./table_edits

// `rows` is the draft's latest value.
pub view StateFields(edit draft: Draft<Rows>, rows: Rows) {
  live reachable = table_edits.reachable(rows)

  // States are drawn by position, so the second half of a double click would land on another one.
  fn rearrange(click: PointerEvent, new_rows: Rows) {
    if click.click_count <= 1 { @draft.set(new_rows) }
  }

  <div class="states" tabindex="-1">
    <div class="state headings muted" aria-hidden="true">
      <span>"State"</span>
      <span>"Its move"</span>
      <span>"If it hears " <MoveLabel move={:share}/></span>
      <span>"If it hears " <MoveLabel move={:grab}/></span>
    </div>
    for i, _ in @draft key i {
      number = StateNumber(i)
      <div class="state" role="group" aria-label="State {letter(number)}">
        <RowFields row={edit @draft[i]} number={number} rows={rows}/>
        <div class="tools">
          if i == 0 {
            <span class="badge">"Start"</span>
          } else {
            <button
              type="button"
              class="ghost icon small"
              aria-label="Start in {letter(number)}"
              data-tip="Start here"
              on.click={rearrange(event, table_edits.starting_in(rows, number))}
            >
              <Icon name={icons.flag}/>
            </button>
          }
          <button
            type="button"
            class="ghost icon small"
            aria-label="Remove {letter(number)}"
            data-tip="Remove this state"
            disabled={rows.size == 1}
            on.click={rearrange(event, table_edits.without_state(rows, number))}
          >
            <Icon name={icons.x}/>
          </button>
        </div>
        if not @reachable.has(i) {
          <small class="warning">"Play never gets from the start to {letter(number)}."</small>
        }
      </div>
    }
  </div>
  <div class="row">
    <button
      type="button"
      disabled={rows.size == max_states}
      on.click={rearrange(event, table_edits.with_new_state(rows))}
    >
      <Icon name={icons.plus}/>"Add a state"
    </button>
    <span class="muted">"{rows.size} of {max_states}"</span>
  </div>
}

view RowFields(edit row: Draft<Row>, number: StateNumber, rows: Rows) {
  name = letter(number)

  <div class="identity">
    <b class="letter {@row.move.value()?.name else "share"}">{name}</b>
    <input
      aria-label="Nickname of {name}"
      placeholder="Nickname"
      maxlength={max_nickname_length}
      value={edit @row.nickname}
    />
  </div>
  <div class="segmented" role="group" aria-label="Move in {name}">
    for move in Move.all {
      <button
        type="button"
        aria-label="{name} {move.verb}"
        aria-pressed={@row.move.value() == move}
        on.click={@row.move.set(move)}
      >
        <MoveLabel move={move}/>
      </button>
    }
  </div>
  <NextState target={edit @row.after_share} name={name} heard={:share} rows={rows}/>
  <NextState target={edit @row.after_grab} name={name} heard={:grab} rows={rows}/>
}

view NextState(edit target: Draft<StateNumber>, name: Str, heard: Move, rows: Rows) {
  <label>
    <span class="hint">"If it hears " <MoveLabel move={heard}/></span>
    <select aria-label="After {name} hears a {heard.name}" value={edit @target}>
      for i, row in rows key i {
        <option value={i}>{"→ {letter(StateNumber(i))} {row.nickname}".trim()}</option>
      }
    </select>
  </label>
}
