// A strategy as a picture, with a circle for each state and an arrow for each thing it can hear.
import ../../share/strategy { Row, Rows, StateNumber, letter }
import ./geometry { Arrow, Point, state_radius }

// `current` marks the state that a replay is in.
pub view Diagram(rows: Rows, current: Int? = none) {
  live drawing = geometry.lay_out(rows)

  <svg
    class="diagram"
    viewBox="{@drawing.corner.x} {@drawing.corner.y} {@drawing.width} {@drawing.height}"
    style.max-width="{@drawing.width * 1.25}px"
    role="img"
    aria-label={describe(rows)}
  >
    for arrow in @drawing.arrows key (arrow.from, arrow.to) { <ArrowShape arrow={arrow}/> }
    for i, row in rows key i {
      <StateShape
        number={StateNumber(i)}
        row={row}
        center={@drawing.centers[i]}
        is_current={current == i}
      />
    }
  </svg>
}

view ArrowShape(arrow: Arrow) {
  [a, b, c, d] = arrow.curve
  [tip, one, other] = arrow.head

  <g
    class="arrow"
    class.heard-share={arrow.heard is some(:share)}
    class.heard-grab={arrow.heard is some(:grab)}
  >
    <path d="M {a.x} {a.y} C {b.x} {b.y} {c.x} {c.y} {d.x} {d.y}"/>
    <polygon points="{tip.x},{tip.y} {one.x},{one.y} {other.x},{other.y}"/>
  </g>
}

view StateShape(number: StateNumber, row: Row, center: Point, is_current: Bool) {
  <g
    class="state {row.move.name}"
    class.current={is_current}
    transform="translate({center.x} {center.y})"
  >
    <circle r={state_radius}/>
    if number == 0 { <circle class="start-ring" r={state_radius - 4.0}/> }
    if row.nickname.is_blank() {
      <text class="name" y="0">{letter(number)}</text>
    } else {
      <text class="letter" y="-14">{letter(number)}</text>
      <text class="name nickname" class.long={row.nickname.char_count() > 8} y="3">
        {row.nickname}
      </text>
    }
    <text class="move" y="18">{row.move.verb}</text>
  </g>
}

pub view DiagramKey() {
  <ul class="key muted">
    <li><span class="line heard-share"></span>"heard a share"</li>
    <li><span class="line heard-grab"></span>"heard a grab"</li>
    <li><span class="line"></span>"either"</li>
    <li><span class="start"></span>"starts here"</li>
  </ul>
}

// The same table in words, for a screen reader.
fn describe(rows: Rows) -> Text {
  List
    .filled_by(rows.size, i => {
      row = rows[i]
      "{letter(StateNumber(i))} {row.move.verb}, then {letter(row.after_share)} after a share and {letter(row.after_grab)} after a grab."
    })
    .join(" ")
}
