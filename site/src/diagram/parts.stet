import ../rules/part { Part, columns, rows }
import ../rules/plant { PartId }
import ./routing { middle_of, unit }
import ./scene { Scene }
import ./symbols { Symbol }

// What a screen reader calls a part on the diagram.
pub fn spoken_name(part: Part) -> Text {
  if part.is_seized { "{part.title()} (seized)" } else { part.title() }
}

// A part with its label, and any ring that the scene gives it.
pub view PartShape(id: PartId, part: Part, scene: Scene, ...g) {
  middle = middle_of(part)

  <g class="part" transform="translate({middle.x * unit} {middle.y * unit})" ...>
    <Outline part={part} class="reach"/>
    if scene.alarms.has(id) {
      <Outline part={part} class="alarm"/>
    } else if scene.marked.has(id) {
      <Outline part={part} class="mark"/>
    } else if scene.chosen == id {
      <Outline part={part} class="chosen"/>
    }
    <Symbol kind={part.kind} facing={part.facing} is_on={scene.lineup.has(id)}/>
    if part.is_seized { <SeizedSign/> }
    if part.kind != :tee { <Label part={part}/> }
  </g>
}

// It's at a corner, where it hides neither the lever nor a pipe.
view SeizedSign() {
  <g class="seized-sign" transform="translate(-19 -19)">
    <circle r="9"/>
    <path d="M-4 -4 L4 4 M4 -4 L-4 4"/>
  </g>
}

view Outline(part: Part, ...rect) {
  across = max(part.half_width() * unit + 7, 15)
  down = max(part.half_height() * unit + 7, 15)

  <rect x={-across} y={-down} width={2 * across} height={2 * down} rx="14" .../>
}

view Label(part: Part) {
  (x, y) = label_offset(part)

  <g class="label" class.beside={x > 0} class.before={x < 0} class.inside={part.kind == :pool}>
    <text x={x} y={y}>
      <tspan class="tag">{part.tag}</tspan>
      if part.is_seized { <tspan class="seized">" seized"</tspan> }
    </text>
    if not part.name.is_empty() { <text class="name" x={x} y={y + 16}>{part.name}</text> }
  </g>
}

// A label goes where the part's own pipes don't, and stays on the sheet.
fn label_offset(part: Part) -> (Int, Int) {
  if part.kind == :pool {
    return (0, if part.name.is_empty() { 5 } else { -2 })
  }

  if part.is_level() {
    below = part.half_height() * unit + 23
    return (0, if part.at.y < rows - 1 { below } else { -below - 6 })
  }

  beside = part.half_width() * unit + 12
  (
    if part.at.x < columns - 3 { beside } else { -beside },
    if part.name.is_empty() { 5 } else { -3 },
  )
}
