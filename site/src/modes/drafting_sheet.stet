// The diagram as it's edited.
import page
import ../diagram/diagram { Sheet, cell_size }
import ../diagram/parts { PartShape, spoken_name }
import ../diagram/pipes { Pipes }
import ../diagram/routing { Route, port_point, svg_points, unit }
import ../diagram/scene { Scene }
import ../diagram/symbols { Symbol }
import ../rules/lineup { normal_running }
import ../rules/part { Facing, Kind, Part, columns, rows }
import ../rules/plant { PartId, Port, Side, inlet }
import ../saved
import ../wording
import ./drafting { Spot }

live running = Scene.flowing(saved.plant, normal_running(saved.plant), [])
live scene = Scene { ..@running, chosen: drafting.selected_part }

// The sheet is measured on the screen, since it may have been zoomed.
fn spot_of(event: PointerEvent) -> Spot {
  sheet = page.rect("#drafting") else panic("the sheet is showing while it has events")
  Spot {
    x: (event.client_x - sheet.x) / sheet.width * F64(columns * cell_size),
    y: (event.client_y - sheet.y) / sheet.height * F64(rows * cell_size),
  }
}

pub view DraftingSheet() {
  <Sheet id="drafting" on.pointermove={drafting.point_at(spot_of(event))}>
    <rect class="cover" width="100%" height="100%" on.pointerdown={drafting.select(:nothing)}/>
    <Pipes plant={drafting.preview} routes={drafting.routes} scene={@scene}/>
    for route in drafting.routes { <PipeHandle route={route}/> }
    for id, part in drafting.preview.parts { <MovablePart id={id} part={part}/> }
    for id, part in drafting.preview.parts {
      for port in drafting.preview.ports(id) key port.side { <PortHandle port={port} part={part}/> }
    }
    match drafting.hand {
      :placing(kind) => <Ghost kind={kind}/>
      :piping(from) => <LoosePipe from={from}/>
      else => {}
    }
  </Sheet>
}

// It covers the sheet, so that a click anywhere puts the part down.
view Ghost(kind: Kind) {
  if drafting.ghost is some(part) {
    <g
      class="ghost-part"
      class.crowded={not saved.plant.has_room_for(part)}
      transform="translate({part.at.x * cell_size} {part.at.y * cell_size})"
    >
      <Symbol kind={kind} facing={part.facing} is_on={part.is_normally_on}/>
    </g>
  }
  <rect
    class="cover placing"
    width="100%"
    height="100%"
    role="presentation"
    on.pointerdown={event.stop_propagation()}
    on.click={drafting.place(kind, spot_of(event).cell())}
  />
}

view LoosePipe(from: Port) {
  (x, y) = handle_place(saved.plant.parts.get(from.part) else return, from.side)
  end = drafting.pointer else return

  <line class="loose-pipe" x1={x} y1={y} x2={end.x} y2={end.y}/>
}

// A tee's handle is off to one side, which leaves the tee itself free to be dragged.
fn handle_place(part: Part, side: Side) -> (Int, Int) {
  point = port_point(part, side)
  shift = if part.kind == :tee { 13 } else { 0 }
  (point.x * unit + shift, point.y * unit - shift)
}

view PortHandle(port: Port, part: Part) {
  (x, y) = handle_place(part, port.side)

  <circle
    class="port"
    class.loose={not saved.plant.is_piped(port)}
    cx={x}
    cy={y}
    r="5"
    role="button"
    tabindex="0"
    aria-label="{part.tag} {port.side.name}"
    aria-pressed={drafting.hand == :piping(port)}
    on.pointerdown={
      event.stop_propagation()
      if event.button == 0 { drafting.touch_port(port) }
    }
    on.pointerup={drafting.release_over(port)}
    on.keydown.enter={drafting.touch_port(port)}
  />
}

view PipeHandle(route: Route) {
  <polyline
    class="pipe-handle"
    points={svg_points(route.corners)}
    role="button"
    tabindex="0"
    aria-label="Pipe from {wording.ends(saved.plant, route.pipe)}"
    aria-pressed={drafting.selected_pipe == route.pipe}
    on.pointerdown={event.stop_propagation()}
    on.click={drafting.select(:pipe(route.pipe))}
    on.keydown.enter={drafting.select(:pipe(route.pipe))}
  />
}

table arrow(key: Str) -> Facing? {
  "ArrowRight" => Facing.east
  "ArrowDown"  => Facing.south
  "ArrowLeft"  => Facing.west
  "ArrowUp"    => Facing.north
  else         => none
}

// Its events are kept from the frame round the sheet, which would pan.
view MovablePart(id: PartId, part: Part) {
  fn grab(event: PointerEvent) {
    event.stop_propagation()
    if event.button == 0 and not takes_pipe() { drafting.grab(id, spot_of(event)) }
  }

  // A pipe can end anywhere on a part that has only one port.
  fn takes_pipe() -> Bool { drafting.hand is :piping(_) and not part.kind.has_outlet() }

  fn press(event: KeyEvent) {
    if event.key == "Enter" { drafting.select(:part(id)) }
    drafting.nudge(id, arrow(event.key) else return)
    event.prevent_default()
    event.stop_propagation()
  }

  <PartShape
    id={id}
    part={part}
    scene={@scene}
    class="movable"
    role="button"
    tabindex="0"
    aria-label={spoken_name(part)}
    aria-pressed={drafting.selected_part == id}
    on.pointerdown={grab(event)}
    on.pointermove={}
    on.pointerup={if takes_pipe() { drafting.release_over(inlet(id)) } else { drafting.release() }}
    on.pointercancel={drafting.cancel()}
    on.touchmove.prevent={}
    on.dblclick={event.stop_propagation()}
    on.keydown={press(event)}
  />
}
