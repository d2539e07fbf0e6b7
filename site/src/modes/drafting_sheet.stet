// The diagram as it's edited.
import page
import ../diagram/diagram { Sheet, cell_size }
import ../diagram/parts { PartShape }
import ../diagram/pipes { Pipes }
import ../diagram/routing { Route, route_pipes, svg_points }
import ../diagram/scene { Scene }
import ../rules/lineup { lineup_with }
import ../rules/part { Facing, Part, columns, rows }
import ../rules/plant { PartId }
import ../saved
import ../wording
import ./drafting { Spot }

live routes = route_pipes(drafting.preview)
live running = Scene.flowing(saved.plant, lineup_with(saved.plant, Map()), [])
live scene = Scene { ..@running, chosen: drafting.selected_part }

// The sheet is measured on the screen, since it may have been zoomed.
fn spot_of(event: PointerEvent) -> Spot {
  sheet = page.rect("#drafting") else panic("the sheet is showing while it has events")
  Spot {
    x: (event.client_x - sheet.x) / sheet.width * F64(columns * cell_size),
    y: (event.client_y - sheet.y) / sheet.height * F64(rows * cell_size),
  }
}

pub view DraftingSheet() {
  <Sheet
    id="drafting"
    on.pointermove={drafting.point_at(spot_of(event))}
  >
    <rect class="cover" width="100%" height="100%" on.pointerdown={drafting.select(:nothing)}/>
    <Pipes plant={drafting.preview} routes={@routes} scene={@scene}/>
    for route in @routes { <PipeHandle route={route}/> }
    for id, part in drafting.preview.parts { <MovablePart id={id} part={part}/> }
  </Sheet>
}

view PipeHandle(route: Route) {
  <polyline
    class="pipe-handle"
    points={svg_points(route.corners)}
    role="button"
    tabindex="0"
    aria-label="Pipe from {wording.ends(saved.plant, route.pipe)}"
    aria-pressed={drafting.selected_pipe == route.pipe}
    on.pointerdown={event.stop_propagation()}
    on.click={drafting.select(:pipe(route.pipe))}
    on.keydown.enter={drafting.select(:pipe(route.pipe))}
  />
}

table arrow(key: Str) -> Facing? {
  "ArrowRight" => Facing.east
  "ArrowDown"  => Facing.south
  "ArrowLeft"  => Facing.west
  "ArrowUp"    => Facing.north
  else         => none
}

// Its events are kept from the frame round the sheet, which would pan.
view MovablePart(id: PartId, part: Part) {
  fn grab(event: PointerEvent) {
    event.stop_propagation()
    if event.button == 0 { drafting.grab(id, spot_of(event)) }
  }

  fn press(event: KeyEvent) {
    if event.key == "Enter" { drafting.select(:part(id)) }
    drafting.nudge(id, arrow(event.key) else return)
    event.prevent_default()
    event.stop_propagation()
  }

  <PartShape
    id={id}
    part={part}
    scene={@scene}
    class="movable"
    role="button"
    tabindex="0"
    aria-label={part.title()}
    aria-pressed={drafting.selected_part == id}
    on.pointerdown={grab(event)}
    on.pointermove={}
    on.pointerup={drafting.release()}
    on.pointercancel={drafting.cancel()}
    on.touchmove.prevent={}
    on.dblclick={event.stop_propagation()}
    on.keydown={press(event)}
  />
}
