// What's selected or held in the drawing editor, and the changes that it makes.
import widgets/toasts
import ../diagram/diagram { cell_size }
import ../diagram/placing { free_cell, next_cell, placement }
import ../diagram/routing { route_pipes }
import ../rules/part { Cell, Facing, Kind, Part }
import ../rules/plant { Link, PartId, Plant, Port, Refusal }
import ../saved

pub type Selection = nothing | part(PartId) | pipe(Link)

// A place in the drawing's own units.
pub data Spot { x: F64, y: F64 }

// `grip` is where the pointer was when the drag began, and `to` is the last cell that had room.
pub data Drag { id: PartId, grip: Spot, to: Cell }

pub type Hand = empty | dragging(Drag) | placing(Kind) | piping(from: Port)

pub var selection = Selection.nothing
pub var hand = Hand.empty

// This is only kept up while a part is being placed or a pipe laid.
pub var pointer: Spot? = none

pub live selected_part: PartId? = if @selection is :part(id) and saved.plant.parts.has(id) {
  id
} else {
  none
}

pub live selected_pipe: Link? = if @selection is :pipe(pipe) and saved.plant.pipes.has(pipe) {
  pipe
} else {
  none
}

// A drag is only saved when it's dropped, so until then the editor draws this.
pub live preview = if @hand is :dragging(drag) {
  moved(drag.id, drag.to) else saved.plant
} else {
  saved.plant
}

pub live routes = route_pipes(@preview)

// The part that a click would put down.
pub live ghost: Part? = if @hand is :placing(kind) and @pointer is some(spot) {
  placement(saved.plant, @routes, kind, spot.cell()).part
} else {
  none
}

fn moved(id: PartId, to: Cell) -> Plant? {
  var plant = copy saved.plant
  facing = try plant.parts.get(id)?.facing
  plant.move(id, to, facing) catch _ { return none }
  plant
}

fn change(make_change: fn(edit Plant) fails Refusal) {
  saved.change(room => make_change(edit room.plant)) catch refusal { toasts.show(refusal.message) }
}

pub fn select(chosen: Selection) {
  cancel()
  @selection = chosen
}

pub fn cancel() {
  @hand = :empty
  @pointer = none
}

pub fn grab(id: PartId, grip: Spot) {
  select(:part(id))
  to = saved.plant.parts.get(id)?.at else return
  @hand = :dragging(Drag { id, grip, to })
}

fn cells(distance: F64) -> Int {
  (distance / F64(cell_size)).round().to_int_clamped(-1000, 1000)
}

pub fn Spot.cell(self) -> Cell { Cell.nearest(cells(@x), cells(@y)) }

pub fn point_at(spot: Spot) {
  match copy @hand {
    :dragging(held) => drag_to(held, spot)
    :placing(_) | :piping(_) => @pointer = spot
    :empty => {}
  }
}

fn drag_to(held: Drag, spot: Spot) {
  from = saved.plant.parts.get(held.id)?.at else return
  to = Cell.nearest(from.x + cells(spot.x - held.grip.x), from.y + cells(spot.y - held.grip.y))
  if to != held.to and moved(held.id, to) is not none { @hand = :dragging(Drag { ..held, to }) }
}

pub fn release() {
  :dragging(held) = copy @hand else return
  cancel()
  facing = saved.plant.parts.get(held.id)?.facing else return
  change(plant => plant.move(held.id, held.to, facing))
}

// Picking the same kind again puts it back.
pub fn pick_up(kind: Kind) {
  was_held = @hand == :placing(kind)
  select(:nothing)
  if not was_held { @hand = :placing(kind) }
}

pub fn place(kind: Kind, at: Cell) {
  planned = placement(saved.plant, @routes, kind, at)
  var added: PartId? = none
  change(plant => added = planned.apply(edit plant))
  if added is some(id) { select(:part(id)) }
}

pub fn place_anywhere(kind: Kind) {
  match free_cell(saved.plant, @routes, kind) {
    some(cell) => place(kind, cell)
    none => toasts.show("The sheet has no room left for one of those.")
  }
}

// The first port starts a pipe, and the second ends it. The same one twice gives up.
pub fn touch_port(port: Port) {
  before = copy @hand
  select(:nothing)
  match before {
    :piping(from) => if from != port { change(plant => plant.join(from, port)) }
    else => @hand = :piping(port)
  }
}

// A pipe can also be dragged from one port, and let go over another.
pub fn release_over(port: Port) {
  if @hand is :piping(from) and from != port { touch_port(port) }
}

pub fn nudge(id: PartId, toward: Facing) {
  part = copy (saved.plant.parts.get(id) else return)
  select(:part(id))
  change(
    plant => plant.move(id, next_cell(plant, id, toward) else fail Refusal.no_room, part.facing)
  )
}

// Its pipes stay on the same ports, so this changes only how it looks.
pub fn turn() {
  id = @selected_part else return
  part = copy saved.plant.parts[id]
  change(plant => plant.move(id, part.at, part.facing.turned()))
}

pub fn flip() {
  id = @selected_part else return
  change(plant => plant.flip(id))
}

pub fn remove() {
  if @selected_part is some(id) { change(plant => plant.remove(id)) }
  if @selected_pipe is some(pipe) { change(plant => plant.remove_pipe(pipe)) }
  select(:nothing)
}
