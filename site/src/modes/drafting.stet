// What's selected or held in the drawing editor, and the changes that it makes.
import widgets/toasts
import ../diagram/diagram { cell_size }
import ../rules/part { Cell, Facing }
import ../rules/plant { Link, PartId, Plant, Refusal }
import ../saved

pub type Selection = nothing | part(PartId) | pipe(Link)

// A place in the drawing's own units.
pub data Spot { x: F64, y: F64 }

// `grip` is where the pointer was when the drag began, and `to` is the last cell that had room.
data Drag { id: PartId, grip: Spot, to: Cell }

pub var selection = Selection.nothing
var drag: Drag? = none

pub live selected_part: PartId? = if @selection is :part(id) and saved.plant.parts.has(id) {
  id
} else {
  none
}

pub live selected_pipe: Link? = if @selection is :pipe(pipe) and saved.plant.pipes.has(pipe) {
  pipe
} else {
  none
}

// A drag is only saved when it's dropped, so until then the editor draws this.
pub live preview = if @drag is some(drag) {
  moved(drag.id, drag.to) else saved.plant
} else {
  saved.plant
}

fn moved(id: PartId, to: Cell) -> Plant? {
  var plant = copy saved.plant
  facing = try plant.parts.get(id)?.facing
  plant.move(id, to, facing) catch _ { return none }
  plant
}

fn change(make_change: fn(edit Plant) fails Refusal) {
  saved.change(room => make_change(edit room.plant)) catch refusal { toasts.show(refusal.message) }
}

pub fn select(chosen: Selection) {
  cancel()
  @selection = chosen
}

pub fn cancel() { @drag = none }

pub fn grab(id: PartId, grip: Spot) {
  select(:part(id))
  @drag = saved.plant.parts.get(id).map(part => Drag { id, grip, to: part.at })
}

fn cells(distance: F64) -> Int {
  (distance / F64(cell_size)).round().to_int_clamped(-1000, 1000)
}

pub fn point_at(spot: Spot) {
  held = @drag else return
  from = saved.plant.parts.get(held.id)?.at else return
  to = Cell.nearest(from.x + cells(spot.x - held.grip.x), from.y + cells(spot.y - held.grip.y))
  if to != held.to and moved(held.id, to) is not none { @drag = Drag { ..held, to } }
}

pub fn release() {
  held = @drag.take() else return
  facing = saved.plant.parts.get(held.id)?.facing else return
  change(plant => plant.move(held.id, held.to, facing))
}

pub fn nudge(id: PartId, toward: Facing) {
  part = copy (saved.plant.parts.get(id) else return)
  select(:part(id))
  change(
    plant => plant.move(id, Cell.nearest(part.at.x + toward.dx, part.at.y + toward.dy), part.facing)
  )
}

// If there's no room for a quarter turn, the part turns right round, which always fits.
pub fn turn() {
  id = @selected_part else return
  part = copy saved.plant.parts[id]
  quarter = part.facing.turned()
  change(plant => plant.move(id, part.at, quarter) catch :no_room {
    plant.move(id, part.at, quarter.turned())
  })
}

pub fn remove() {
  if @selected_part is some(id) { change(plant => plant.remove(id)) }
  if @selected_pipe is some(pipe) { change(plant => plant.remove_pipe(pipe)) }
  select(:nothing)
}
