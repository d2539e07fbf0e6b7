// Where a new part goes. One that's put down on a pipe is cut into it.
import ../rules/part { Cell, Facing, Kind, Part, columns, rows }
import ../rules/plant { Link, PartId, Plant, inlet, outlet }
import ./routing { Route, middle_of }

pub data Placement { part: Part, pipe: Link? = none }

pub fn placement(plant: Plant, routes: [Route], kind: Kind, at: Cell) -> Placement {
  part = Part { kind, tag: plant.free_tag(kind), at, is_normally_on: kind == :valve }
  if not kind.is_inline and kind != :tee { return Placement { part } }

  // Where two pipes cross, the later one is on top.
  for route in reverse routes {
    facing = route.facing_at(middle_of(part)) else continue
    return Placement { part: Part { ..part, facing }, pipe: route.pipe }
  }

  Placement { part }
}

// Somewhere clear of all parts and pipes, for a person who has no pointer.
pub fn free_cell(plant: Plant, routes: [Route], kind: Kind) -> Cell? {
  for y in 1..rows {
    for x in 1..columns {
      tried = placement(plant, routes, kind, Cell { x, y })
      if tried.pipe is none and plant.has_room_for(tried.part) { return tried.part.at }
    }
  }

  none
}

// The nearest cell that way which has room for the part. It steps over other parts, as a drag can.
pub fn next_cell(plant: Plant, id: PartId, toward: Facing) -> Cell? {
  part = try plant.parts.get(id)
  var x = part.at.x + toward.dx, y = part.at.y + toward.dy
  while 0 < x < columns and 0 < y < rows {
    at = Cell { x, y }
    if plant.has_room_for(Part { ..part, at }, moving: id) { return at }
    x += toward.dx
    y += toward.dy
  }

  none
}

pub fn Placement.apply(self, edit plant: Plant) -> PartId {
  id = plant.add(@part)
  if @pipe is some(pipe) {
    plant.remove_pipe(pipe)
    plant.join(pipe.from, inlet(id))
    plant.join(if @part.kind.has_outlet() { outlet(id) } else { inlet(id) }, pipe.to)
  }

  id
}
