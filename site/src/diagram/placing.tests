import ../rules/example { example_room }

test "in the example, the keys can take a new part to any cell that has room for it" {
  var plant = example_room().plant
  kind = each(Kind.all)
  start = free_cell(plant, routing.route_pipes(plant), kind) else panic("the example has room")
  part = Part { kind, tag: "New", at: start }
  id = plant.add(part)
  var reached = Set.of([start]), waiting: List<Cell> = [start]
  while waiting.pop() is some(at) {
    plant.move(id, at, part.facing)
    for next in Facing.all.filter_map(toward => next_cell(plant, id, toward)) {
      if not reached.has(next) { waiting.push(next) }
      reached.add(next)
    }
  }

  for y in 1..rows {
    for x in 1..columns {
      at = Cell { x, y }
      expect reached.has(at) == plant.has_room_for(Part { ..part, at }, moving: id)
    }
  }
}
