fn place(edit plant: Plant, kind: Kind, x: Int, y: Int) -> PartId {
  plant.add(Part { kind, tag: plant.free_tag(kind), at: Cell { x, y } })
}

test "a removed part takes its pipes with it, and frees its tag but not its id" {
  var plant = Plant()
  first = place(edit plant, :valve, 2, 2)
  tee = place(edit plant, :tee, 4, 2)
  last = place(edit plant, :valve, 6, 2)
  plant.join(outlet(first), inlet(tee))
  plant.join(inlet(tee), inlet(last))
  plant.remove(last)
  expect plant.pipes == [Link { from: outlet(first), to: inlet(tee) }]
  again = place(edit plant, :valve, 6, 2)
  expect again != last and plant.parts[again].tag == "V2"
}

test "parts can't touch, or hang off the sheet" {
  var plant = Plant()
  valve = place(edit plant, :valve, 5, 5)
  expect place(edit plant, :pump, 6, 5) fails Refusal.no_room
  expect place(edit plant, :pool, 1, 10) fails Refusal.no_room
  filter = place(edit plant, :filter, 5, 7)
  expect plant.move(filter, Cell { x: 5, y: 7 }, :south) fails Refusal.no_room
  plant.move(valve, Cell { x: 5, y: 4 }, :east)
  plant.move(filter, Cell { x: 5, y: 7 }, :south)
}

test "a pipe joins real ports of two parts, once" {
  var plant = Plant()
  valve = place(edit plant, :valve, 2, 2)
  tee = place(edit plant, :tee, 4, 2)
  expect plant.join(inlet(valve), outlet(valve)) fails Refusal.same_part
  expect plant.join(inlet(valve), outlet(tee)) fails Refusal.no_such_part
  plant.join(inlet(valve), inlet(tee))
  expect plant.join(inlet(tee), inlet(valve)) fails Refusal.joined
}

test "a tag is never blank or shared" {
  var plant = Plant()
  first = place(edit plant, :valve, 2, 2)
  _ = place(edit plant, :valve, 4, 2)
  expect plant.set_tag(first, " ") fails Refusal.blank_tag
  expect plant.set_tag(first, " v2") fails Refusal.tag_taken
  plant.set_tag(first, "v1 ")
  expect plant.parts[first].tag == "v1"
}
