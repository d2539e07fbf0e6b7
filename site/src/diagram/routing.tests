import ../rules/example { example_room }
import ../rules/part { Cell, Facing }
import ../rules/plant { Port, inlet, outlet }
import ../rules/sketch { id }

test "a pipe goes round a part that's in its way" {
  var plant = Plant()
  first = plant.add(Part { kind: :valve, tag: "V1", at: Cell { x: 2, y: 5 } })
  _ = plant.add(Part { kind: :pump, tag: "P1", at: Cell { x: 5, y: 5 } })
  last = plant.add(Part { kind: :valve, tag: "V2", at: Cell { x: 8, y: 5 } })
  plant.join(outlet(first), inlet(last))
  expect svg_points(route_pipes(plant)[0].corners)
    == "100,200 120,200 120,160 280,160 280,200 300,200"
}

test "no two of the example's pipes touch, except at their ends" {
  inner = route_pipes(example_room().plant)
    .flat_map(route => points_along(route.corners).filter(point => point != route.corners.last()))
  expect Set.of(inner).size == inner.size
}

test "a route runs square from port to port, wherever they are" (
  a: Cell,
  b: Cell,
  facing: Facing,
  side: Side,
) {
  var plant = Plant()
  valve = Part { kind: :valve, tag: "V1", at: a, facing }
  pump = Part { kind: :pump, tag: "P1", at: b }
  if not valve.is_clear_of(pump) { return }
  (from, to) = (plant.add(valve), plant.add(pump))
  plant.join(if side == :inlet { inlet(from) } else { outlet(from) }, inlet(to))
  corners = route_pipes(plant)[0].corners
  expect corners.first() == port_point(valve, side) and corners.last() == port_point(pump, :inlet)
  for i in 1..corners.size {
    expect corners[i - 1].x == corners[i].x or corners[i - 1].y == corners[i].y
  }
}

test "a pipe across the example goes round the closed valve that's in its way" {
  (from, to, side, valve) = each(("T5", "T9", Side.inlet, "V9"), ("T6", "V13", :outlet, "V8"))
  var plant = example_room().plant
  plant.join(inlet(id(plant, from)), Port { part: id(plant, to), side })
  route = route_pipes(plant).last() else panic("it has pipes")
  expect not points_along(route.corners).has(middle_of(plant.parts[id(plant, valve)]))
}
