import random { Rng }
import ../rules/example { example_room }
import ../rules/part { Cell, Facing, Kind }
import ../rules/plant { PartId, Port, inlet, outlet }
import ../rules/sketch { id }

test "a pipe goes round a part that's in its way" {
  var plant = Plant()
  first = plant.add(Part { kind: :valve, tag: "V1", at: Cell { x: 2, y: 5 } })
  _ = plant.add(Part { kind: :pump, tag: "P1", at: Cell { x: 5, y: 5 } })
  last = plant.add(Part { kind: :valve, tag: "V2", at: Cell { x: 8, y: 5 } })
  plant.join(outlet(first), inlet(last))
  expect svg_points(route_pipes(plant)[0].corners)
    == "100,200 120,200 120,160 280,160 280,200 300,200"
}

test "no two of the example's pipes touch, except at their ends" {
  inner = route_pipes(example_room().plant)
    .flat_map(route => points_along(route.corners).filter(point => point != route.corners.last()))
  expect Set.of(inner).size == inner.size
}

test "a route runs square from port to port, wherever they are" (
  a: Cell,
  b: Cell,
  facing: Facing,
  side: Side,
) {
  var plant = Plant()
  valve = Part { kind: :valve, tag: "V1", at: a, facing }
  pump = Part { kind: :pump, tag: "P1", at: b }
  if not valve.is_clear_of(pump) { return }
  (from, to) = (plant.add(valve), plant.add(pump))
  plant.join(if side == :inlet { inlet(from) } else { outlet(from) }, inlet(to))
  corners = route_pipes(plant)[0].corners
  expect corners.first() == port_point(valve, side) and corners.last() == port_point(pump, :inlet)
  for i in 1..corners.size {
    expect corners[i - 1].x == corners[i].x or corners[i - 1].y == corners[i].y
  }
}

test "a pipe across the example goes round the closed valve that's in its way" {
  (from, to, side, valve) = each(("T5", "T9", Side.inlet, "V9"), ("T6", "V13", :outlet, "V8"))
  var plant = example_room().plant
  plant.join(inlet(id(plant, from)), Port { part: id(plant, to), side })
  route = route_pipes(plant).last() else panic("it has pipes")
  expect not points_along(route.corners).has(middle_of(plant.parts[id(plant, valve)]))
}

test "the example's pipes keep their look" {
  expect route_pipes(example_room().plant).map(route => svg_points(route.corners)) == [
    "160,80 80,80 80,180",
    "80,220 80,300",
    "80,340 80,440",
    "80,440 140,440",
    "180,440 220,440",
    "260,440 300,440",
    "340,440 380,440",
    "420,440 480,440",
    "480,440 560,440",
    "560,440 560,320 620,320",
    "660,320 720,320",
    "720,320 720,380",
    "720,500 720,560",
    "720,560 880,560",
    "880,560 980,560",
    "1020,560 1080,560 1080,200",
    "1080,200 1080,80 980,80",
    "940,80 880,80",
    "800,80 740,80",
    "700,80 640,80",
    "640,80 540,80",
    "500,80 420,80",
    "380,80 320,80",
    "80,440 80,560 140,560",
    "180,560 220,560",
    "260,560 300,560",
    "340,560 380,560",
    "420,560 480,560 480,440",
    "560,440 560,560 620,560",
    "660,560 720,560",
    "720,320 780,320",
    "820,320 880,320",
    "880,320 960,320 960,380",
    "880,560 880,500",
    "880,460 880,320",
    "1080,200 860,200",
    "820,200 640,200 640,80",
  ]
}

// Each point of the sheet that has a part on it.
fn ground_plan(plant: Plant) -> Map<Point, PartId> {
  var ground = Map<Point, PartId>()
  for id, part in plant.parts {
    for dx in -part.half_width()..=part.half_width() {
      for dy in -part.half_height()..=part.half_height() {
        ground[Point { x: 2 * part.at.x + dx, y: 2 * part.at.y + dy }] = id
      }
    }
  }

  ground
}

// The parts that a route touches anywhere between its ends.
fn touched(ground: Map<Point, PartId>, route: Route) -> Set<PartId> {
  points = points_along(route.corners)
  Set.of(points[..points.size - 1].filter_map(point => ground.get(point)))
}

// Floods the free points from one end, to see whether that gets to the other.
fn has_a_way_round(ground: Map<Point, PartId>, start: Point, end: Point) -> Bool {
  var seen = Set.of([start]), waiting: List<Point> = [start]
  while waiting.pop() is some(here) {
    for facing in Facing.all {
      next = Point { x: here.x + facing.dx, y: here.y + facing.dy }
      if next == end { return true }
      is_on_sheet = 0 <= next.x <= 2 * columns and 0 <= next.y <= 2 * rows
      if not is_on_sheet or ground.has(next) or seen.has(next) { continue }
      seen.add(next)
      waiting.push(next)
    }
  }

  false
}

// Parts of any kind, packed into the sheet's corner tightly or loosely, with pipes between any
// dots.
fn jumble(edit rng: Rng) -> Plant {
  var plant = Plant()
  spread = 8 + rng.below(10)
  for i in 0..40 {
    at = Cell.nearest(1 + rng.below(spread), 1 + rng.below(spread))
    (kind, facing) = (Kind.all[rng.below(Kind.all.size)], Facing.all[rng.below(4)])
    _ = plant.add(Part { kind, tag: "{i}", at, facing }) catch _ { continue }
  }

  ports = plant.parts.keys().flat_map(id => plant.ports(id))
  for _ in 0..10 {
    plant.join(ports[rng.below(ports.size)], ports[rng.below(ports.size)]) catch _ { continue }
  }

  plant
}

test "in any drawing, a pipe touches a part between its ends only if it has no way round" (
  seed: Int,
) {
  set_time_limit(120s)
  var rng = random.new(seed)
  plant = jumble(edit rng)
  ground = ground_plan(plant)
  for route in route_pipes(plant) {
    (from, to) = (route.pipe.from, route.pipe.to)
    start = port_point(plant.parts[from.part], from.side)
    end = port_point(plant.parts[to.part], to.side)
    expect route.corners.first() == start and route.corners.last() == end
    for i in 1..route.corners.size {
      expect route.corners[i - 1].x == route.corners[i].x
        or route.corners[i - 1].y == route.corners[i].y
    }

    expect touched(ground, route).is_empty() == has_a_way_round(ground, start, end)
    expect route.crossed == touched(ground, route).keys().sorted()
  }
}

test "no pipe that can be added to the example crosses a part, however many there are" {
  set_time_limit(120s)
  var plant = example_room().plant
  ports = plant.parts.keys().flat_map(id => plant.ports(id))
  for from in ports {
    for to in ports {
      plant.join(from, to) catch _ { continue }
    }
  }

  ground = ground_plan(plant)
  expect plant.pipes.size == 37 + 1480
  expect route_pipes(plant).count(route => not touched(ground, route).is_empty()) == 0
}

test "a dot that's on the sheet's edge has no way round its own part" {
  var plant = Plant()
  pool = plant.add(Part { kind: :pool, tag: "Pool", at: Cell { x: 2, y: 5 } })
  tee = plant.add(Part { kind: :tee, tag: "T1", at: Cell { x: 8, y: 9 } })
  plant.join(inlet(tee), inlet(pool))
  expect route_pipes(plant)[0].crossed == [pool]
}
