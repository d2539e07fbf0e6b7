// Lays each pipe out in straight runs, keeping clear of parts and of the pipes before it. A route
// is only how a pipe looks, and has no bearing on what it joins.
import ../rules/part { Facing, Part, columns, rows }
import ../rules/plant { Link, PartId, Plant, Side }

// The size of half a cell in the drawing's own units.
pub const unit = 20

// A place on the sheet, in half cells.
pub data Point { x: Int, y: Int }

// `crossed` has the parts that it's drawn over, for want of a way round.
pub data Route { key pipe: Link, corners: List<Point>, crossed: List<PartId> }

const width = 2 * columns + 1
const height = 2 * rows + 1

// These are in the same units as length.
const cost_of_part = 60
const cost_of_pipe = 8
const cost_of_bend = 2

// A pipe that's hemmed in crosses what's in its way, and not its own part, so that the warning
// names the one to move. So a point of its own part counts as this many of another's.
const weight_of_own_part = 10

pub fn middle_of(part: Part) -> Point { Point { x: 2 * part.at.x, y: 2 * part.at.y } }

// Where a port is, or a place that's `beyond` it, straight out from the part.
pub fn port_point(part: Part, side: Side, beyond: Int = 0) -> Point {
  middle = middle_of(part)
  if part.kind == :tee { return middle }
  distance = (part.kind.reach + beyond) * if side == :outlet { 1 } else { -1 }
  Point {
    x: (middle.x + part.facing.dx * distance).clamp(0, width - 1),
    y: (middle.y + part.facing.dy * distance).clamp(0, height - 1),
  }
}

spec fn is_on(part: Part, point: Point) -> Bool {
  (point.x - 2 * part.at.x).abs() <= part.half_width()
    and (point.y - 2 * part.at.y).abs() <= part.half_height()
}

spec fn is_between(point: Point, from: Point, to: Point) -> Bool {
  (from.x <= point.x <= to.x or to.x <= point.x <= from.x)
    and (from.y <= point.y <= to.y or to.y <= point.y <= from.y)
}

// The route is on the part or its edge, somewhere other than where it starts or ends.
spec fn touches(corners: [Point], part: Part) -> Bool {
  any i in 1..corners.size {
    any point: Point {
      is_between(point, corners[i - 1], corners[i])
        and is_on(part, point)
        and not (i == 1 and point == corners[0])
        and not (i == corners.size - 1 and point == corners[i])
    }
  }
}

pub fn route_pipes(plant: Plant) -> List<Route> {
  claim result.map(route => route.pipe) == plant.pipes

  // No pipe is drawn through a part unless its route says so.
  claim every route in result {
    every id, part in plant.parts {
      if touches(route.corners, part) { route.crossed.has(id) }
    }
  }

  var floor = Floor {
    costs: List.filled(width * height, 1),
    parts: List.filled(width * height, none),
  }

  for id, part in plant.parts { floor.stand(id, part) }

  var routes = List<Route>()
  for pipe in plant.pipes {
    corners = floor.route_for(plant, pipe)
    for point in points_along(corners) { floor.costs[point.index()] += cost_of_pipe }
    routes.push(Route { pipe, crossed: parts_crossed(plant, corners), corners })
  }

  routes
}

// There are two routers. The search could lay every pipe, but it can pick another shape, and routes
// aren't saved, so people's drawings would change their look. So the cheapest simple route is kept
// if it's clear, and the search is only for a pipe whose simple route touches a part.
fn Floor.route_for(self, plant: Plant, pipe: Link) -> List<Point> {
  simple =
    simple_routes(plant, pipe).min_by(way => @cost_of(way)) else panic("there's always a choice")
  if parts_crossed(plant, simple).is_empty() { return simple }
  @way_round(pipe, simple[0], simple[simple.size - 1])
}

fn parts_crossed(plant: Plant, corners: [Point]) -> List<PartId> {
  claim every id, part in plant.parts {
    if touches(corners, part) { result.has(id) }
  }

  plant.parts.keys().filter(id => is_crossed(plant.parts[id], corners))
}

fn is_crossed(part: Part, corners: [Point]) -> Bool {
  claim if touches(corners, part) { result }

  (middle, across, down) = (middle_of(part), part.half_width(), part.half_height())
  for i in 1..corners.size {
    // The stretch of this run that's on the part.
    (from, to) = (corners[i - 1], corners[i])
    low = Point {
      x: max(min(from.x, to.x), middle.x - across),
      y: max(min(from.y, to.y), middle.y - down),
    }

    high = Point {
      x: min(max(from.x, to.x), middle.x + across),
      y: min(max(from.y, to.y), middle.y + down),
    }

    if low.x > high.x or low.y > high.y { continue }
    is_an_end = (i == 1 and low == from) or (i == corners.size - 1 and low == to)
    if low != high or not is_an_end { return true }
  }

  false
}

// What it costs to take a pipe over each point, and which part is there.
data Floor { costs: List<Int>, parts: List<PartId?> }

fn Point.index(self) -> Int { @y * width + @x }

fn Floor.stand(edit self, id: PartId, part: Part) {
  middle = middle_of(part)
  for y in max(middle.y - part.half_height(), 0)..min(middle.y + part.half_height() + 1, height) {
    for x in max(middle.x - part.half_width(), 0)..min(middle.x + part.half_width() + 1, width) {
      @costs[Point { x, y }.index()] += cost_of_part
      @parts[Point { x, y }.index()] = id
    }
  }
}

fn Floor.cost_of(self, corners: [Point]) -> Int {
  points_along(corners).sum(point => @costs[point.index()]) + cost_of_bend * corners.size
}

// Every route that leaves both ports straight, and goes between them by one row or one column.
fn simple_routes(plant: Plant, pipe: Link) -> List<List<Point>> {
  (first, last) = (plant.parts[pipe.from.part], plant.parts[pipe.to.part])
  (start, end) = (port_point(first, pipe.from.side), port_point(last, pipe.to.side))
  a = port_point(first, pipe.from.side, beyond: 1)
  b = port_point(last, pipe.to.side, beyond: 1)
  by_column = List.filled_by(width, x => corners_of([
    start,
    a,
    Point { x, y: a.y },
    Point { x, y: b.y },
    b,
    end,
  ]))
  by_row = List.filled_by(height, y => corners_of([
    start,
    a,
    Point { x: a.x, y },
    Point { x: b.x, y },
    b,
    end,
  ]))
  by_column + by_row
}

// A way from a pipe's start as far as `at`, where it's running level or upright. `over_parts`
// counts its points that are on a part, and `cost` includes the distance that's left.
data Trail { at: Point, is_level: Bool, over_parts: Int, cost: Int, previous: Int? = none }

fn Trail.index(self) -> Int {
  2 * @at.index() + if @is_level { 1 } else { 0 }
}

fn is_better(a: Trail, b: Trail) -> Bool {
  if a.over_parts == b.over_parts { a.cost < b.cost } else { a.over_parts < b.over_parts }
}

// Of the routes of any shape that are least over parts, the cheapest. This is an A* search.
fn Floor.way_round(self, pipe: Link, start: Point, end: Point) -> List<Point> {
  var best: List<Trail?> = List.filled(2 * width * height, none), waiting = Heap<Trail>()
  for is_level in [true, false] {
    first = Trail { at: start, is_level, over_parts: 0, cost: distance(start, end) }
    best[first.index()] = first
    waiting.push(first, is_better)
  }

  loop {
    trail = waiting.pop(is_better) else panic("every point can be reached")
    if trail.at == end { return retraced(trail, best) }
    for facing in Facing.all {
      next = @step(pipe, trail, facing, end) else continue
      if best[next.index()] is some(known) and not is_better(next, known) { continue }
      best[next.index()] = next
      waiting.push(next, is_better)
    }
  }
}

// It's none if it would leave the sheet.
fn Floor.step(self, pipe: Link, trail: Trail, facing: Facing, end: Point) -> Trail? {
  at = Point { x: trail.at.x + facing.dx, y: trail.at.y + facing.dy }
  if not (0 <= at.x < width and 0 <= at.y < height) { return none }
  is_level = facing.dy == 0
  bend = if is_level == trail.is_level { 0 } else { cost_of_bend }
  over_part = match @parts[at.index()] {
    some(id) if at != end => if id == pipe.from.part or id == pipe.to.part {
      weight_of_own_part
    } else {
      1
    }
    else => 0
  }

  Trail {
    at,
    is_level,
    over_parts: trail.over_parts + over_part,
    cost: trail.cost + @costs[at.index()] + bend + distance(at, end) - distance(trail.at, end),
    previous: trail.index(),
  }
}

fn distance(from: Point, to: Point) -> Int { (to.x - from.x).abs() + (to.y - from.y).abs() }

fn retraced(last: Trail, best: [Trail?]) -> List<Point> {
  var points: List<Point> = [last.at], previous = last.previous
  while previous is some(index) {
    trail = best[index] else panic("a trail is kept before it's extended")
    points.push(trail.at)
    previous = trail.previous
  }

  corners_of(points.reversed())
}

fn heading(from: Point, to: Point) -> Point {
  Point { x: (to.x - from.x).clamp(-1, 1), y: (to.y - from.y).clamp(-1, 1) }
}

// Leaves out the points at which a route doesn't turn.
fn corners_of(points: [Point]) -> List<Point> {
  var corners = List<Point>()
  for point in points {
    if corners.last() == point { continue }
    if corners is [.., before, last] and heading(before, last) == heading(last, point) {
      _ = corners.pop()
    }

    corners.push(point)
  }

  corners
}

// Every point that a route passes over, after its first.
fn points_along(corners: [Point]) -> List<Point> {
  var points = List<Point>(), here = corners[0]
  for corner in corners {
    step = heading(here, corner)
    while here != corner {
      here = Point { x: here.x + step.x, y: here.y + step.y }
      points.push(here)
    }
  }

  points
}

// The way that a route is going as it comes to this point, if it does.
pub fn Route.facing_at(self, point: Point) -> Facing? {
  points = [@corners[0]] + points_along(@corners)
  before = try points.get((try points.find(point)) - 1)
  Facing.all.first_where(facing => heading(before, point) == Point { x: facing.dx, y: facing.dy })
}

// The corners as an SVG polyline's `points`.
pub fn svg_points(corners: [Point]) -> Text {
  corners.map(point => "{point.x * unit},{point.y * unit}").join(" ")
}
