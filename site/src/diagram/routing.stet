// Lays each pipe out in straight runs, keeping clear of parts and of the pipes before it. A route
// is only how a pipe looks, and has no bearing on what it joins.
import ../rules/part { Facing, Part, columns, rows }
import ../rules/plant { Link, Plant, Side }

// The size of half a cell in the drawing's own units.
pub const unit = 20

// A place on the sheet, in half cells.
pub data Point { x: Int, y: Int }

pub data Route { key pipe: Link, corners: List<Point> }

const width = 2 * columns + 1
const height = 2 * rows + 1

// These are in the same units as length.
const cost_of_part = 60
const cost_of_pipe = 8
const cost_of_bend = 2

pub fn middle_of(part: Part) -> Point { Point { x: 2 * part.at.x, y: 2 * part.at.y } }

// Where a port is, or a place that's `beyond` it, straight out from the part.
pub fn port_point(part: Part, side: Side, beyond: Int = 0) -> Point {
  middle = middle_of(part)
  if part.kind == :tee { return middle }
  distance = (part.kind.reach + beyond) * if side == :outlet { 1 } else { -1 }
  Point {
    x: (middle.x + part.facing.dx * distance).clamp(0, width - 1),
    y: (middle.y + part.facing.dy * distance).clamp(0, height - 1),
  }
}

pub fn route_pipes(plant: Plant) -> List<Route> {
  var floor = Floor { costs: List.filled(width * height, 1) }
  for _, part in plant.parts { floor.stand(part) }

  var routes = List<Route>()
  for pipe in plant.pipes {
    corners =
      choices(plant, pipe).min_by(way => floor.cost_of(way)) else panic("there's always a choice")
    for point in points_along(corners) { floor.costs[point.index()] += cost_of_pipe }
    routes.push(Route { pipe, corners })
  }

  routes
}

// What it costs to take a pipe over each point.
data Floor { costs: List<Int> }

fn Point.index(self) -> Int { @y * width + @x }

fn Floor.stand(edit self, part: Part) {
  middle = middle_of(part)
  for y in max(middle.y - part.half_height(), 0)..min(middle.y + part.half_height() + 1, height) {
    for x in max(middle.x - part.half_width(), 0)..min(middle.x + part.half_width() + 1, width) {
      @costs[Point { x, y }.index()] += cost_of_part
    }
  }
}

fn Floor.cost_of(self, corners: [Point]) -> Int {
  points_along(corners).sum(point => @costs[point.index()]) + cost_of_bend * corners.size
}

// Every route that leaves both ports straight, and goes between them by one row or one column.
fn choices(plant: Plant, pipe: Link) -> List<List<Point>> {
  (first, last) = (plant.parts[pipe.from.part], plant.parts[pipe.to.part])
  (start, end) = (port_point(first, pipe.from.side), port_point(last, pipe.to.side))
  a = port_point(first, pipe.from.side, beyond: 1)
  b = port_point(last, pipe.to.side, beyond: 1)
  by_column = List.filled_by(width, x => corners_of([
    start,
    a,
    Point { x, y: a.y },
    Point { x, y: b.y },
    b,
    end,
  ]))
  by_row = List.filled_by(height, y => corners_of([
    start,
    a,
    Point { x: a.x, y },
    Point { x: b.x, y },
    b,
    end,
  ]))
  by_column + by_row
}

fn heading(from: Point, to: Point) -> Point {
  Point { x: (to.x - from.x).clamp(-1, 1), y: (to.y - from.y).clamp(-1, 1) }
}

// Leaves out the points at which a route doesn't turn.
fn corners_of(points: [Point]) -> List<Point> {
  var corners = List<Point>()
  for point in points {
    if corners.last() == point { continue }
    if corners is [.., before, last] and heading(before, last) == heading(last, point) {
      _ = corners.pop()
    }

    corners.push(point)
  }

  corners
}

// Every point that a route passes over, after its first.
fn points_along(corners: [Point]) -> List<Point> {
  var points = List<Point>(), here = corners[0]
  for corner in corners {
    step = heading(here, corner)
    while here != corner {
      here = Point { x: here.x + step.x, y: here.y + step.y }
      points.push(here)
    }
  }

  points
}

// The way that a route is going as it comes to this point, if it does.
pub fn Route.facing_at(self, point: Point) -> Facing? {
  points = [@corners[0]] + points_along(@corners)
  before = try points.get((try points.find(point)) - 1)
  Facing.all.first_where(facing => heading(before, point) == Point { x: facing.dx, y: facing.dy })
}

// The corners as an SVG polyline's `points`.
pub fn svg_points(corners: [Point]) -> Text {
  corners.map(point => "{point.x * unit},{point.y * unit}").join(" ")
}
