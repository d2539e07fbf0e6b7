// A slow, exact model of the flow in a generated plant, which shares no code with the real one. It
// works on whole runs and not on links, uses whole numbers with no thresholds, tries every way that
// the one-way parts could be shut, and finds routes by listing them all.
import ./random_plants { Run }

// Places 1 to 3 are the tees. The pool is one place, since it's open water.
const pool = 0
const drain = 4
const places = 5

// A way along the run that's at this position in the list.
pub data Leg { run: Int, is_forward: Bool }

fn Leg.ends(self, runs: [Run]) -> (Int, Int) {
  (start, end) = (Int(runs[@run].from), Int(runs[@run].to))
  if @is_forward { (start, end) } else { (end, start) }
}

pub fn open_legs(runs: [Run]) -> List<Leg> {
  var legs = List<Leg>()
  for i, run in runs {
    if run.fitting == :closed_valve { continue }
    legs.push(Leg { run: i, is_forward: true })
    if not is_one_way(run) { legs.push(Leg { run: i, is_forward: false }) }
  }

  legs
}

fn is_one_way(run: Run) -> Bool { run.fitting is :one_way | :running_pump }

// The legs that are on some route from the pool, back to it or to the drain, with no tee in it
// twice.
pub fn on_routes(runs: [Run], legs: [Leg]) -> Set<Leg> { Set.of(routes_on(runs, legs, [pool], [])) }

fn routes_on(runs: [Run], legs: [Leg], visited: [Int], route: [Leg]) -> List<Leg> {
  var found = List<Leg>()
  for leg in legs {
    (from, to) = leg.ends(runs)
    if visited.last() != from or route.any(done => done.run == leg.run) { continue }
    if to == pool or to == drain {
      found += route + [leg]
    } else if not visited.has(to) {
      found += routes_on(runs, legs, visited + [to], route + [leg])
    }
  }

  found
}

// Whether water can get from the end of this run back to its start, without going by the pool.
pub fn is_short_circuited(runs: [Run], run: Int) -> Bool {
  ways = open_legs(runs).map(leg => leg.ends(runs)).filter(way => way.0 != pool)
  var reached = Set.of([Int(runs[run].to)])
  for _ in 0..places {
    for (from, to) in ways {
      if reached.has(from) { reached.add(to) }
    }
  }

  reached.has(runs[run].from) and runs[run].from != pool
}

// The legs that water is pushed along, apart from those in closed loops.
pub fn moving_legs(runs: [Run]) -> List<Leg> {
  pushed = pushed_legs(runs)
  either_way = pushed + pushed.map(leg => Leg { ..leg, is_forward: not leg.is_forward })
  routed = on_routes(runs, either_way)
  pushed.filter(leg => routed.any(other => other.run == leg.run))
}

fn pushed_legs(runs: [Run]) -> List<Leg> {
  open = List.filled_by(runs.size, i => i).filter(i => runs[i].fitting != :closed_valve)
  one_way = open.filter(i => is_one_way(runs[i]))
  for choice in 0..1 << one_way.size {
    var shut = List<Int>()
    for bit, i in one_way {
      if (choice >> bit) & 1 == 1 { shut.push(i) }
    }

    passing = open.filter(i => not shut.has(i))
    heads = heads_with(passing.map(i => runs[i]))
    push = runs.map(run => heads.push(run))
    if one_way.all(i => if shut.has(i) { push[i] <= 0 } else { push[i] >= 0 }) {
      return passing.filter(i => push[i] != 0).map(i => Leg { run: i, is_forward: push[i] > 0 })
    }
  }

  panic("no choice of shut parts agrees with its own pressures")
}

// Each place's head is its entry in `scaled`, divided by `scale`.
data Heads { scaled: List<i128>, scale: i128 }

fn boost(run: Run) -> i128 {
  if run.fitting == :running_pump { 1 } else { 0 }
}

fn Heads.push(self, run: Run) -> i128 { @scaled[run.from] - @scaled[run.to] + boost(run) * @scale }

// In sixtieths of a link's. A run is three links long, and one more for each end that's in the
// pool.
fn conductance(run: Run) -> i128 {
  [i128(20), 15, 12][[run.from, run.to].count(end => end == pool)]
}

// What flows into each place equals what flows out, and Cramer's rule solves that. No flow changes
// the pool's head, which is zero. The drain conducts a millionth as well as a link.
fn heads_with(runs: [Run]) -> Heads {
  var matrix = List.filled(places, List.filled(places, i128(0)))
  var supply = List.filled(places, i128(0))
  for run in runs {
    for (here, there, sign) in [(run.from, run.to, -1), (run.to, run.from, 1)] {
      if here == pool { continue }
      weight = conductance(run) * if here == drain { 1_000_000 } else { 1 }
      matrix[here][here] += weight
      matrix[here][there] -= weight
      supply[here] += weight * sign * boost(run)
    }
  }

  for end in [pool, drain] + sealed_off(runs) { matrix[end][end] += 60 }
  supply[drain] -= 60 * 1000
  scaled = List.filled_by(places, column => {
    var replaced = copy matrix
    for row in 0..places { replaced[row][column] = supply[row] }
    determinant(replaced)
  })

  Heads { scaled, scale: determinant(matrix) }
}

// One tee from each group that has no run to the pool or the drain, whose head is taken to be zero.
fn sealed_off(runs: [Run]) -> List<Int> {
  var group = List.filled_by(places, place => if 1 <= place <= 3 { place } else { 0 })
  for run in runs {
    (a, b) = (group[run.from], group[run.to])
    group = group.map(it => if it == max(a, b) { min(a, b) } else { it })
  }

  [1, 2, 3].filter(tee => group[tee] == tee)
}

// `used` has a bit for each column that the rows above have taken.
fn determinant(rows: [List<i128>], used: Int = 0) -> i128 {
  top = rows.first() else return 1
  var total: i128 = 0, sign: i128 = 1
  for column, entry in top {
    if (used >> column) & 1 == 1 { continue }
    if entry != 0 {
      total += sign * entry * determinant(rows[1..], used: used | (1 << column))
    }

    sign = -sign
  }

  total
}
