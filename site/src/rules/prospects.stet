// Rules changeovers out by the pipework alone, which is far quicker than working out their flow.
// Nothing here may rule out one that could be the best, or the page would wrongly say there's none.
import ./isolation { Cut }
import ./lineup {
  Lineup, drawn_links, lineup_after, normal_running, open_links, ports_of, waterways,
}
import ./part { Kind }
import ./plant { PartId, Plant, Port, forward, inlet, outlet }
import ./search { explore, turned_round }

const effort_of_a_port = 3

type Way = upstream | downstream

// `pools` have to stay filtered. Each of the `needs` has switches of which a changeover must have
// at least one, and `effort` is what has been spent so far.
pub type Prospects {
  plant: Plant,
  cut: Cut,
  pools: List<PartId>,
  neighbors: Map<(Port, Way), List<Port>> = Map(),
  needs: List<List<PartId>> = [],
  pub readonly effort: Int = 0,
}

pub fn Prospects.new(plant: Plant, cut: Cut, pools: [PartId]) -> Prospects {
  var prospects = Prospects { plant, cut, pools: pools.list() }

  // Any pump may be stopped, and then water can pass it either way.
  for link in waterways(plant, Set.of(parts_of(plant, :valve))) {
    prospects.neighbors.get_or_insert((link.from, :downstream), []).push(link.to)
    prospects.neighbors.get_or_insert((link.to, :upstream), []).push(link.from)
  }

  prospects
}

fn parts_of(plant: Plant, kind: Kind) -> List<PartId> {
  plant.parts.keys().filter(id => plant.is_a(id, kind))
}

// Leaves out the switches that drain a pool, are in some other circuit, or could carry no water.
pub fn Prospects.worth_trying(edit self, switches: [PartId]) -> List<PartId> {
  claim every id in result { switches.has(id) }

  waste = waste_valves(@plant)
  in_pools = parts_of(@plant, :pool).flat_map(id => [forward(id), forward(id).reversed()])
  links = drawn_links(@plant).filter(link => not waste.any(id => link.crosses(id))) + in_pools
  circuit = explore(links, [inlet(@cut.target), outlet(@cut.target)])
  near = switches.filter(id => circuit.has(inlet(id)) and not waste.has(id))
  all_on = lineup_after(@plant, near, [])
  var useful = List<PartId>()
  for id in near {
    if @joins_pools(all_on, inlet(id), outlet(id)) or @joins_pools(all_on, outlet(id), inlet(id)) {
      useful.push(id)
    }
  }

  useful
}

// The valves that would drain a pool if they alone were opened in normal running.
fn waste_valves(plant: Plant) -> List<PartId> {
  open = open_links(plant, normal_running(plant))
  fed = explore(open, ports_of(plant, :pool))
  drained = explore(turned_round(open), ports_of(plant, :drain))
  parts_of(plant, :valve).filter(
    id => (fed.has(inlet(id)) and drained.has(outlet(id)))
      or (fed.has(outlet(id)) and drained.has(inlet(id)))
  )
}

// Whether the needs that are known so far could all be met, by adding this many switches that were
// drawn later than any in the set.
pub fn Prospects.can_complete(edit self, set: [PartId], spare: Int) -> Bool {
  var counted = Set<PartId>(), fewest = 0
  for need in @needs {
    @effort += 1 + need.size
    if set.any(id => need.has(id)) { continue }
    later = need.filter(id => set.all(earlier => earlier < id))
    if later.is_empty() { return false }

    // Needs that have no switch in common take one each.
    if later.any(id => counted.has(id)) { continue }
    for id in later { counted.add(id) }
    fewest += 1
  }

  fewest <= spare
}

// If it won't do, what it lacks is remembered, which rules out others like it.
pub fn Prospects.might_do(edit self, set: [PartId], choices: [PartId]) -> Bool {
  if @could_filter(set) { return true }
  var wider = set.list()
  loop {
    var not_enough = copy wider
    need = @left_over(edit not_enough, choices.filter(id => not wider.has(id)))
    wider += need
    @needs.push(copy need)
    if need.is_empty() or @could_filter(wider) { return false }
  }
}

// Adds as many of the choices as it can while the set is still not enough, and returns the rest.
fn Prospects.left_over(
  edit self,
  edit not_enough: List<PartId>,
  choices: [PartId],
) -> List<PartId> {
  if not @could_filter(not_enough + choices) {
    not_enough += choices
    return []
  }

  if choices.size == 1 { return choices.list() }
  first = @left_over(edit not_enough, choices[..choices.size / 2])
  first + @left_over(edit not_enough, choices[choices.size / 2..])
}

// While the work is done, each pool needs an open way through a filter and back, and a running pump
// that's open to it. One more switch never makes this false.
fn Prospects.could_filter(edit self, set: [PartId]) -> Bool {
  lineup = lineup_after(@plant, set, @cut.valves)
  var unfiltered = copy @pools, unpumped = copy @pools
  for id in parts_of(@plant, :filter) {
    if unfiltered.is_empty() { break }
    (from, to) = @pools_through(lineup, inlet(id), outlet(id)) else continue
    unfiltered.retain(pool => not (from.has(pool) and to.has(pool)))
  }

  if not unfiltered.is_empty() { return false }
  for id in parts_of(@plant, :pump).filter(id => lineup.has(id)) {
    if unpumped.is_empty() { break }
    (from, to) = @pools_through(lineup, inlet(id), outlet(id)) else continue
    unpumped.retain(pool => not (from.has(pool) or to.has(pool)))
  }

  unpumped.is_empty()
}

fn Prospects.joins_pools(edit self, lineup: Lineup, entry: Port, exit: Port) -> Bool {
  @pools_through(lineup, entry, exit) is not none
}

// The pools that could feed a part at one port, and those that it could feed from the other. It's
// none unless there are some of each.
fn Prospects.pools_through(
  edit self,
  lineup: Lineup,
  entry: Port,
  exit: Port,
) -> (List<PartId>, List<PartId>)? {
  from = @pools_from(lineup, entry, :upstream)
  if from.is_empty() { return none }
  to = @pools_from(lineup, exit, :downstream)
  if to.is_empty() { none } else { (from, to) }
}

// It doesn't cross the part that it starts from, or go on past a pool, as no pump's push does.
// Unlike `explore` it keeps no paths, since one plan may need thousands of these.
fn Prospects.pools_from(edit self, lineup: Lineup, start: Port, way: Way) -> List<PartId> {
  var seen = Set.of([start]), waiting: List<Port> = [start], pools = List<PartId>()
  while waiting.pop() is some(port) {
    id = port.part
    if @plant.is_a(id, :pool) {
      pools.push(id)
      continue
    }

    is_shut = id == start.part or (@plant.is_a(id, :valve) and not lineup.has(id))
    for next in @neighbors.get((port, way)) else continue {
      if seen.has(next) or (is_shut and next.part == id) { continue }
      seen.add(next)
      waiting.push(next)
    }
  }

  @effort += effort_of_a_port * seen.size
  pools
}
