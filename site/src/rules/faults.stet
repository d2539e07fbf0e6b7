// What can be wrong with one lineup.
import ./flow { flow, has_exit, has_supply }
import ./lineup { Lineup, is_open, open_links, ports_of }
import ./plant { Link, PartId, Plant, backward, forward, inlet, outlet }
import ./search { explore, leads, misses_nothing, stays_on }

// How water is meant to be reaching a drain. A backwash sends all of it backward through a filter,
// and a rinse sends all of it forward.
pub type Permit = no_draining | backwash(PartId) | rinse(PartId) | any_route

pub type Fault =
  | blocked_pump(PartId)
  | dosing_without_flow(PartId)
  | draining(path: List<Link>)
  | removed_part

// Whether water that has come along this link may go on to a drain.
fn Permit.covers(self, link: Link) -> Bool {
  match self {
    :no_draining => false
    :backwash(filter) => link == backward(filter)
    :rinse(filter) => link == forward(filter)
    :any_route => true
  }
}

// The claims say this in their own words, so that a slip above can't hide in both.
spec fn is_meant(permit: Permit, link: Link) -> Bool {
  id = link.from.part
  purpose = if link.from.side == :outlet { Permit.backwash(id) } else { Permit.rinse(id) }
  permit == :any_route or (link.crosses(id) and link.from != link.to and permit == purpose)
}

// An open path from a pool to a drain, which the permit doesn't cover.
pub spec fn is_leak(plant: Plant, lineup: Lineup, permit: Permit, path: [Link]) -> Bool {
  reaches_drain(plant, path)
    and every link in path { is_open(plant, lineup, link) and not is_meant(permit, link) }
}

spec fn reaches_drain(plant: Plant, path: [Link]) -> Bool {
  path.last() is some(link)
    and plant.is_a(link.to.part, :drain)
    and leads(path, ports_of(plant, :pool), link.to)
}

pub spec fn is_running(plant: Plant, lineup: Lineup, id: PartId) -> Bool {
  (plant.is_a(id, :pump) or plant.is_a(id, :doser)) and lineup.has(id)
}

// Every pump and doser that's running has water moving through it, and nothing leaks.
pub spec fn is_safe(plant: Plant, lineup: Lineup, permit: Permit) -> Bool {
  (every id: PartId {
    if is_running(plant, lineup, id) { flow(plant, lineup).any(link => link.crosses(id)) }
  }) and (every path: List<Link> { not is_leak(plant, lineup, permit, path) })
}

spec fn is_on_an_open_path(plant: Plant, lineup: Lineup, id: PartId) -> Bool {
  (has_supply(plant, lineup, inlet(id)) and has_exit(plant, lineup, outlet(id)))
    or (has_supply(plant, lineup, outlet(id)) and has_exit(plant, lineup, inlet(id)))
}

pub fn faults(plant: Plant, lineup: Lineup, permit: Permit) -> List<Fault> {
  claim result.is_empty() == is_safe(plant, lineup, permit)

  // Whatever the pressure model says, a pump or a doser is never passed while it's running shut in.
  claim every id: PartId {
    if result.is_empty() and is_running(plant, lineup, id) { is_on_an_open_path(plant, lineup, id) }
  }

  moving = flow(plant, lineup)
  var found = starved(plant, lineup, moving)
  if find_leak(plant, lineup, permit, moving) is some(path) { found.push(:draining(path)) }
  found
}

fn starved(plant: Plant, lineup: Lineup, moving: [Link]) -> List<Fault> {
  claim result.is_empty() == every id: PartId {
    if is_running(plant, lineup, id) { moving.any(link => link.crosses(id)) }
  }

  dry = plant.parts.keys().filter(id => lineup.has(id) and not moving.any(link => link.crosses(id)))
  dry.filter(id => plant.is_a(id, :pump)).map(id => Fault.blocked_pump(id))
    + dry.filter(id => plant.is_a(id, :doser)).map(id => Fault.dosing_without_flow(id))
}

// Any open path counts, since a pool will siphon along it once the pumps stop. But if water is
// moving along one, that's the one to show.
fn find_leak(plant: Plant, lineup: Lineup, permit: Permit, moving: [Link]) -> List<Link>? {
  claim if result is some(path) { is_leak(plant, lineup, permit, path) }
  claim if result is none {
    every path: List<Link> { not is_leak(plant, lineup, permit, path) }
  }

  uncovered = open_links(plant, lineup).filter(link => not permit.covers(link))
  shortest = try path_to_drain(plant, uncovered)
  path_to_drain(plant, uncovered.filter(link => moving.has(link))) else shortest
}

fn path_to_drain(plant: Plant, links: [Link]) -> List<Link>? {
  claim if result is some(path) { reaches_drain(plant, path) and stays_on(path, links) }
  claim if result is none {
    every path: List<Link> { not (reaches_drain(plant, path) and stays_on(path, links)) }
  }

  pools = ports_of(plant, :pool)
  paths = explore(links, pools)
  for port, path in paths {
    if plant.is_a(port.part, :drain) { return path }
  }

  prove every path: List<Link> {
    if reaches_drain(plant, path) { not stays_on(path, links) }
  } by {
    misses_nothing(paths, links, pools, path, path[path.size - 1].to)
  }

  none
}

pub fn is_draining(plant: Plant, lineup: Lineup) -> Bool {
  path_to_drain(plant, open_links(plant, lineup)) is not none
}

// The narrowest permit that covers whatever this lineup drains.
pub fn permit_needed(plant: Plant, lineup: Lineup) -> Permit {
  filters = plant.parts.keys().filter(id => plant.is_a(id, :filter))
  narrow = [Permit.no_draining]
    + filters.map(id => Permit.backwash(id))
    + filters.map(id => Permit.rinse(id))
  narrow.first_where(permit => find_leak(plant, lineup, permit, []) is none) else :any_route
}
