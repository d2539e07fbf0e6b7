// What can be wrong with one lineup.
import ./flow { flow, has_exit, has_supply, is_driven, is_in_a_dead_end }
import ./lineup { Lineup, is_open, open_links, ports_of }
import ./plant { Link, PartId, Plant, Port, backward, forward, inlet, outlet }
import ./search { explore, leads, misses_nothing, stays_on }

// How water is meant to be reaching a drain. A backwash sends all of it backward through a filter,
// and a rinse sends all of it forward.
pub type Permit = no_draining | backwash(PartId) | rinse(PartId) | any_route

pub type Fault =
  | blocked_pump(PartId)
  | dosing_without_flow(PartId)
  | draining(path: List<Link>)
  | removed_part

// Whether water that has come along this link may go on to a drain.
fn Permit.covers(self, link: Link) -> Bool {
  match self {
    :no_draining => false
    :backwash(filter) => link == backward(filter)
    :rinse(filter) => link == forward(filter)
    :any_route => true
  }
}

// The claims say this in their own words, so that a slip above can't hide in both.
spec fn is_meant(permit: Permit, link: Link) -> Bool {
  id = link.from.part
  purpose = if link.from.side == :outlet { Permit.backwash(id) } else { Permit.rinse(id) }
  permit == :any_route or (link.crosses(id) and link.from != link.to and permit == purpose)
}

// An open path from a pool to a drain, which the permit doesn't cover.
pub spec fn is_leak(plant: Plant, lineup: Lineup, permit: Permit, path: [Link]) -> Bool {
  reaches_drain(plant, path)
    and every link in path { is_open(plant, lineup, link) and not is_meant(permit, link) }
}

spec fn reaches_drain(plant: Plant, path: [Link]) -> Bool {
  path.last() is some(link)
    and plant.is_a(link.to.part, :drain)
    and leads(path, ports_of(plant, :pool), link.to)
}

// Some open path leads from this pool to a drain.
spec fn can_drain(plant: Plant, lineup: Lineup, pool: PartId) -> Bool {
  any path: List<Link> {
    is_leak(plant, lineup, :no_draining, path) and path[0].from.part == pool
  }
}

pub spec fn drains_no_other_pool(plant: Plant, before: Lineup, after: Lineup) -> Bool {
  every pool: PartId {
    if can_drain(plant, after, pool) { can_drain(plant, before, pool) }
  }
}

pub spec fn is_running(plant: Plant, lineup: Lineup, id: PartId) -> Bool {
  (plant.is_a(id, :pump) or plant.is_a(id, :doser)) and lineup.has(id)
}

// Every pump and doser that's running has water moving through it, and nothing leaks.
pub spec fn is_safe(plant: Plant, lineup: Lineup, permit: Permit) -> Bool {
  (every id: PartId {
    if is_running(plant, lineup, id) { flow(plant, lineup).any(link => link.crosses(id)) }
  }) and (every path: List<Link> { not is_leak(plant, lineup, permit, path) })
}

spec fn is_on_an_open_path(plant: Plant, lineup: Lineup, id: PartId) -> Bool {
  (has_supply(plant, lineup, inlet(id)) and has_exit(plant, lineup, outlet(id)))
    or (has_supply(plant, lineup, outlet(id)) and has_exit(plant, lineup, inlet(id)))
}

spec fn runs_dry(lineup: Lineup, moving: [Link], id: PartId) -> Bool {
  lineup.has(id) and not moving.any(link => link.crosses(id))
}

spec fn is_blamed(found: [Fault], id: PartId) -> Bool {
  found.has(:blocked_pump(id)) or found.has(:dosing_without_flow(id))
}

pub fn faults(plant: Plant, lineup: Lineup, permit: Permit) -> List<Fault> {
  claim result.is_empty() == is_safe(plant, lineup, permit)

  // Each fault names the right part or path, and none is left out.
  claim every id: PartId {
    result.has(:blocked_pump(id))
      == (plant.is_a(id, :pump) and runs_dry(lineup, flow(plant, lineup), id))
  }

  claim every id: PartId {
    result.has(:dosing_without_flow(id))
      == (plant.is_a(id, :doser) and runs_dry(lineup, flow(plant, lineup), id))
  }

  claim every fault in result {
    fault != :removed_part and if fault is :draining(path) { is_leak(plant, lineup, permit, path) }
  }

  claim every path: List<Link> {
    if is_leak(plant, lineup, permit, path) { result.any(fault => fault is :draining(_)) }
  }

  // Whatever the pressure model says, a pump or a doser is never passed while it's running shut in.
  claim every id: PartId {
    if result.is_empty() and is_running(plant, lineup, id) { is_on_an_open_path(plant, lineup, id) }
  }

  // Nor is one that's running in a dead leg or a closed loop.
  claim every id: PartId {
    if is_running(plant, lineup, id)
        and (is_in_a_dead_end(plant, lineup, inlet(id))
          or is_in_a_dead_end(plant, lineup, outlet(id))) {
      is_blamed(result, id)
    }
  }

  // But one that's on a route along which water is driven is never blamed.
  claim every path: List<Link> {
    every link in path {
      if is_driven(plant, lineup, path) and link.crosses(link.from.part) {
        not is_blamed(result, link.from.part)
      }
    }
  }

  moving = flow(plant, lineup)
  var found = starved(plant, lineup, moving)
  if find_leak(plant, lineup, permit, moving) is some(path) { found.push(:draining(path)) }
  found
}

fn starved(plant: Plant, lineup: Lineup, moving: [Link]) -> List<Fault> {
  claim result.is_empty() == every id: PartId {
    if is_running(plant, lineup, id) { moving.any(link => link.crosses(id)) }
  }

  claim every fault in result { fault is :blocked_pump(_) | :dosing_without_flow(_) }
  claim every id: PartId {
    result.has(:blocked_pump(id)) == (plant.is_a(id, :pump) and runs_dry(lineup, moving, id))
  }

  claim every id: PartId {
    result.has(:dosing_without_flow(id))
      == (plant.is_a(id, :doser) and runs_dry(lineup, moving, id))
  }

  dry = plant.parts.keys().filter(id => lineup.has(id) and not moving.any(link => link.crosses(id)))
  dry.filter(id => plant.is_a(id, :pump)).map(id => Fault.blocked_pump(id))
    + dry.filter(id => plant.is_a(id, :doser)).map(id => Fault.dosing_without_flow(id))
}

// Any open path counts, since a pool will siphon along it once the pumps stop. But if water is
// moving along one, that's the one to show.
fn find_leak(plant: Plant, lineup: Lineup, permit: Permit, moving: [Link]) -> List<Link>? {
  claim if result is some(path) { is_leak(plant, lineup, permit, path) }
  claim if result is none {
    every path: List<Link> { not is_leak(plant, lineup, permit, path) }
  }

  uncovered = open_links(plant, lineup).filter(link => not permit.covers(link))
  pools = ports_of(plant, :pool)
  shortest = try path_to_drain(plant, uncovered, pools)
  path_to_drain(plant, uncovered.filter(link => moving.has(link)), pools) else shortest
}

fn path_to_drain(plant: Plant, links: [Link], pools: [Port]) -> List<Link>? {
  proved require every port in pools { plant.is_a(port.part, :pool) }
  claim if result is some(path) {
    reaches_drain(plant, path) and stays_on(path, links) and pools.has(path[0].from)
  }

  claim if result is none {
    every path: List<Link> {
      not (reaches_drain(plant, path) and stays_on(path, links) and pools.has(path[0].from))
    }
  }

  paths = explore(links, pools)
  for port, path in paths {
    if plant.is_a(port.part, :drain) { return path }
  }

  prove every path: List<Link> {
    if reaches_drain(plant, path) and pools.has(path[0].from) { not stays_on(path, links) }
  } by {
    misses_nothing(paths, links, pools, path, path[path.size - 1].to)
  }

  none
}

pub fn is_draining(plant: Plant, lineup: Lineup) -> Bool {
  claim result == any path: List<Link> { is_leak(plant, lineup, :no_draining, path) }

  path_to_drain(plant, open_links(plant, lineup), ports_of(plant, :pool)) is not none
}

fn is_pool_draining(plant: Plant, lineup: Lineup, pool: PartId) -> Bool {
  claim result == can_drain(plant, lineup, pool)

  ports = ports_of(plant, :pool).filter(port => port.part == pool)
  path_to_drain(plant, open_links(plant, lineup), ports) is not none
}

// Whether a permit that was given for one lineup carries on to a later one. It doesn't say which
// pool it's for, so it has to be given again once another pool is draining.
pub fn is_still_draining(plant: Plant, before: Lineup, after: Lineup) -> Bool {
  claim result == (is_draining(plant, after) and drains_no_other_pool(plant, before, after))

  pools = plant.parts.keys().filter(id => plant.is_a(id, :pool))
  prove every id: PartId {
    if can_drain(plant, after, id) { pools.has(id) }
  }

  is_draining(plant, after)
    and pools.all(
      id => is_pool_draining(plant, before, id) or not is_pool_draining(plant, after, id)
    )
}

spec fn covers_all(plant: Plant, lineup: Lineup, permit: Permit) -> Bool {
  every path: List<Link> { not is_leak(plant, lineup, permit, path) }
}

fn is_enough(plant: Plant, lineup: Lineup, permit: Permit) -> Bool {
  claim result == covers_all(plant, lineup, permit)

  find_leak(plant, lineup, permit, []) is none
}

// The narrowest permit that covers whatever this lineup drains.
pub fn permit_needed(plant: Plant, lineup: Lineup) -> Permit {
  claim covers_all(plant, lineup, result)

  // "It's meant" never allows more than it has to.
  claim (result == :no_draining) == covers_all(plant, lineup, :no_draining)
  claim if result is :backwash(id) | :rinse(id) { plant.is_a(id, :filter) }
  claim every id: PartId {
    if result == :any_route and plant.is_a(id, :filter) {
      not covers_all(plant, lineup, :backwash(id)) and not covers_all(plant, lineup, :rinse(id))
    }
  }

  filters = plant.parts.keys().filter(id => plant.is_a(id, :filter))
  narrow = [Permit.no_draining]
    + filters.map(id => Permit.backwash(id))
    + filters.map(id => Permit.rinse(id))
  prove every id: PartId {
    if plant.is_a(id, :filter) {
      filters.has(id) and narrow.has(:backwash(id)) and narrow.has(:rinse(id))
    }
  }

  narrow.first_where(permit => is_enough(plant, lineup, permit)) else :any_route
}
