// Which pools have an open path to a drain, whether or not that's meant.
import ./detours { reaches_drain }
import ./lineup { Lineup, is_open, is_waterway, joint_of, on_one_dot, ports_of, waterways }
import ./plant { Link, PartId, Plant, Port, inlet, outlet }
import ./search { explore, leads, misses_nothing, stays_on }

part proofs/draining

// An open path from a pool to a drain, which may go through other pools.
pub spec fn drains(plant: Plant, lineup: Lineup, path: [Link]) -> Bool {
  reaches_drain(plant, path) and every link in path { is_waterway(plant, lineup, link) }
}

pub spec fn can_drain(plant: Plant, lineup: Lineup, pool: PartId) -> Bool {
  any path: List<Link> { drains(plant, lineup, path) and path[0].from.part == pool }
}

pub fn is_draining(plant: Plant, lineup: Lineup) -> Bool {
  claim result == any path: List<Link> { drains(plant, lineup, path) }

  path_to_drain(plant, waterways(plant, lineup), ports_of(plant, :pool)) is not none
}

pub fn is_pool_draining(plant: Plant, lineup: Lineup, pool: PartId) -> Bool {
  claim result == can_drain(plant, lineup, pool)

  ports = ports_of(plant, :pool).filter(port => port.part == pool)
  path_to_drain(plant, waterways(plant, lineup), ports) is not none
}

pub fn draining_pools(plant: Plant, lineup: Lineup) -> List<PartId> {
  claim every id: PartId { result.has(id) == can_drain(plant, lineup, id) }

  plant.parts.keys().filter(id => plant.is_a(id, :pool) and is_pool_draining(plant, lineup, id))
}

pub spec fn drains_along(plant: Plant, links: [Link], pools: [Port], path: [Link]) -> Bool {
  reaches_drain(plant, path) and stays_on(path, links) and pools.has(path[0].from)
}

// The shortest path along these links from one of these pools to a drain.
pub fn path_to_drain(plant: Plant, links: [Link], pools: [Port]) -> List<Link>? {
  proved require every port in pools { plant.is_a(port.part, :pool) }
  claim if result is some(path) { drains_along(plant, links, pools, path) }
  claim if result is none {
    every path: List<Link> { not drains_along(plant, links, pools, path) }
  }

  paths = explore(links, pools)
  for port, path in paths {
    if plant.is_a(port.part, :drain) { return path }
  }

  prove every path: List<Link> {
    if reaches_drain(plant, path) and pools.has(path[0].from) { not stays_on(path, links) }
  } by {
    misses_nothing(paths, links, pools, path, path[path.size - 1].to)
  }

  none
}

// The same, but if water is moving all along some such path, it's that one.
pub fn path_to_show(plant: Plant, links: [Link], pools: [Port], moving: [Link]) -> List<Link>? {
  proved require every port in pools { plant.is_a(port.part, :pool) }
  claim if result is some(path) { drains_along(plant, links, pools, path) }
  claim if result is none {
    every path: List<Link> { not drains_along(plant, links, pools, path) }
  }

  shortest = try path_to_drain(plant, links, pools)
  path_to_drain(plant, links.filter(link => moving.has(link)), pools) else shortest
}
