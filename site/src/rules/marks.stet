// A mark says that some draining is meant. This is what it excuses, and how long it lasts.
import ./detours { detour, is_on_the_way, plainest_detour }
import ./draining { can_drain, draining_pools, drains, is_pool_draining, path_to_show }
import ./lineup { Lineup, on_one_dot, ports_of, waterways }
import ./plant { Link, PartId, Plant, backward, forward }

// How water is meant to be reaching a drain. A backwash sends all of it backward through a filter,
// and a rinse sends all of it forward.
pub type Permit = no_draining | backwash(PartId) | rinse(PartId) | any_route

// What a permit was given for: the pools that could drain and, for any route, the open valves.
pub data Scope { pools: List<PartId> = [], valves: List<PartId> = [] }

// `Mark {}` is no mark, and excuses nothing.
pub data Mark { permit: Permit = :no_draining, scope: Scope = Scope {} }

// The permit, given for the plant just as it is in this lineup.
pub fn Permit.given_at(self, plant: Plant, lineup: Lineup) -> Mark {
  claim result.permit == self
  claim every id: PartId { result.scope.pools.has(id) == can_drain(plant, lineup, id) }
  claim every id: PartId {
    result.scope.valves.has(id)
      == (self == :any_route and plant.is_a(id, :valve) and lineup.has(id))
  }

  valves = plant.parts.keys()
    .filter(id => self == :any_route and plant.is_a(id, :valve) and lineup.has(id))
  Mark { permit: self, scope: Scope { pools: draining_pools(plant, lineup), valves } }
}

// A mark lasts from one lineup to the next for as long as one of its own pools goes on draining.
pub fn Mark.carries_on(self, plant: Plant, before: Lineup, after: Lineup) -> Bool {
  claim result
    == any id in @scope.pools { can_drain(plant, before, id) and can_drain(plant, after, id) }

  @scope.pools.any(id => is_pool_draining(plant, before, id) and is_pool_draining(plant, after, id))
}

// Whether water that has come along this link may go on to a drain.
pub fn Permit.covers(self, link: Link) -> Bool {
  match self {
    :no_draining => false
    :backwash(filter) => link == backward(filter)
    :rinse(filter) => link == forward(filter)
    :any_route => true
  }
}

// The claims say this in their own words, so that a slip above can't hide in both.
pub spec fn is_meant(permit: Permit, link: Link) -> Bool {
  id = link.from.part
  purpose = if link.from.side == :outlet { Permit.backwash(id) } else { Permit.rinse(id) }
  permit == :any_route or (link.crosses(id) and link.from != link.to and permit == purpose)
}

// An open path from a pool to a drain, which isn't the way that the permit means.
pub spec fn is_off_route(plant: Plant, lineup: Lineup, permit: Permit, path: [Link]) -> Bool {
  drains(plant, lineup, path) and every link in path { not is_meant(permit, link) }
}

// The link goes through a valve that isn't one of these, and that opens onto more than a dead end.
spec fn is_another_valve(plant: Plant, lineup: Lineup, valves: [PartId], link: Link) -> Bool {
  id = link.from.part
  link.crosses(id)
    and plant.is_a(id, :valve)
    and not valves.has(id)
    and is_on_the_way(plant, waterways(plant, lineup), link)
}

// An open path from a pool to a drain, which the mark doesn't excuse.
pub spec fn is_leak(plant: Plant, lineup: Lineup, mark: Mark, path: [Link]) -> Bool {
  drains(plant, lineup, path)
    and (not mark.scope.pools.has(path[0].from.part)
      or is_off_route(plant, lineup, mark.permit, path)
      or (mark.permit == :any_route
        and any link in path { is_another_valve(plant, lineup, mark.scope.valves, link) }))
}

pub spec fn has_no_leak(plant: Plant, lineup: Lineup, mark: Mark) -> Bool {
  every path: List<Link> { not is_leak(plant, lineup, mark, path) }
}

pub fn Mark.excuses_all(self, plant: Plant, lineup: Lineup) -> Bool {
  claim result == has_no_leak(plant, lineup, self)

  find_leak(plant, lineup, self, []) is none
}

// Any open path counts, since a pool will siphon along it once the pumps stop. But if water is
// moving along one, that's the one to show.
pub fn find_leak(plant: Plant, lineup: Lineup, mark: Mark, moving: [Link]) -> List<Link>? {
  claim if result is some(path) { is_leak(plant, lineup, mark, path) }
  claim if result is none { has_no_leak(plant, lineup, mark) }

  open = waterways(plant, lineup)
  running = moving.map(link => on_one_dot(plant, link))
  pools = ports_of(plant, :pool)
  other_pools = pools.filter(port => not mark.scope.pools.has(port.part))
  if path_to_show(plant, open, other_pools, running) is some(path) { return path }
  if mark.permit == :any_route {
    return by_another_valve(plant, lineup, mark.scope.valves, running)
  }

  meant_pools = pools.filter(port => mark.scope.pools.has(port.part))
  path_to_show(plant, open.filter(link => not mark.permit.covers(link)), meant_pools, running)
}

fn by_another_valve(plant: Plant, lineup: Lineup, valves: [PartId], moving: [Link]) -> List<Link>? {
  claim if result is some(path) {
    drains(plant, lineup, path)
      and any link in path { is_another_valve(plant, lineup, valves, link) }
  }

  claim if result is none {
    every link: Link { not is_another_valve(plant, lineup, valves, link) }
  }

  open = waterways(plant, lineup)
  found = try open.first_where(link => {
    id = link.from.part
    link.crosses(id)
      and plant.is_a(id, :valve)
      and not valves.has(id)
      and detour(plant, open, link) is not none
  })

  // One valve is enough to show, whichever way through it is the plainer.
  ways = [found, found.reversed()].filter(link => detour(plant, open, link) is not none)
  plainest = try plainest_detour(plant, open, ways)
  plainest_detour(plant, open.filter(link => moving.has(link)), ways) else plainest
}
