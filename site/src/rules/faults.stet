// What can be wrong with one lineup.
import ./detours { detour, has_no_dead_end, is_on_the_way, never_comes_back, plainest_detour }
import ./draining {
  can_drain, draining_pools, drains, is_pool_draining, path_to_drain, path_to_show,
}
import ./flow { flow, has_exit, has_supply, is_driven, is_in_a_dead_end }
import ./lineup { Lineup, on_one_dot, ports_of, waterways }
import ./machines { is_running }
import ./plant { Link, PartId, Plant, backward, forward, inlet, outlet }
import ./washing { Dirt, find_dirt, is_clean, is_dirty }
import ./work { Hazard }

// How water is meant to be reaching a drain. A backwash sends all of it backward through a filter,
// and a rinse sends all of it forward.
pub type Permit = no_draining | backwash(PartId) | rinse(PartId) | any_route

// What a permit was given for: the pools that could drain and, for any route, the open valves.
pub data Scope { pools: List<PartId> = [], valves: List<PartId> = [] }

// What "It's meant" gives. `Mark {}` excuses nothing.
pub data Mark { permit: Permit = :no_draining, scope: Scope = Scope {} }

// The last three are faults of what's being done, and not of a lineup. A path of draining is made
// of waterways, so it has each pool's inlet in place of its outlet.
pub type Fault =
  | blocked_pump(PartId)
  | dosing_without_flow(PartId)
  | draining(path: List<Link>)
  | dirty_water(Dirt)
  | removed_part
  | not_isolated(Hazard)
  | seized_valve(PartId)

// Whether water that has come along this link may go on to a drain.
fn Permit.covers(self, link: Link) -> Bool {
  match self {
    :no_draining => false
    :backwash(filter) => link == backward(filter)
    :rinse(filter) => link == forward(filter)
    :any_route => true
  }
}

// The claims say this in their own words, so that a slip above can't hide in both.
spec fn is_meant(permit: Permit, link: Link) -> Bool {
  id = link.from.part
  purpose = if link.from.side == :outlet { Permit.backwash(id) } else { Permit.rinse(id) }
  permit == :any_route or (link.crosses(id) and link.from != link.to and permit == purpose)
}

spec fn is_off_route(plant: Plant, lineup: Lineup, permit: Permit, path: [Link]) -> Bool {
  drains(plant, lineup, path) and every link in path { not is_meant(permit, link) }
}

// The link goes through a valve that isn't one of these, and that opens onto more than a dead end.
spec fn is_another_valve(plant: Plant, lineup: Lineup, valves: [PartId], link: Link) -> Bool {
  id = link.from.part
  link.crosses(id)
    and plant.is_a(id, :valve)
    and not valves.has(id)
    and is_on_the_way(plant, waterways(plant, lineup), link)
}

// An open path from a pool to a drain, which the mark doesn't excuse.
pub spec fn is_leak(plant: Plant, lineup: Lineup, mark: Mark, path: [Link]) -> Bool {
  drains(plant, lineup, path)
    and (not mark.scope.pools.has(path[0].from.part)
      or is_off_route(plant, lineup, mark.permit, path)
      or (mark.permit == :any_route
        and any link in path { is_another_valve(plant, lineup, mark.scope.valves, link) }))
}

pub spec fn has_no_leak(plant: Plant, lineup: Lineup, mark: Mark) -> Bool {
  every path: List<Link> { not is_leak(plant, lineup, mark, path) }
}

// Every pump and doser that's running has water moving through it, nothing leaks, and no dirty
// water reaches a pool.
pub spec fn is_safe(plant: Plant, lineup: Lineup, mark: Mark) -> Bool {
  (every id: PartId {
    if is_running(plant, lineup, id) { flow(plant, lineup).any(link => link.crosses(id)) }
  })
    and has_no_leak(plant, lineup, mark)
    and is_clean(plant, lineup, mark.permit, flow(plant, lineup))
}

spec fn is_on_an_open_path(plant: Plant, lineup: Lineup, id: PartId) -> Bool {
  (has_supply(plant, lineup, inlet(id)) and has_exit(plant, lineup, outlet(id)))
    or (has_supply(plant, lineup, outlet(id)) and has_exit(plant, lineup, inlet(id)))
}

spec fn runs_dry(lineup: Lineup, moving: [Link], id: PartId) -> Bool {
  lineup.has(id) and not moving.any(link => link.crosses(id))
}

spec fn is_blamed(found: [Fault], id: PartId) -> Bool {
  found.has(:blocked_pump(id)) or found.has(:dosing_without_flow(id))
}

pub fn faults(plant: Plant, lineup: Lineup, mark: Mark) -> List<Fault> {
  claim result.is_empty() == is_safe(plant, lineup, mark)

  // Each fault names the right part or path, and none is left out.
  claim every id: PartId {
    result.has(:blocked_pump(id))
      == (plant.is_a(id, :pump) and runs_dry(lineup, flow(plant, lineup), id))
  }

  claim every id: PartId {
    result.has(:dosing_without_flow(id))
      == (plant.is_a(id, :doser) and runs_dry(lineup, flow(plant, lineup), id))
  }

  claim every fault in result {
    fault is not :removed_part | :not_isolated(_) | :seized_valve(_)
      and if fault is :draining(path) { is_leak(plant, lineup, mark, path) }
  }

  claim every path: List<Link> {
    if is_leak(plant, lineup, mark, path) { result.any(fault => fault is :draining(_)) }
  }

  claim every fault in result {
    if fault is :dirty_water(dirt) {
      is_dirty(plant, lineup, mark.permit, flow(plant, lineup), dirt.filter, dirt.way)
    }
  }

  claim is_clean(plant, lineup, mark.permit, flow(plant, lineup))
    or result.any(fault => fault is :dirty_water(_))

  // Whatever the pressure model says, a pump or a doser is never passed while it's running shut in.
  claim every id: PartId {
    if result.is_empty() and is_running(plant, lineup, id) { is_on_an_open_path(plant, lineup, id) }
  }

  // Nor is one that's running in a dead leg or a closed loop.
  claim every id: PartId {
    if is_running(plant, lineup, id)
        and (is_in_a_dead_end(plant, lineup, inlet(id))
          or is_in_a_dead_end(plant, lineup, outlet(id))) {
      is_blamed(result, id)
    }
  }

  // But one that's on a route along which water is driven is never blamed.
  claim every path: List<Link> {
    every link in path {
      if is_driven(plant, lineup, path) and link.crosses(link.from.part) {
        not is_blamed(result, link.from.part)
      }
    }
  }

  faults_given(plant, lineup, mark, flow(plant, lineup))
}

// For a caller that has worked out the flow already, which is most of the cost.
pub fn faults_given(plant: Plant, lineup: Lineup, mark: Mark, moving: [Link]) -> List<Fault> {
  var found = starved(plant, lineup, moving)
  if find_leak(plant, lineup, mark, moving) is some(path) { found.push(:draining(path)) }
  if find_dirt(plant, lineup, mark.permit, moving) is some(dirt) { found.push(:dirty_water(dirt)) }
  found
}

fn starved(plant: Plant, lineup: Lineup, moving: [Link]) -> List<Fault> {
  claim result.is_empty() == every id: PartId {
    if is_running(plant, lineup, id) { moving.any(link => link.crosses(id)) }
  }

  claim every fault in result { fault is :blocked_pump(_) | :dosing_without_flow(_) }
  claim every id: PartId {
    result.has(:blocked_pump(id)) == (plant.is_a(id, :pump) and runs_dry(lineup, moving, id))
  }

  claim every id: PartId {
    result.has(:dosing_without_flow(id))
      == (plant.is_a(id, :doser) and runs_dry(lineup, moving, id))
  }

  dry = plant.parts.keys().filter(id => lineup.has(id) and not moving.any(link => link.crosses(id)))
  dry.filter(id => plant.is_a(id, :pump)).map(id => Fault.blocked_pump(id))
    + dry.filter(id => plant.is_a(id, :doser)).map(id => Fault.dosing_without_flow(id))
}

// Any open path counts, since a pool will siphon along it once the pumps stop. But if water is
// moving along one, that's the one to show.
fn find_leak(plant: Plant, lineup: Lineup, mark: Mark, moving: [Link]) -> List<Link>? {
  claim if result is some(path) { is_leak(plant, lineup, mark, path) }
  claim if result is none { has_no_leak(plant, lineup, mark) }

  open = waterways(plant, lineup)
  running = moving.map(link => on_one_dot(plant, link))
  pools = ports_of(plant, :pool)
  other_pools = pools.filter(port => not mark.scope.pools.has(port.part))
  if path_to_show(plant, open, other_pools, running) is some(path) { return path }
  if mark.permit == :any_route {
    return by_another_valve(plant, lineup, mark.scope.valves, running)
  }

  meant_pools = pools.filter(port => mark.scope.pools.has(port.part))
  path_to_show(plant, open.filter(link => not mark.permit.covers(link)), meant_pools, running)
}

fn by_another_valve(plant: Plant, lineup: Lineup, valves: [PartId], moving: [Link]) -> List<Link>? {
  claim if result is some(path) {
    drains(plant, lineup, path)
      and any link in path { is_another_valve(plant, lineup, valves, link) }
  }

  claim if result is none {
    every link: Link { not is_another_valve(plant, lineup, valves, link) }
  }

  open = waterways(plant, lineup)
  found = try open.first_where(link => {
    id = link.from.part
    link.crosses(id)
      and plant.is_a(id, :valve)
      and not valves.has(id)
      and detour(plant, open, link) is not none
  })

  // One valve is enough to show, whichever way through it is the plainer.
  ways = [found, found.reversed()].filter(link => detour(plant, open, link) is not none)
  plainest = try plainest_detour(plant, open, ways)
  plainest_detour(plant, open.filter(link => moving.has(link)), ways) else plainest
}

// The permit, given for the plant just as it is in this lineup.
pub fn Permit.given_at(self, plant: Plant, lineup: Lineup) -> Mark {
  claim result.permit == self
  claim every id: PartId { result.scope.pools.has(id) == can_drain(plant, lineup, id) }
  claim every id: PartId {
    result.scope.valves.has(id)
      == (self == :any_route and plant.is_a(id, :valve) and lineup.has(id))
  }

  valves = plant.parts.keys()
    .filter(id => self == :any_route and plant.is_a(id, :valve) and lineup.has(id))
  Mark { permit: self, scope: Scope { pools: draining_pools(plant, lineup), valves } }
}

// A mark lasts from one lineup to the next for as long as one of its own pools goes on draining.
pub fn Mark.carries_on(self, plant: Plant, before: Lineup, after: Lineup) -> Bool {
  claim result
    == any id in @scope.pools { can_drain(plant, before, id) and can_drain(plant, after, id) }

  @scope.pools.any(id => is_pool_draining(plant, before, id) and is_pool_draining(plant, after, id))
}

pub fn Mark.excuses_all(self, plant: Plant, lineup: Lineup) -> Bool {
  claim result == has_no_leak(plant, lineup, self)

  find_leak(plant, lineup, self, []) is none
}

spec fn covers_all(plant: Plant, lineup: Lineup, permit: Permit) -> Bool {
  every path: List<Link> { not is_off_route(plant, lineup, permit, path) }
}

fn is_enough(plant: Plant, lineup: Lineup, permit: Permit) -> Bool {
  claim result == covers_all(plant, lineup, permit)

  uncovered = waterways(plant, lineup).filter(link => not permit.covers(link))
  path_to_drain(plant, uncovered, ports_of(plant, :pool)) is none
}

// The link goes this way through a filter, whose wash would cover all the draining.
spec fn would_do(plant: Plant, lineup: Lineup, is_backward: Bool, link: Link) -> Bool {
  id = link.from.part
  permit = if is_backward { Permit.backwash(id) } else { Permit.rinse(id) }
  plant.is_a(id, :filter) and is_meant(permit, link) and covers_all(plant, lineup, permit)
}

// Water can go on from the permit's filter to a drain, through no other that would do as well.
spec fn is_nearest_the_drain(plant: Plant, lineup: Lineup, permit: Permit) -> Bool {
  any path: List<Link> {
    drains(plant, lineup, path) and any at in 0..path.size {
      is_meant(permit, path[at]) and every later in at + 1..path.size {
        not would_do(plant, lineup, permit is :backwash(_), path[later])
      }
    }
  }
}

// The narrowest permit that covers whatever this lineup drains.
pub fn permit_needed(plant: Plant, lineup: Lineup) -> Permit {
  claim covers_all(plant, lineup, result)

  // "It's meant" never allows more than it has to.
  claim (result == :no_draining) == covers_all(plant, lineup, :no_draining)
  claim if result is :backwash(id) | :rinse(id) { plant.is_a(id, :filter) }
  claim every id: PartId {
    if result == :any_route and plant.is_a(id, :filter) {
      not covers_all(plant, lineup, :backwash(id)) and not covers_all(plant, lineup, :rinse(id))
    }
  }

  // A backwash comes before a rinse, and then the filter that's nearest the drain.
  claim every id: PartId {
    if result is :rinse(_) and plant.is_a(id, :filter) {
      not covers_all(plant, lineup, :backwash(id))
    }
  }

  claim if result is :backwash(_) | :rinse(_) { is_nearest_the_drain(plant, lineup, result) }

  // The filters that would do are on every path, and in the same order, so any path will serve.
  path =
    path_to_drain(plant, waterways(plant, lineup), ports_of(plant, :pool)) else return :no_draining
  last_wash(plant, lineup, path, is_backward: true)
    else last_wash(plant, lineup, path, is_backward: false)
    else :any_route
}

// Of the filters that the path goes through this way, the wash of the last one that's enough.
fn last_wash(plant: Plant, lineup: Lineup, path: [Link], is_backward: Bool) -> Permit? {
  proved require drains(plant, lineup, path)
  claim if result is some(permit) {
    covers_all(plant, lineup, permit) and is_nearest_the_drain(plant, lineup, permit)
  }

  claim if result is some(permit) {
    permit is :backwash(id) | :rinse(id)
      and plant.is_a(id, :filter)
      and permit == wash(id, is_backward)
  }

  claim every id: PartId {
    if result is none and plant.is_a(id, :filter) {
      not covers_all(plant, lineup, wash(id, is_backward))
    }
  }

  for at, link in reverse path {
    invariant every later in at + 1..path.size {
      not would_do(plant, lineup, is_backward, path[later])
    }

    permit = wash(link.from.part, is_backward)
    if not plant.is_a(link.from.part, :filter) or not permit.covers(link) { continue }
    if is_enough(plant, lineup, permit) { return permit }
  }

  none
}

fn wash(filter: PartId, is_backward: Bool) -> Permit {
  if is_backward { :backwash(filter) } else { :rinse(filter) }
}

// The mark that "It's meant" gives in this lineup.
pub fn mark_needed(plant: Plant, lineup: Lineup) -> Mark {
  claim has_no_leak(plant, lineup, result)

  // It's for no pool that can't drain now, and no valve that isn't open.
  claim every id in result.scope.pools { can_drain(plant, lineup, id) }
  claim every id in result.scope.valves { lineup.has(id) }

  permit_needed(plant, lineup).given_at(plant, lineup)
}

// The dirty water that's shown under one mark is still dirty water under the other.
pub spec fn keeps_the_dirt(plant: Plant, lineup: Lineup, was: Mark, now: Mark) -> Bool {
  every fault in faults(plant, lineup, was) {
    if fault is :dirty_water(dirt) {
      is_dirty(plant, lineup, now.permit, flow(plant, lineup), dirt.filter, dirt.way)
    }
  }
}

// The mark that "It's meant" would put in this one's place. A rinse is known only by its mark, so
// it's none if the warning of dirty water is about a rinse that the new mark would end.
pub fn Mark.replacement(self, plant: Plant, lineup: Lineup) -> Mark? {
  claim if result is some(mark) { mark == mark_needed(plant, lineup) }

  claim if result is some(mark) { has_no_leak(plant, lineup, mark) }
  claim if result is some(mark) { keeps_the_dirt(plant, lineup, self, mark) }
  claim if result is none {
    find_dirt(plant, lineup, @permit, flow(plant, lineup)) is some(dirt)
      and flow(plant, lineup).has(forward(dirt.filter))
      and @permit == :rinse(dirt.filter)
      and mark_needed(plant, lineup).permit != @permit
  }

  needed = mark_needed(plant, lineup)
  :rinse(filter) = @permit else return needed
  if needed.permit == @permit { return needed }
  moving = flow(plant, lineup)
  is_blamed_filter = find_dirt(plant, lineup, @permit, moving)?.filter == filter
  if is_blamed_filter and moving.has(forward(filter)) { none } else { needed }
}

spec fn keeps_to(plant: Plant, open_valves: Lineup, path: [Link]) -> Bool {
  every link in path {
    id = link.from.part
    if link.crosses(id) and plant.is_a(id, :valve) { open_valves.has(id) }
  }
}

// What a supervisor relies on, however the drawing and the lineup have changed since a mark was
// given. If there's no fault, a pool that can drain could drain then, and under "draining the pool"
// each valve on its way was open then.
pub proof fn excuses_only_what_was_meant(
  was: Plant,
  marked: Lineup,
  permit: Permit,
  now: Plant,
  lineup: Lineup,
) {
  claim if permit.given_at(was, marked) returns mark {
    if faults(now, lineup, mark) returns found {
      every path: List<Link> {
        if found.is_empty() and drains(now, lineup, path) {
          can_drain(was, marked, path[0].from.part)
            and if permit == :any_route and never_comes_back(path) { keeps_to(now, marked, path) }
        }
      }
    }
  }

  prove every path: List<Link> {
    every at in 0..path.size {
      if drains(now, lineup, path) and never_comes_back(path) {
        is_on_the_way(now, waterways(now, lineup), path[at])
      }
    }
  } by {
    has_no_dead_end(now, waterways(now, lineup), path, at)
  }
}
