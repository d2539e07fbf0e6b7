// Which mark "It's meant" gives, and when it's held back.
import ./draining { can_drain, drains, path_to_drain }
import ./faults { faults }
import ./flow { flow }
import ./lineup { Lineup, ports_of, waterways }
import ./marks { Mark, Permit, has_no_leak, is_meant, is_off_route }
import ./plant { Link, PartId, Plant, forward }
import ./washing { find_dirt, is_dirty }

spec fn covers_all(plant: Plant, lineup: Lineup, permit: Permit) -> Bool {
  every path: List<Link> { not is_off_route(plant, lineup, permit, path) }
}

fn is_enough(plant: Plant, lineup: Lineup, permit: Permit) -> Bool {
  claim result == covers_all(plant, lineup, permit)

  uncovered = waterways(plant, lineup).filter(link => not permit.covers(link))
  path_to_drain(plant, uncovered, ports_of(plant, :pool)) is none
}

// The link goes this way through a filter, whose wash would cover all the draining.
spec fn would_do(plant: Plant, lineup: Lineup, is_backward: Bool, link: Link) -> Bool {
  id = link.from.part
  permit = if is_backward { Permit.backwash(id) } else { Permit.rinse(id) }
  plant.is_a(id, :filter) and is_meant(permit, link) and covers_all(plant, lineup, permit)
}

// Water can go on from the permit's filter to a drain, through no other that would do as well.
spec fn is_nearest_the_drain(plant: Plant, lineup: Lineup, permit: Permit) -> Bool {
  any path: List<Link> {
    drains(plant, lineup, path) and any at in 0..path.size {
      is_meant(permit, path[at]) and every later in at + 1..path.size {
        not would_do(plant, lineup, permit is :backwash(_), path[later])
      }
    }
  }
}

// The narrowest permit that covers whatever this lineup drains.
pub fn permit_needed(plant: Plant, lineup: Lineup) -> Permit {
  claim covers_all(plant, lineup, result)

  // "It's meant" never allows more than it has to.
  claim (result == :no_draining) == covers_all(plant, lineup, :no_draining)
  claim if result is :backwash(id) | :rinse(id) { plant.is_a(id, :filter) }
  claim every id: PartId {
    if result == :any_route and plant.is_a(id, :filter) {
      not covers_all(plant, lineup, :backwash(id)) and not covers_all(plant, lineup, :rinse(id))
    }
  }

  // A backwash comes before a rinse, and then the filter that's nearest the drain.
  claim every id: PartId {
    if result is :rinse(_) and plant.is_a(id, :filter) {
      not covers_all(plant, lineup, :backwash(id))
    }
  }

  claim if result is :backwash(_) | :rinse(_) { is_nearest_the_drain(plant, lineup, result) }

  // The filters that would do are on every path, and in the same order, so any path will serve.
  path =
    path_to_drain(plant, waterways(plant, lineup), ports_of(plant, :pool)) else return :no_draining
  last_wash(plant, lineup, path, is_backward: true)
    else last_wash(plant, lineup, path, is_backward: false)
    else :any_route
}

// Of the filters that the path goes through this way, the wash of the last one that's enough.
fn last_wash(plant: Plant, lineup: Lineup, path: [Link], is_backward: Bool) -> Permit? {
  proved require drains(plant, lineup, path)
  claim if result is some(permit) {
    covers_all(plant, lineup, permit) and is_nearest_the_drain(plant, lineup, permit)
  }

  claim if result is some(permit) {
    permit is :backwash(id) | :rinse(id)
      and plant.is_a(id, :filter)
      and permit == wash(id, is_backward)
  }

  claim every id: PartId {
    if result is none and plant.is_a(id, :filter) {
      not covers_all(plant, lineup, wash(id, is_backward))
    }
  }

  for at, link in reverse path {
    invariant every later in at + 1..path.size {
      not would_do(plant, lineup, is_backward, path[later])
    }

    permit = wash(link.from.part, is_backward)
    if not plant.is_a(link.from.part, :filter) or not permit.covers(link) { continue }
    if is_enough(plant, lineup, permit) { return permit }
  }

  none
}

fn wash(filter: PartId, is_backward: Bool) -> Permit {
  if is_backward { :backwash(filter) } else { :rinse(filter) }
}

// The mark that "It's meant" gives in this lineup.
pub fn mark_needed(plant: Plant, lineup: Lineup) -> Mark {
  claim has_no_leak(plant, lineup, result)

  // It's for no pool that can't drain now, and no valve that isn't open.
  claim every id in result.scope.pools { can_drain(plant, lineup, id) }
  claim every id in result.scope.valves { lineup.has(id) }

  permit_needed(plant, lineup).given_at(plant, lineup)
}

// The dirty water that's shown under one mark is still dirty water under the other.
pub spec fn keeps_the_dirt(plant: Plant, lineup: Lineup, was: Mark, now: Mark) -> Bool {
  every fault in faults(plant, lineup, was) {
    if fault is :dirty_water(dirt) {
      is_dirty(plant, lineup, now.permit, flow(plant, lineup), dirt.filter, dirt.way)
    }
  }
}

// The mark that "It's meant" would put in place of the current one. A rinse is known only by its
// mark, so it's none if the warning of dirty water is about a rinse that the new mark would end.
pub fn replacement_for(plant: Plant, lineup: Lineup, current: Mark) -> Mark? {
  claim if result is some(mark) { mark == mark_needed(plant, lineup) }

  claim if result is some(mark) { has_no_leak(plant, lineup, mark) }
  claim if result is some(mark) { keeps_the_dirt(plant, lineup, current, mark) }
  claim if result is none {
    find_dirt(plant, lineup, current.permit, flow(plant, lineup)) is some(dirt)
      and flow(plant, lineup).has(forward(dirt.filter))
      and current.permit == :rinse(dirt.filter)
      and mark_needed(plant, lineup).permit != current.permit
  }

  needed = mark_needed(plant, lineup)
  :rinse(filter) = current.permit else return needed
  if needed.permit == current.permit { return needed }
  moving = flow(plant, lineup)
  is_blamed_filter = find_dirt(plant, lineup, current.permit, moving)?.filter == filter
  if is_blamed_filter and moving.has(forward(filter)) { none } else { needed }
}
