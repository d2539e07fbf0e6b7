// What can be wrong with one lineup. A pump or a doser that has no flow is found here, unintended
// draining in marks.stet, and dirty water in washing.stet.
import ./detours { has_no_dead_end, is_on_the_way, never_comes_back }
import ./draining { can_drain, drains }
import ./flow { flow, has_exit, has_supply, is_driven, is_in_a_dead_end }
import ./lineup { Lineup, waterways }
import ./machines { is_running }
import ./marks { Mark, Permit, find_leak, has_no_leak, is_leak }
import ./plant { Link, PartId, Plant, inlet, outlet }
import ./washing { Dirt, find_dirt, is_clean, is_dirty }
import ./work { Hazard }

part proofs/faults

// The last three are faults of what's being done, and not of a lineup. A path of draining is made
// of waterways, so it has each pool's inlet in place of its outlet.
pub type Fault =
  | blocked_pump(PartId)
  | dosing_without_flow(PartId)
  | draining(path: List<Link>)
  | dirty_water(Dirt)
  | removed_part
  | not_isolated(Hazard)
  | seized_valve(PartId)

// Every pump and doser that's running has water moving through it, nothing leaks, and no dirty
// water reaches a pool.
pub spec fn is_safe(plant: Plant, lineup: Lineup, mark: Mark) -> Bool {
  (every id: PartId {
    if is_running(plant, lineup, id) { flow(plant, lineup).any(link => link.crosses(id)) }
  })
    and has_no_leak(plant, lineup, mark)
    and is_clean(plant, lineup, mark.permit, flow(plant, lineup))
}

spec fn is_on_an_open_path(plant: Plant, lineup: Lineup, id: PartId) -> Bool {
  (has_supply(plant, lineup, inlet(id)) and has_exit(plant, lineup, outlet(id)))
    or (has_supply(plant, lineup, outlet(id)) and has_exit(plant, lineup, inlet(id)))
}

spec fn runs_dry(lineup: Lineup, moving: [Link], id: PartId) -> Bool {
  lineup.has(id) and not moving.any(link => link.crosses(id))
}

spec fn is_blamed(found: [Fault], id: PartId) -> Bool {
  found.has(:blocked_pump(id)) or found.has(:dosing_without_flow(id))
}

pub fn faults(plant: Plant, lineup: Lineup, mark: Mark) -> List<Fault> {
  claim result.is_empty() == is_safe(plant, lineup, mark)

  // Each fault names the right part or path, and none is left out.
  claim every id: PartId {
    result.has(:blocked_pump(id))
      == (plant.is_a(id, :pump) and runs_dry(lineup, flow(plant, lineup), id))
  }

  claim every id: PartId {
    result.has(:dosing_without_flow(id))
      == (plant.is_a(id, :doser) and runs_dry(lineup, flow(plant, lineup), id))
  }

  claim every fault in result {
    fault is not :removed_part | :not_isolated(_) | :seized_valve(_)
      and if fault is :draining(path) { is_leak(plant, lineup, mark, path) }
  }

  claim every path: List<Link> {
    if is_leak(plant, lineup, mark, path) { result.any(fault => fault is :draining(_)) }
  }

  claim every fault in result {
    if fault is :dirty_water(dirt) {
      is_dirty(plant, lineup, mark.permit, flow(plant, lineup), dirt.filter, dirt.way)
    }
  }

  claim is_clean(plant, lineup, mark.permit, flow(plant, lineup))
    or result.any(fault => fault is :dirty_water(_))

  // Whatever the pressure model says, a pump or a doser is never passed while it's running shut in.
  claim every id: PartId {
    if result.is_empty() and is_running(plant, lineup, id) { is_on_an_open_path(plant, lineup, id) }
  }

  // Nor is one that's running in a dead leg or a closed loop.
  claim every id: PartId {
    if is_running(plant, lineup, id)
        and (is_in_a_dead_end(plant, lineup, inlet(id))
          or is_in_a_dead_end(plant, lineup, outlet(id))) {
      is_blamed(result, id)
    }
  }

  // But one that's on a route along which water is driven is never blamed.
  claim every path: List<Link> {
    every link in path {
      if is_driven(plant, lineup, path) and link.crosses(link.from.part) {
        not is_blamed(result, link.from.part)
      }
    }
  }

  faults_given(plant, lineup, mark, flow(plant, lineup))
}

// For a caller that has worked out the flow already, which is most of the cost.
pub fn faults_given(plant: Plant, lineup: Lineup, mark: Mark, moving: [Link]) -> List<Fault> {
  var found = starved(plant, lineup, moving)
  if find_leak(plant, lineup, mark, moving) is some(path) { found.push(:draining(path)) }
  if find_dirt(plant, lineup, mark.permit, moving) is some(dirt) { found.push(:dirty_water(dirt)) }
  found
}

fn starved(plant: Plant, lineup: Lineup, moving: [Link]) -> List<Fault> {
  claim result.is_empty() == every id: PartId {
    if is_running(plant, lineup, id) { moving.any(link => link.crosses(id)) }
  }

  claim every fault in result { fault is :blocked_pump(_) | :dosing_without_flow(_) }
  claim every id: PartId {
    result.has(:blocked_pump(id)) == (plant.is_a(id, :pump) and runs_dry(lineup, moving, id))
  }

  claim every id: PartId {
    result.has(:dosing_without_flow(id))
      == (plant.is_a(id, :doser) and runs_dry(lineup, moving, id))
  }

  dry = plant.parts.keys().filter(id => lineup.has(id) and not moving.any(link => link.crosses(id)))
  dry.filter(id => plant.is_a(id, :pump)).map(id => Fault.blocked_pump(id))
    + dry.filter(id => plant.is_a(id, :doser)).map(id => Fault.dosing_without_flow(id))
}
