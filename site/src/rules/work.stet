// Whether a part is safe to work on in some lineup, by the same rules as an isolation list.
import ./isolation {
  Cut, a_dry_zone_is_cut_off, at_the_edge, cuts_every_path, is_pool_or_drain, is_shut_in, is_uncut,
  is_valve, isolate, path_to_water, zone_of,
}
import ./lineup { Lineup }
import ./machines { all_machines, is_machine, is_running }
import ./plant { Link, PartId, Plant, Port, inlet, outlet }
import ./search { Paths }

// Why a part isn't isolated. The path leads from the part to a pool or a drain.
pub type Hazard = uncut(path: List<Link>) | running(machines: List<PartId>)

// The valves that are closed, apart from the part itself.
spec fn closed_around(plant: Plant, lineup: Lineup, target: PartId) -> [PartId] {
  plant.parts.keys().filter(id => is_valve(plant, id) and id != target and not lineup.has(id))
}

// The closed valves cut every drawn path to the part, and nothing that they shut in is running.
pub spec fn is_isolated(plant: Plant, lineup: Lineup, target: PartId) -> Bool {
  closed = closed_around(plant, lineup, target)
  cuts_every_path(plant, target, closed) and every port: Port {
    if is_shut_in(plant, target, closed, port) { not is_running(plant, lineup, port.part) }
  }
}

pub fn find_hazard(plant: Plant, lineup: Lineup, target: PartId) -> Hazard? {
  spec closed = closed_around(plant, lineup, target)
  claim (result is none) == is_isolated(plant, lineup, target)
  claim if result is some(:uncut(path)) {
    path.last() is some(last)
      and is_uncut(plant, target, closed, path, last.to)
      and last.to.part != target
      and is_pool_or_drain(plant, last.to.part)
  }

  // Machines are named only if there's no path to show, and then all of them are.
  claim if result is some(:running(machines)) {
    cuts_every_path(plant, target, closed) and every id: PartId {
      machines.has(id)
        == (is_running(plant, lineup, id)
          and (is_shut_in(plant, target, closed, inlet(id))
            or is_shut_in(plant, target, closed, outlet(id))))
    }
  }

  zone = zone_of(plant, target, closed_valves(plant, lineup, target))
  proof a_dry_zone_is_cut_off(plant, target, closed, zone)
  if path_to_water(plant, target, zone) is some(path) { return :uncut(path) }
  running = machines_in(plant, zone).filter(id => lineup.has(id))
  if running.is_empty() { none } else { :running(running) }
}

// The closed valves at the edge of the part's pipework, and then the pumps and dosers within it.
pub fn to_lock_off(plant: Plant, lineup: Lineup, target: PartId) -> List<PartId> {
  spec closed = closed_around(plant, lineup, target)
  claim every id: PartId {
    has_inlet = is_shut_in(plant, target, closed, inlet(id))
    has_outlet = is_shut_in(plant, target, closed, outlet(id))
    result.has(id)
      == if is_valve(plant, id) {
        not lineup.has(id) and has_inlet != has_outlet
      } else {
        is_machine(plant, id) and (has_inlet or has_outlet)
      }
  }

  valves = closed_valves(plant, lineup, target)
  zone = zone_of(plant, target, valves)
  at_the_edge(zone, valves) + machines_in(plant, zone)
}

fn closed_valves(plant: Plant, lineup: Lineup, target: PartId) -> List<PartId> {
  claim result == closed_around(plant, lineup, target)

  plant.parts.keys().filter(id => plant.is_a(id, :valve) and id != target and not lineup.has(id))
}

fn machines_in(plant: Plant, zone: Paths) -> List<PartId> {
  claim every id: PartId {
    result.has(id) == (is_machine(plant, id) and (zone.has(inlet(id)) or zone.has(outlet(id))))
  }

  all_machines(plant).filter(id => zone.has(inlet(id)) or zone.has(outlet(id)))
}

// Once an isolation list has been followed, the part is isolated, however the rest is set.
pub proof fn a_cut_isolates(plant: Plant, target: PartId, cut: Cut, lineup: Lineup) {
  require isolate(plant, target) == :possible(cut)
  require every id in cut.valves { not lineup.has(id) }
  require every port in cut.zone { not is_running(plant, lineup, port.part) }
  claim is_isolated(plant, lineup, target)

  prove every port: Port {
    every path: List<Link> {
      if is_uncut(plant, target, closed_around(plant, lineup, target), path, port) {
        is_uncut(plant, target, cut.valves, path, port) and cut.zone.has(port)
      }
    }
  }
}
