// Whether a part is safe to work on in some lineup, by the same rules as an isolation list.
import ./isolation {
  Cut, crosses_another_valve, is_cut, is_drawn_path, is_pool_or_drain, is_source, is_valve, isolate,
}
import ./lineup { Lineup, drawn_links }
import ./machines { all_machines, is_machine, is_running }
import ./plant { Link, PartId, Plant, Port, inlet, outlet }
import ./search { Paths, explore, misses_nothing }

// Why a part isn't isolated. The path leads from the part to a pool or a drain.
pub type Hazard = uncut(path: List<Link>) | running(machines: List<PartId>)

// A drawn path from the part to this port, which crosses no closed valve but the part itself.
pub spec fn is_uncut(
  plant: Plant,
  lineup: Lineup,
  target: PartId,
  path: [Link],
  end: Port,
) -> Bool {
  is_drawn_path(plant, path, target, end) and every link in path {
    id = link.from.part
    id == target or lineup.has(id) or not (link.crosses(id) and is_valve(plant, id))
  }
}

pub spec fn is_joined(plant: Plant, lineup: Lineup, target: PartId, port: Port) -> Bool {
  any path: List<Link> { is_uncut(plant, lineup, target, path, port) }
}

spec fn is_cut_off(plant: Plant, lineup: Lineup, target: PartId) -> Bool {
  every port: Port {
    if port.part != target and is_pool_or_drain(plant, port.part) {
      not is_joined(plant, lineup, target, port)
    }
  }
}

spec fn is_shut_in_with(plant: Plant, lineup: Lineup, target: PartId, id: PartId) -> Bool {
  is_joined(plant, lineup, target, inlet(id)) or is_joined(plant, lineup, target, outlet(id))
}

// The closed valves cut every drawn path to the part, and nothing that they shut in is running.
pub spec fn is_isolated(plant: Plant, lineup: Lineup, target: PartId) -> Bool {
  is_cut_off(plant, lineup, target) and every id: PartId {
    if is_shut_in_with(plant, lineup, target, id) { not is_running(plant, lineup, id) }
  }
}

pub fn find_hazard(plant: Plant, lineup: Lineup, target: PartId) -> Hazard? {
  claim (result is none) == is_isolated(plant, lineup, target)
  claim if result is some(:uncut(path)) {
    path.last() is some(last)
      and is_uncut(plant, lineup, target, path, last.to)
      and last.to.part != target
      and is_pool_or_drain(plant, last.to.part)
  }

  // Machines are named only if there's no path to show, and then all of them are.
  claim if result is some(:running(machines)) {
    is_cut_off(plant, lineup, target) and every id: PartId {
      machines.has(id)
        == (is_shut_in_with(plant, lineup, target, id) and is_running(plant, lineup, id))
    }
  }

  zone = zone_of(plant, lineup, target)
  for port, path in zone {
    if is_source(plant, target, port) { return :uncut(path) }
  }

  running = machines_in(plant, zone).filter(id => lineup.has(id))
  if running.is_empty() { none } else { :running(running) }
}

// The closed valves at the edge of the part's pipework, and then the pumps and dosers within it.
pub fn to_lock_off(plant: Plant, lineup: Lineup, target: PartId) -> List<PartId> {
  claim every id: PartId {
    result.has(id)
      == if is_valve(plant, id) {
        not lineup.has(id)
          and is_joined(plant, lineup, target, inlet(id))
            != is_joined(plant, lineup, target, outlet(id))
      } else {
        is_machine(plant, id) and is_shut_in_with(plant, lineup, target, id)
      }
  }

  zone = zone_of(plant, lineup, target)
  valves = plant.parts.keys().filter(id => plant.is_a(id, :valve) and not lineup.has(id))
  valves.filter(id => zone.has(inlet(id)) != zone.has(outlet(id))) + machines_in(plant, zone)
}

fn zone_of(plant: Plant, lineup: Lineup, target: PartId) -> Paths {
  claim every port, path in result { is_uncut(plant, lineup, target, path, port) }
  claim every port: Port { result.has(port) == is_joined(plant, lineup, target, port) }

  uncut = drawn_links(plant)
    .filter(link => lineup.has(link.from.part) or not crosses_another_valve(plant, target, link))
  zone = explore(uncut, [inlet(target), outlet(target)])
  prove every end: Port {
    every path: List<Link> {
      if is_uncut(plant, lineup, target, path, end) { zone.has(end) }
    }
  } by {
    misses_nothing(zone, uncut, [inlet(target), outlet(target)], path, end)
  }

  zone
}

fn machines_in(plant: Plant, zone: Paths) -> List<PartId> {
  claim every id: PartId {
    result.has(id) == (is_machine(plant, id) and (zone.has(inlet(id)) or zone.has(outlet(id))))
  }

  all_machines(plant).filter(id => zone.has(inlet(id)) or zone.has(outlet(id)))
}

// Once an isolation list has been followed, the part is isolated, however the rest is set.
pub proof fn a_cut_isolates(plant: Plant, target: PartId, cut: Cut, lineup: Lineup) {
  require isolate(plant, target) == :possible(cut)
  require every id in cut.valves { not lineup.has(id) }
  require every port in cut.zone { not is_running(plant, lineup, port.part) }
  claim is_isolated(plant, lineup, target)

  prove every port: Port {
    every path: List<Link> {
      if is_uncut(plant, lineup, target, path, port) {
        not is_cut(path, cut.valves) and cut.zone.has(port)
      }
    }
  }
}
