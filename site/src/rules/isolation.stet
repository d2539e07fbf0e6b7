// Which valves to close so that a part can be opened up for repair. Only a valve that someone can
// close is trusted to hold, so the search goes both ways through one-way valves and pumps, and
// through a valve that's seized open.
import ./lineup { drawn_links, is_drawn }
import ./plant { Link, PartId, Plant, Port, inlet, outlet }
import ./search { Paths, explore, leads }

part proofs/isolation

// `zone` has the ports that are shut in with `target` once `valves` are closed.
pub data Cut { target: PartId, valves: List<PartId>, zone: List<Port> }

// If it's impossible, `path` shows why.
pub type Isolation = possible(Cut) | impossible(path: List<Link>)

pub spec fn is_drawn_path(plant: Plant, path: [Link], target: PartId, end: Port) -> Bool {
  leads(path, [inlet(target), outlet(target)], end) and every link in path { is_drawn(plant, link) }
}

// The claims have their own words for a pool, a drain and a valve, so a slip below can't hide in
// both.
pub spec fn is_pool_or_drain(plant: Plant, id: PartId) -> Bool {
  plant.parts.get(id)?.kind is some(:pool | :drain)
}

pub spec fn is_valve(plant: Plant, id: PartId) -> Bool { plant.parts.get(id)?.kind is some(:valve) }

pub spec fn is_seized_open(plant: Plant, id: PartId) -> Bool {
  is_valve(plant, id) and plant.parts[id].is_seized and plant.parts[id].is_normally_on
}

pub spec fn can_be_shut(plant: Plant, id: PartId) -> Bool {
  is_valve(plant, id) and not is_seized_open(plant, id)
}

pub spec fn is_cut(path: [Link], valves: [PartId]) -> Bool {
  any link in path { link.crosses(link.from.part) and valves.has(link.from.part) }
}

// A drawn path from the part to this port, which none of these valves cuts.
pub spec fn is_uncut(
  plant: Plant,
  target: PartId,
  valves: [PartId],
  path: [Link],
  end: Port,
) -> Bool {
  is_drawn_path(plant, path, target, end) and not is_cut(path, valves)
}

// The port is still joined to the part while these valves are closed.
pub spec fn is_shut_in(plant: Plant, target: PartId, valves: [PartId], port: Port) -> Bool {
  any path: List<Link> { is_uncut(plant, target, valves, path, port) }
}

spec fn has_no_valve_to_shut(plant: Plant, target: PartId, path: [Link]) -> Bool {
  every link in path {
    link.from.part == target
      or not (link.crosses(link.from.part) and can_be_shut(plant, link.from.part))
  }
}

// Some drawn path joins the port to the part, with no other valve on the way that can be shut.
spec fn is_next_to(plant: Plant, target: PartId, port: Port) -> Bool {
  any path: List<Link> {
    is_drawn_path(plant, path, target, port) and has_no_valve_to_shut(plant, target, path)
  }
}

// These valves cut every drawn path between the part and any other pool or drain.
pub spec fn cuts_every_path(plant: Plant, target: PartId, valves: [PartId]) -> Bool {
  every path: List<Link> {
    every end: Port {
      if is_drawn_path(plant, path, target, end)
          and end.part != target
          and is_pool_or_drain(plant, end.part) {
        is_cut(path, valves)
      }
    }
  }
}

// It has just the ports that are shut in with the part, each with a path that shows it.
pub spec fn is_zone(plant: Plant, target: PartId, valves: [PartId], zone: Paths) -> Bool {
  (every port, path in zone { is_uncut(plant, target, valves, path, port) })
    and every port: Port { zone.has(port) == is_shut_in(plant, target, valves, port) }
}

// The pipework that's shut in with the part while these valves are closed.
pub fn zone_of(plant: Plant, target: PartId, valves: [PartId]) -> Paths {
  claim is_zone(plant, target, valves, result)
  claim is_sealed(plant, target, valves, result)

  uncut = drawn_links(plant)
    .filter(link => not (link.crosses(link.from.part) and valves.has(link.from.part)))
  zone = explore(uncut, [inlet(target), outlet(target)])
  proof sealed_is_a_zone(plant, target, valves, zone)
  zone
}

// A path in the zone from the part to some other pool or drain. A drain counts, since drains back
// up.
pub fn path_to_water(plant: Plant, target: PartId, zone: Paths) -> List<Link>? {
  for port, path in zone {
    id = port.part
    if id != target and (plant.is_a(id, :pool) or plant.is_a(id, :drain)) { return path }
  }

  none
}

// The valves that have one side in the zone, and the other outside.
pub fn at_the_edge(zone: Paths, valves: [PartId]) -> List<PartId> {
  valves.filter(id => zone.has(inlet(id)) != zone.has(outlet(id)))
}

// Checks a list that was made earlier against the drawing as it is now.
pub fn is_isolated_by(plant: Plant, target: PartId, valves: [PartId]) -> Bool {
  claim result == cuts_every_path(plant, target, valves)

  zone = zone_of(plant, target, valves)
  proof a_dry_zone_is_cut_off(plant, target, valves, zone)
  path_to_water(plant, target, zone) is none
}

pub fn isolate(plant: Plant, target: PartId) -> Isolation {
  claim if result is :possible(cut) {
    cut.target == target and cuts_every_path(plant, target, cut.valves)
  }

  claim if result is :possible(cut) {
    every id in cut.valves { can_be_shut(plant, id) and id != target }
  }

  claim if result is :possible(cut) {
    every port: Port {
      cut.zone.has(port) == is_shut_in(plant, target, cut.valves, port)
    }
  }

  // They're the nearest valves.
  claim if result is :possible(cut) {
    every id in cut.valves {
      is_next_to(plant, target, inlet(id)) or is_next_to(plant, target, outlet(id))
    }
  }

  // Otherwise no list could, since there's such a path with no valve on it that can be shut.
  claim if result is :impossible(path) {
    path.last() is some(last)
      and is_drawn_path(plant, path, target, last.to)
      and last.to.part != target
      and is_pool_or_drain(plant, last.to.part)
      and has_no_valve_to_shut(plant, target, path)
  }

  // A valve can't isolate itself.
  closable = plant.parts.keys()
    .filter(id => plant.is_a(id, :valve) and id != target and not plant.would_force(id, false))
  prove every id: PartId {
    closable.has(id) == (id != target and can_be_shut(plant, id))
  }

  zone = zone_of(plant, target, closable)
  prove every port, path in zone {
    is_drawn_path(plant, path, target, port) and has_no_valve_to_shut(plant, target, path)
  }

  if path_to_water(plant, target, zone) is some(path) { return :impossible(path) }

  valves = at_the_edge(zone, closable).sorted()
  proof the_edge_is_enough(plant, target, closable, zone, valves)
  proof a_dry_zone_is_cut_off(plant, target, valves, zone)
  prove every port, _ in zone { is_next_to(plant, target, port) }
  :possible(Cut { target, valves, zone: zone.keys() })
}
