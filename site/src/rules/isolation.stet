// Which valves to close so that a part can be opened up for repair. Only a valve that someone can
// close is trusted to hold, so the search goes both ways through one-way valves and pumps, and
// through a valve that's seized open.
import ./lineup { drawn_links, is_drawn }
import ./plant { Link, PartId, Plant, Port, inlet, outlet }
import ./search { Paths, explore, leads }

// `zone` has the ports that are shut in with `target` once `valves` are closed.
pub data Cut { target: PartId, valves: List<PartId>, zone: List<Port> }

// If it's impossible, `path` shows why.
pub type Isolation = possible(Cut) | impossible(path: List<Link>)

// Water could come from here. A drain counts, since drains back up.
pub fn is_source(plant: Plant, target: PartId, port: Port) -> Bool {
  port.part != target and (plant.is_a(port.part, :pool) or plant.is_a(port.part, :drain))
}

// A valve can't isolate itself.
pub fn crosses_another_valve(plant: Plant, target: PartId, link: Link) -> Bool {
  link.crosses(link.from.part) and link.from.part != target and plant.is_a(link.from.part, :valve)
}

fn can_close(plant: Plant, target: PartId, link: Link) -> Bool {
  crosses_another_valve(plant, target, link) and not plant.would_force(link.from.part, false)
}

pub spec fn is_drawn_path(plant: Plant, path: [Link], target: PartId, end: Port) -> Bool {
  leads(path, [inlet(target), outlet(target)], end) and every link in path { is_drawn(plant, link) }
}

// The claims have their own words for a source and a valve, so a slip above can't hide in both.
pub spec fn is_pool_or_drain(plant: Plant, id: PartId) -> Bool {
  plant.parts.get(id)?.kind is some(:pool | :drain)
}

pub spec fn is_valve(plant: Plant, id: PartId) -> Bool { plant.parts.get(id)?.kind is some(:valve) }

// It's a valve, and isn't seized open.
pub spec fn can_be_shut(plant: Plant, id: PartId) -> Bool {
  is_valve(plant, id) and not (plant.parts[id].is_seized and plant.parts[id].is_normally_on)
}

pub spec fn is_cut(path: [Link], valves: [PartId]) -> Bool {
  any link in path { link.crosses(link.from.part) and valves.has(link.from.part) }
}

// Some drawn path joins the port to the part, and none of these valves cuts it.
pub spec fn is_shut_in(plant: Plant, target: PartId, valves: [PartId], port: Port) -> Bool {
  any path: List<Link> {
    is_drawn_path(plant, path, target, port) and not is_cut(path, valves)
  }
}

// Some drawn path joins the port to the part, with no other valve on the way that can be shut.
spec fn is_next_to(plant: Plant, target: PartId, port: Port) -> Bool {
  any path: List<Link> {
    is_drawn_path(plant, path, target, port) and every link in path {
      link.from.part == target
        or not (link.crosses(link.from.part) and can_be_shut(plant, link.from.part))
    }
  }
}

// These valves cut every drawn path between the part and any other pool or drain.
pub spec fn cuts_every_path(plant: Plant, target: PartId, valves: [PartId]) -> Bool {
  every path: List<Link> {
    every end: Port {
      if is_drawn_path(plant, path, target, end)
          and end.part != target
          and is_pool_or_drain(plant, end.part) {
        is_cut(path, valves)
      }
    }
  }
}

// Checks a list that was made earlier against the drawing as it is now.
pub fn is_isolated_by(plant: Plant, target: PartId, valves: [PartId]) -> Bool {
  claim result == cuts_every_path(plant, target, valves)

  uncut = drawn_links(plant)
    .filter(link => not (link.crosses(link.from.part) and valves.has(link.from.part)))
  zone = explore(uncut, [inlet(target), outlet(target)])
  prove every path: List<Link> {
    every end: Port {
      if is_drawn_path(plant, path, target, end) and not is_cut(path, valves) { zone.has(end) }
    }
  } by {
    stays_inside(plant, target, zone, valves, path, end)
  }

  prove every port, path in zone {
    is_drawn_path(plant, path, target, port) and not is_cut(path, valves)
  }

  not zone.any((port, _) => is_source(plant, target, port))
}

pub fn isolate(plant: Plant, target: PartId) -> Isolation {
  claim if result is :possible(cut) {
    cut.target == target and cuts_every_path(plant, target, cut.valves)
  }

  claim if result is :possible(cut) {
    every id in cut.valves { can_be_shut(plant, id) and id != target }
  }

  claim if result is :possible(cut) {
    every port: Port {
      cut.zone.has(port) == is_shut_in(plant, target, cut.valves, port)
    }
  }

  // They're the nearest valves.
  claim if result is :possible(cut) {
    every id in cut.valves {
      is_next_to(plant, target, inlet(id)) or is_next_to(plant, target, outlet(id))
    }
  }

  // Otherwise no list could, since there's such a path with no valve on it that can be shut.
  claim if result is :impossible(path) {
    path.last() is some(last)
      and is_drawn_path(plant, path, target, last.to)
      and last.to.part != target
      and is_pool_or_drain(plant, last.to.part)
      and every link in path {
        link.from.part == target
          or not (link.crosses(link.from.part) and can_be_shut(plant, link.from.part))
      }
  }

  links = drawn_links(plant)
  unvalved = links.filter(link => not can_close(plant, target, link))
  zone = explore(unvalved, [inlet(target), outlet(target)])
  for port, path in zone {
    if is_source(plant, target, port) { return :impossible(path) }
  }

  ways_out = links.filter(link => zone.has(link.from) and not zone.has(link.to))
  valves = ways_out.map(link => link.from.part).sorted()
  prove every path: List<Link> {
    every end: Port {
      if is_drawn_path(plant, path, target, end) and not is_cut(path, valves) { zone.has(end) }
    }
  } by {
    stays_inside(plant, target, zone, valves, path, end)
  }

  prove every port, path in zone {
    is_drawn_path(plant, path, target, port) and not is_cut(path, valves)
  }

  prove every port, _ in zone { is_next_to(plant, target, port) }
  :possible(Cut { target, valves, zone: zone.keys() })
}

// If every way out of a zone is through one of these valves, a path that avoids them stays in it.
proof fn stays_inside(
  plant: Plant,
  target: PartId,
  zone: Paths,
  valves: [PartId],
  path: [Link],
  end: Port,
) {
  require zone.has(inlet(target)) and zone.has(outlet(target))
  require every link: Link {
    if is_drawn(plant, link) and zone.has(link.from) and not zone.has(link.to) {
      link.crosses(link.from.part) and valves.has(link.from.part)
    }
  }

  claim if is_drawn_path(plant, path, target, end) and not is_cut(path, valves) { zone.has(end) }

  if is_drawn_path(plant, path, target, end) and not is_cut(path, valves) {
    prove every i in 0..path.size { zone.has(path[i].to) }
  }
}
