// Which valves to close so that a part can be opened up for repair. Only a valve that someone can
// close is trusted to hold, so the search goes both ways through one-way valves and pumps.
import ./lineup { drawn_links, is_drawn }
import ./plant { Link, PartId, Plant, Port, inlet, outlet }
import ./search { Paths, explore, leads }

// `zone` has the ports that are shut in with the part once `valves` are closed.
pub data Cut { valves: List<PartId>, zone: List<Port> }

// If it's impossible, `path` shows why.
pub type Isolation = possible(Cut) | impossible(path: List<Link>)

// Water could come from here. A drain counts, since drains back up.
fn is_source(plant: Plant, target: PartId, port: Port) -> Bool {
  port.part != target and (plant.is_a(port.part, :pool) or plant.is_a(port.part, :drain))
}

// A valve can't isolate itself.
fn can_close(plant: Plant, target: PartId, link: Link) -> Bool {
  link.crosses(link.from.part) and link.from.part != target and plant.is_a(link.from.part, :valve)
}

spec fn is_drawn_path(plant: Plant, path: [Link], target: PartId, end: Port) -> Bool {
  leads(path, [inlet(target), outlet(target)], end) and every link in path { is_drawn(plant, link) }
}

spec fn is_cut(path: [Link], valves: [PartId]) -> Bool {
  any link in path { link.crosses(link.from.part) and valves.has(link.from.part) }
}

pub fn isolate(plant: Plant, target: PartId) -> Isolation {
  // The list cuts every drawn path between the part and a pool or a drain.
  claim if result is :possible(cut) {
    every path: List<Link> {
      every end: Port {
        if is_drawn_path(plant, path, target, end) and is_source(plant, target, end) {
          is_cut(path, cut.valves)
        }
      }
    }
  }

  claim if result is :possible(cut) {
    every id in cut.valves { plant.is_a(id, :valve) and id != target }
  }

  // Otherwise no list could, since there's such a path with no valve on it.
  claim if result is :impossible(path) {
    path.last() is some(last)
      and is_drawn_path(plant, path, target, last.to)
      and is_source(plant, target, last.to)
      and every link in path { not can_close(plant, target, link) }
  }

  links = drawn_links(plant)
  zone = explore(links.filter(link => not can_close(plant, target, link)), [
    inlet(target),
    outlet(target),
  ])
  for port, path in zone {
    if is_source(plant, target, port) { return :impossible(path) }
  }

  ways_out = links.filter(link => zone.has(link.from) and not zone.has(link.to))
  valves = ways_out.map(link => link.from.part).sorted()
  prove every path: List<Link> {
    every end: Port {
      if is_drawn_path(plant, path, target, end) and not is_cut(path, valves) { zone.has(end) }
    }
  } by {
    stays_inside(plant, target, zone, valves, path, end)
  }

  :possible(Cut { valves, zone: zone.keys() })
}

// If every way out of a zone is through one of these valves, a path that avoids them stays in it.
proof fn stays_inside(
  plant: Plant,
  target: PartId,
  zone: Paths,
  valves: [PartId],
  path: [Link],
  end: Port,
) {
  require zone.has(inlet(target)) and zone.has(outlet(target))
  require every link: Link {
    if is_drawn(plant, link) and zone.has(link.from) and not zone.has(link.to) {
      link.crosses(link.from.part) and valves.has(link.from.part)
    }
  }

  claim if is_drawn_path(plant, path, target, end) and not is_cut(path, valves) { zone.has(end) }

  if is_drawn_path(plant, path, target, end) and not is_cut(path, valves) {
    prove every i in 0..path.size { zone.has(path[i].to) }
  }
}
