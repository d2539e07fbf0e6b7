// Finds the loops that hang from a single joint. A pump in one drives the same water round and
// round, since whatever leaves the joint has to come back to it, even if a stream runs past.
import ./lineup { open_ends, ports_of }
import ./plant { Link, Plant, Port }
import ./search { Paths, explore, is_chain, leads, reaches, spreads_back, stays_on, turned_round }

part proofs/loops

// A way from a pool, back to a pool or on to a drain, which never comes to the same port twice.
pub spec fn is_route(plant: Plant, path: [Link]) -> Bool {
  path.size > 0
    and is_chain(path)
    and plant.is_a(path[0].from.part, :pool)
    and is_open_end(plant, path[path.size - 1].to)
    and every later in 0..path.size {
      every earlier in 0..later { path[earlier].to != path[later].to }
    }
}

spec fn is_open_end(plant: Plant, port: Port) -> Bool {
  plant.is_a(port.part, :pool) or plant.is_a(port.part, :drain)
}

// These links lead to the port from a pool, and on from it to a pool or a drain.
pub spec fn is_connected(plant: Plant, links: [Link], port: Port) -> Bool {
  reaches(links, ports_of(plant, :pool), port)
    and reaches(turned_round(links), open_ends(plant), port)
}

// Some ports, and the one port by which they're joined to the rest.
pub data Spur { inside: List<Port>, joint: Port }

// It's a dead leg or a closed loop: there's no pool or drain in it, and these links have no way in
// or out but by the joint. Pipes that meet at a pool are open to it, so that's no joint.
pub spec fn is_dead_end(plant: Plant, links: [Link], spur: Spur) -> Bool {
  not plant.is_a(spur.joint.part, :pool)
    and not spur.inside.has(spur.joint)
    and (every port in spur.inside { not is_open_end(plant, port) })
    and every link in links {
      spur.inside.has(link.from) == spur.inside.has(link.to)
        or link.from == spur.joint
        or link.to == spur.joint
    }
}

// The ports in such loops, given the links along which water is pushed.
pub fn in_hanging_loops(plant: Plant, links: [Link]) -> List<Port> {
  // It finds all of a dead end that water could both get into and get out of.
  claim every spur: Spur {
    every port in spur.inside {
      if is_dead_end(plant, links, spur) and is_connected(plant, links, port) { result.has(port) }
    }
  }

  claim spares_routes(plant, links, result)

  joints = crossings(plant, links)
  var found = List<Port>()
  for done, joint in joints {
    invariant spares_routes(plant, links, found)
    invariant every earlier in joints[..done] { has_all_behind(plant, links, earlier, found) }

    found += behind(plant, links, joint)
  }

  prove every spur: Spur {
    every port in spur.inside {
      if is_dead_end(plant, links, spur) and is_connected(plant, links, port) {
        is_crossing(plant, links, spur.joint) and links.any(link => link.to == port)
      }
    }
  } by {
    hangs_from_a_crossing(plant, links, spur, port)
  }

  found
}

spec fn has_all_behind(plant: Plant, links: [Link], joint: Port, ports: [Port]) -> Bool {
  every spur: Spur {
    every link in links {
      if spur.joint == joint and is_dead_end(plant, links, spur) and spur.inside.has(link.to) {
        ports.has(link.to)
      }
    }
  }
}

spec fn spares_routes(plant: Plant, links: [Link], ports: [Port]) -> Bool {
  every path: List<Link> {
    if is_route(plant, path) and stays_on(path, links) {
      every link in path { not ports.has(link.from) and not ports.has(link.to) }
    }
  }
}

// A loop leaves its joint and comes back, and so does the stream unless it ends there in a drain.
spec fn is_crossing(plant: Plant, links: [Link], port: Port) -> Bool {
  not plant.is_a(port.part, :pool)
    and links.count(link => link.to == port) >= 2
    and links.count(link => link.from == port) >= if plant.is_a(port.part, :drain) { 1 } else { 2 }
}

// Few ports are crossings, so most lineups need no search.
fn crossings(plant: Plant, links: [Link]) -> List<Port> {
  claim every port: Port { result.has(port) == is_crossing(plant, links, port) }

  var arriving = Map<Port, Int>(), leaving = Map<Port, Int>()
  for done, link in links {
    invariant every port: Port {
      (arriving.get(port) else 0) == links[..done].count(it => it.to == port)
        and (leaving.get(port) else 0) == links[..done].count(it => it.from == port)
    }

    arriving.get_or_insert(link.to, 0) += 1
    leaving.get_or_insert(link.from, 0) += 1
  }

  arriving.keys().filter(
    port => arriving[port] >= 2
      and (leaving.get(port) else 0) >= (if plant.is_a(port.part, :drain) { 1 } else { 2 })
      and not plant.is_a(port.part, :pool)
  )
}

// The ports that only this joint connects to any pool or drain, whichever way the links point.
fn behind(plant: Plant, links: [Link], joint: Port) -> List<Port> {
  claim has_all_behind(plant, links, joint, result)
  claim if not plant.is_a(joint.part, :pool) { spares_routes(plant, links, result) }

  ends = open_ends(plant)
  ways = (links + turned_round(links)).filter(link => link.from != joint)
  outside = explore(ways, ends)
  prove every spur: Spur {
    every port, path in outside {
      if spur.joint == joint and is_dead_end(plant, links, spur) { not spur.inside.has(port) }
    }
  } by {
    stays_outside(plant, links, spur, path, ends, port)
  }

  prove every link in links { link.to == joint or ways.has(link.reversed()) }
  prove every path: List<Link> {
    if is_route(plant, path) and stays_on(path, links) and not plant.is_a(joint.part, :pool) {
      every link in path { outside.has(link.from) and outside.has(link.to) }
    }
  } by {
    route_is_outside(plant, links, path, joint, outside)
  }

  links.map(link => link.to).filter(port => not outside.has(port))
}
