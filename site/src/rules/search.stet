// Follows links from some ports to all the others that they lead to. Flow, draining and isolation
// all rest on this one search.
import ./plant { Link, Port }

// Each link begins where the one before it ends.
pub spec fn is_chain(path: [Link]) -> Bool {
  every i in 1..path.size { path[i - 1].to == path[i].from }
}

// An empty path leads from a port to itself.
pub spec fn leads(path: [Link], starts: [Port], end: Port) -> Bool {
  if path.is_empty() { return starts.has(end) }
  is_chain(path) and starts.has(path[0].from) and path[path.size - 1].to == end
}

pub spec fn stays_on(path: [Link], links: [Link]) -> Bool {
  every link in path { links.has(link) }
}

// A shortest path to each port that was reached.
pub type Paths = Map<Port, List<Link>>

// No link leads out of what was reached.
pub spec fn is_complete(paths: Paths, links: [Link], starts: [Port]) -> Bool {
  (every start in starts { paths.has(start) })
    and (every link in links {
      if paths.has(link.from) { paths.has(link.to) }
    })
}

pub fn explore(links: [Link], starts: [Port]) -> Paths {
  claim every end, path in result { leads(path, starts, end) and stays_on(path, links) }
  claim is_complete(result, links, starts)

  var paths = Map<Port, List<Link>>(), newest = List<Port>()
  for start in starts {
    paths[start] = []
    newest.push(start)
  }

  while not newest.is_empty() {
    invariant every end, path in paths { leads(path, starts, end) and stays_on(path, links) }
    invariant every start in starts { paths.has(start) }
    invariant every link in links {
      if paths.has(link.from) { paths.has(link.to) or newest.has(link.from) }
    }

    onward = links.filter(link => newest.has(link.from))
    spec before = paths
    newest = []
    for done, link in onward {
      invariant every port: Port { paths.has(port) == (before.has(port) or newest.has(port)) }
      invariant every followed in onward[..done] { paths.has(followed.to) }

      if paths.has(link.to) { continue }
      paths[link.to] = paths[link.from] + [link]
      newest.push(link.to)
    }
  }

  paths
}

// So a port that wasn't reached has no path to it at all.
pub proof fn misses_nothing(paths: Paths, links: [Link], starts: [Port], path: [Link], end: Port) {
  require is_complete(paths, links, starts)
  claim if leads(path, starts, end) and stays_on(path, links) { paths.has(end) }

  if leads(path, starts, end) and stays_on(path, links) {
    prove every i in 0..path.size { paths.has(path[i].to) }
  }
}

// Some path along these links leads to the port.
pub spec fn reaches(links: [Link], starts: [Port], end: Port) -> Bool {
  any path: List<Link> { leads(path, starts, end) and stays_on(path, links) }
}

// The path goes along these links from a start to an end, and touches none of the avoided ports.
pub spec fn joins(
  links: [Link],
  starts: [Port],
  ends: [Port],
  avoided: [Port],
  path: [Link],
) -> Bool {
  stays_on(path, links)
    and (every link in path { not avoided.has(link.from) })
    and any end in ends { leads(path, starts, end) and not avoided.has(end) }
}

pub spec fn can_join(links: [Link], starts: [Port], ends: [Port], avoided: [Port]) -> Bool {
  any path: List<Link> { joins(links, starts, ends, avoided, path) }
}

// The shortest such path.
pub fn path_between(links: [Link], starts: [Port], ends: [Port], avoided: [Port]) -> List<Link>? {
  claim (result is not none) == can_join(links, starts, ends, avoided)
  claim if result is some(path) { joins(links, starts, ends, avoided, path) }

  allowed = links.filter(link => not avoided.has(link.from))
  paths = explore(allowed, starts)
  for port, path in paths {
    if ends.has(port) and not avoided.has(port) { return path }
  }

  prove every path: List<Link> {
    every end in ends {
      if leads(path, starts, end) and stays_on(path, allowed) { paths.has(end) }
    }
  } by {
    misses_nothing(paths, allowed, starts, path, end)
  }

  none
}

// For searching upstream.
pub fn turned_round(links: [Link]) -> List<Link> {
  claim every link: Link { result.has(link) == links.has(link.reversed()) }

  links.map(link => link.reversed())
}

// If a search can step back along the rest of a path, and has its end, then it has this part of it.
pub proof fn spreads_back(path: [Link], paths: Paths, at: Int) {
  require 0 <= at < path.size and is_chain(path) and paths.has(path[path.size - 1].to)
  require every i in at..path.size {
    if paths.has(path[i].to) { paths.has(path[i].from) }
  }

  claim paths.has(path[at].to)
  decreases path.size - at

  if at + 1 < path.size { spreads_back(path, paths, at + 1) }
}
