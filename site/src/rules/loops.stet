// Finds the loops that hang from a single joint. A pump in one drives the same water round and
// round, since whatever leaves the joint has to come back to it, even if a stream runs past.
import ./lineup { open_ends }
import ./plant { Link, Plant, Port }
import ./search { explore, turned_round }

// The ports in such loops, given the links along which water is pushed.
pub fn in_hanging_loops(plant: Plant, links: [Link]) -> List<Port> {
  crossings(plant, links).flat_map(joint => behind(plant, links, joint))
}

// A loop leaves its joint and comes back, and so does the stream unless it ends there in a drain.
// Few ports are like that, so most lineups need no search.
fn crossings(plant: Plant, links: [Link]) -> List<Port> {
  left = links.map(link => link.from)
  (merges, forks) = (repeated(links.map(link => link.to)), repeated(left))
  merges.filter(
    port => not plant.is_a(port.part, :pool)
      and (forks.has(port) or (plant.is_a(port.part, :drain) and left.has(port)))
  )
}

fn repeated(ports: [Port]) -> List<Port> {
  var seen = Set<Port>(), again = List<Port>()
  for port in ports {
    if seen.has(port) and not again.has(port) { again.push(port) }
    seen.add(port)
  }

  again
}

// The ports that only this joint connects to any pool or drain, whichever way the links point.
fn behind(plant: Plant, links: [Link], joint: Port) -> List<Port> {
  both_ways = links + turned_round(links)
  outside = explore(both_ways.filter(link => link.from != joint), open_ends(plant))
  both_ways.map(link => link.to).filter(port => not outside.has(port))
}
