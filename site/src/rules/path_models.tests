// Slow models that list every path, for tests to compare the real searches with.
import ./lineup { Lineup, open_links, ports_of }
import ./plant { Link, PartId, Plant, Port }

// Every path along these links, from any of these ports, that never comes to the same port twice.
pub fn all_paths(links: [Link], starts: [Port]) -> List<List<Link>> {
  var found = links.filter(link => starts.has(link.from)).map(link => [link].list()), done = 0
  while done < found.size {
    path = copy found[done]
    done += 1
    for next in links {
      if next.from == path[path.size - 1].to and path.all(link => link.from != next.to) {
        found.push(path + [next])
      }
    }
  }

  found
}

// A path may go through a pool, whose two dots are one joint.
pub fn paths_to_drains(plant: Plant, lineup: Lineup) -> List<List<Link>> {
  var links = open_links(plant, lineup)
  for edit link in links {
    if plant.is_a(link.from.part, :pool) { link.from.side = :inlet }
    if plant.is_a(link.to.part, :pool) { link.to.side = :inlet }
  }

  all_paths(links, ports_of(plant, :pool))
    .filter(path => plant.is_a(path[path.size - 1].to.part, :drain))
}

pub fn valves_on(plant: Plant, path: [Link]) -> List<PartId> {
  path
    .filter(link => link.crosses(link.to.part) and plant.is_a(link.to.part, :valve))
    .map(link => link.to.part)
}
