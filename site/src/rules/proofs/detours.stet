part of detours

// A way to the link and a way on from it make a path from a pool to a drain.
proof fn halves_join(
  plant: Plant,
  links: [Link],
  supply: [Link],
  link: Link,
  exit: [Link],
  path: [Link],
) {
  require links.has(link) and path == supply + [link] + exit
  require joins(links, ports_of(plant, :pool), [link.from], [], supply)
  require joins(links, [link.to], ports_of(plant, :drain), [], exit)
  claim reaches_drain(plant, path) and stays_on(path, links) and path.has(link)
}

// A path that never comes back on itself passes any joint before this link or after it, not both.
pub proof fn has_no_dead_end(plant: Plant, links: [Link], path: [Link], at: Int) {
  require reaches_drain(plant, path) and stays_on(path, links) and never_comes_back(path)
  require 0 <= at < path.size
  claim is_on_the_way(plant, links, path[at])

  (pools, drains) = (ports_of(plant, :pool), ports_of(plant, :drain))
  link = path[at]
  (supply, exit) = (path[..at], path[at + 1..])
  prove leads(supply, pools, link.from)
  prove leads(exit, [link.to], path[path.size - 1].to)
  prove joins(links, pools, [link.from], [], supply) and joins(links, [link.to], drains, [], exit)
  prove every joint: Port {
    joins(links, pools, [link.from], [joint], supply)
      or joins(links, [link.to], drains, [joint], exit)
  }
}
