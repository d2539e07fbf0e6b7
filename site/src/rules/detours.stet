// Whether a pool can drain by way of one chosen link. It isn't enough that water could get to the
// link and then on to a drain, since it could also go into a dead end and come back out.
import ./lineup { ports_of }
import ./plant { Link, Plant, Port }
import ./search { can_join, joins, leads, path_between, stays_on }

part proofs/detours

pub spec fn reaches_drain(plant: Plant, path: [Link]) -> Bool {
  path.last() is some(link)
    and plant.is_a(link.to.part, :drain)
    and leads(path, ports_of(plant, :pool), link.to)
}

pub spec fn never_comes_back(path: [Link]) -> Bool {
  every later in 0..path.size {
    every earlier in 0..=later { path[earlier].from != path[later].to }
  }
}

// Water can get from a pool to this link, and from it to a drain, and there's no one joint that it
// has to pass both times.
pub spec fn is_on_the_way(plant: Plant, links: [Link], link: Link) -> Bool {
  (pools, drains) = (ports_of(plant, :pool), ports_of(plant, :drain))
  links.has(link)
    and can_join(links, pools, [link.from], [])
    and can_join(links, [link.to], drains, [])
    and every joint: Port {
      can_join(links, pools, [link.from], [joint]) or can_join(links, [link.to], drains, [joint])
    }
}

// A path from a pool to a drain that takes in this link.
pub fn detour(plant: Plant, links: [Link], link: Link) -> List<Link>? {
  claim (result is not none) == is_on_the_way(plant, links, link)
  claim if result is some(path) {
    reaches_drain(plant, path) and stays_on(path, links) and path.has(link)
  }

  if not links.has(link) { return none }
  (pools, drains) = (ports_of(plant, :pool), ports_of(plant, :drain))

  // In most dead ends, the only way out is straight back along the link.
  exit = try path_between(links, [link.to], drains, [link.from])
  supply = try path_between(links, pools, [link.from], [link.to])
  prove joins(links, pools, [link.from], [], supply) and joins(links, [link.to], drains, [], exit)
  before = supply.map(it => it.from) + [link.from]
  after = [link.to] + exit.map(it => it.to)
  is_dead_end = after.any(
    joint => before.has(joint)
      and path_between(links, [link.to], drains, [joint]) is none
      and path_between(links, pools, [link.from], [joint]) is none
  )
  if is_dead_end { return none }
  prove every joint: Port {
    before.has(joint) or joins(links, pools, [link.from], [joint], supply)
  }

  prove every joint: Port {
    after.has(joint) or joins(links, [link.to], drains, [joint], exit)
  }

  // It's easier to follow if its two halves keep apart.
  (first, second) = match path_between(links, [link.to], drains, before) {
    some(apart) => (supply, apart)
    none => (path_between(links, pools, [link.from], after) else supply, exit)
  }

  var path = copy first
  path.push(link)
  path.extend(second)
  proof halves_join(plant, links, first, link, second, path)
  path
}

// Of the detours by these links, the one that comes back on itself least, and then the shortest.
pub fn plainest_detour(plant: Plant, links: [Link], choices: [Link]) -> List<Link>? {
  claim (result is not none) == any link in choices { is_on_the_way(plant, links, link) }
  claim if result is some(path) {
    reaches_drain(plant, path) and stays_on(path, links) and any link in choices { path.has(link) }
  }

  choices
    .filter_map(link => detour(plant, links, link))
    .min_by(path => (path.size - Set.of(path.map(link => link.from)).size, path.size))
}
