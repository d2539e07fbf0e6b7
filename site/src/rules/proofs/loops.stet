part of loops

// A path that never leaves the joint can't get into a dead end.
proof fn stays_outside(
  plant: Plant,
  links: [Link],
  spur: Spur,
  path: [Link],
  ends: [Port],
  port: Port,
) {
  require is_dead_end(plant, links, spur) and leads(path, ends, port)
  require every end in ends { is_open_end(plant, end) }
  require every link in path {
    link.from != spur.joint and (links.has(link) or links.has(link.reversed()))
  }

  claim not spur.inside.has(port)

  prove every i in 0..path.size { not spur.inside.has(path[i].to) }
}

// The search went both ways along every link, except away from the joint.
spec fn spreads(links: [Link], joint: Port, outside: Paths) -> Bool {
  every link in links {
    (if outside.has(link.from) and link.from != joint { outside.has(link.to) })
      and (if outside.has(link.to) and link.to != joint { outside.has(link.from) })
  }
}

// A route passes the joint at most once. What's before that is joined to its start, and what's
// after to its end.
proof fn route_is_outside(plant: Plant, links: [Link], path: [Link], joint: Port, outside: Paths) {
  require is_route(plant, path) and stays_on(path, links) and not plant.is_a(joint.part, :pool)
  require every port: Port {
    if is_open_end(plant, port) { outside.has(port) }
  }

  require spreads(links, joint, outside)
  claim every link in path { outside.has(link.from) and outside.has(link.to) }

  split = path.find_where(link => link.from == joint) else path.size
  prove every i in split..path.size { outside.has(path[i].to) } by {
    spreads_back(path, outside, i)
  }
}

// Water gets in by the joint and out by it, which takes two links that arrive there and two that
// leave.
proof fn hangs_from_a_crossing(plant: Plant, links: [Link], spur: Spur, port: Port) {
  require is_dead_end(plant, links, spur) and spur.inside.has(port)
  require is_connected(plant, links, port)
  claim is_crossing(plant, links, spur.joint) and links.any(link => link.to == port)

  enters_by_the_joint(plant, links, spur, ports_of(plant, :pool), port)
  enters_by_the_joint(plant, turned_round(links), spur, open_ends(plant), port)
  counts_by_side(links, spur)
}

proof fn counts_by_side(links: [Link], spur: Spur) {
  claim links.count(link => link.to == spur.joint)
    == links.count(link => link.to == spur.joint and spur.inside.has(link.from))
      + links.count(link => link.to == spur.joint and not spur.inside.has(link.from))
  claim links.count(link => link.from == spur.joint)
    == links.count(link => link.from == spur.joint and spur.inside.has(link.to))
      + links.count(link => link.from == spur.joint and not spur.inside.has(link.to))
}

spec fn is_entered(links: [Link], spur: Spur, starts: [Port]) -> Bool {
  (any link in links { link.from == spur.joint and spur.inside.has(link.to) })
    and (starts.has(spur.joint)
      or any link in links { link.to == spur.joint and not spur.inside.has(link.from) })
}

proof fn enters_by_the_joint(plant: Plant, links: [Link], spur: Spur, starts: [Port], port: Port) {
  require is_dead_end(plant, links, spur) and spur.inside.has(port) and reaches(links, starts, port)
  require every start in starts { is_open_end(plant, start) }
  claim is_entered(links, spur, starts)

  prove every path: List<Link> {
    if leads(path, starts, port) and stays_on(path, links) { is_entered(links, spur, starts) }
  } by {
    prove every i in 0..path.size {
      is_entered(links, spur, starts)
        or not (spur.inside.has(path[i].from) or spur.inside.has(path[i].to))
    }
  }
}
