// Where water goes.
import ./lineup { Lineup, breaks_a_valve, is_drawn, is_open, open_ends, open_links, ports_of }
import ./loops { Spur, in_hanging_loops, is_connected, is_dead_end, is_route }
import ./plant { Link, Plant, Port }
import ./pressure
import ./search { explore, leads, reaches, spreads_back, stays_on, turned_round }

// Some open path leads to this port from a pool.
pub spec fn has_supply(plant: Plant, lineup: Lineup, port: Port) -> Bool {
  any path: List<Link> {
    leads(path, ports_of(plant, :pool), port)
      and every link in path { is_open(plant, lineup, link) }
  }
}

// Some open path leads from this port to a pool or a drain. It's written from its far end.
pub spec fn has_exit(plant: Plant, lineup: Lineup, port: Port) -> Bool {
  any path: List<Link> {
    leads(path, open_ends(plant), port)
      and every link in path { is_open(plant, lineup, link.reversed()) }
  }
}

// An open route, along the whole of which the pressure model says that water is pushed.
pub spec fn is_driven(plant: Plant, lineup: Lineup, path: [Link]) -> Bool {
  is_route(plant, path)
    and (every link in path { is_open(plant, lineup, link) })
    and stays_on(path, pressure.pushed_links(plant, lineup, open_links(plant, lineup)))
}

// The open pipework joins this port to the pools and drains by one joint at most.
pub spec fn is_in_a_dead_end(plant: Plant, lineup: Lineup, port: Port) -> Bool {
  any spur: Spur {
    spur.inside.has(port) and is_dead_end(plant, open_links(plant, lineup), spur)
  }
}

// The links that water is moving along, each in the direction that it moves.
pub fn flow(plant: Plant, lineup: Lineup) -> List<Link> {
  // Water keeps to the drawing. It never crosses a closed valve, or goes backward through a one-way
  // valve.
  claim every link in result {
    is_drawn(plant, link) and not breaks_a_valve(plant, lineup, link)
  }

  // It comes from somewhere, and it has somewhere to go.
  claim every link in result {
    has_supply(plant, lineup, link.from) and has_exit(plant, lineup, link.to)
  }

  claim every link in result { is_open(plant, lineup, link) }

  // None moves in a dead leg or a closed loop, whatever the pressure model says.
  claim every link in result {
    not is_in_a_dead_end(plant, lineup, link.from) and not is_in_a_dead_end(plant, lineup, link.to)
  }

  // Nothing is left out of a route that it's driven along.
  claim every path: List<Link> {
    if is_driven(plant, lineup, path) { stays_on(path, result) }
  }

  open = open_links(plant, lineup)
  proposed = pressure.pushed_links(plant, lineup, open)
  pushed = open.filter(link => proposed.has(link))
  moving = passing_through(plant, pushed)
  prove every link in pushed { is_open(plant, lineup, link) }
  prove every spur: Spur {
    if is_dead_end(plant, open, spur) { is_dead_end(plant, pushed, spur) }
  }

  prove every path: List<Link> {
    if is_driven(plant, lineup, path) { stays_on(path, pushed) }
  }

  prove every port: Port {
    if is_connected(plant, pushed, port) {
      has_supply(plant, lineup, port) and has_exit(plant, lineup, port)
    }
  } by {
    open_links_connect(plant, lineup, pushed, port)
  }

  moving
}

proof fn open_links_connect(plant: Plant, lineup: Lineup, links: [Link], port: Port) {
  require is_connected(plant, links, port)
  require every link in links { is_open(plant, lineup, link) }
  claim has_supply(plant, lineup, port) and has_exit(plant, lineup, port)

  prove every path: List<Link> {
    if stays_on(path, turned_round(links)) {
      every link in path { is_open(plant, lineup, link.reversed()) }
    }
  }
}

// Water that only churns round a closed loop doesn't count, since it carries off neither a pump's
// heat nor a doser's chemical.
fn passing_through(plant: Plant, pushed: [Link]) -> List<Link> {
  claim every link in result {
    pushed.has(link)
      and is_connected(plant, pushed, link.from)
      and is_connected(plant, pushed, link.to)
  }

  claim every spur: Spur {
    if is_dead_end(plant, pushed, spur) {
      every link in result {
        not spur.inside.has(link.from) and not spur.inside.has(link.to)
      }
    }
  }

  claim every path: List<Link> {
    if is_route(plant, path) and stays_on(path, pushed) { stays_on(path, result) }
  }

  churning = in_hanging_loops(plant, pushed)
  connected(plant, pushed).filter(link => not churning.has(link.from) and not churning.has(link.to))
}

fn connected(plant: Plant, links: [Link]) -> List<Link> {
  claim every link in result {
    links.has(link)
      and is_connected(plant, links, link.from)
      and is_connected(plant, links, link.to)
  }

  claim every path: List<Link> {
    if is_route(plant, path) and stays_on(path, links) { stays_on(path, result) }
  }

  downstream = explore(links, ports_of(plant, :pool))
  upstream = explore(turned_round(links), open_ends(plant))
  prove every link in links { turned_round(links).has(link.reversed()) }

  prove every path: List<Link> {
    if is_route(plant, path) and stays_on(path, links) {
      every link in path { downstream.has(link.from) and upstream.has(link.to) }
    }
  } by {
    prove every i in 0..path.size { upstream.has(path[i].to) } by {
      spreads_back(path, upstream, i)
    }
  }

  links.filter(link => downstream.has(link.from) and upstream.has(link.to))
}
