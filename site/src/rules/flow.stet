// Where water goes.
import ./lineup { Lineup, breaks_a_valve, is_drawn, is_open, open_ends, open_links, ports_of }
import ./loops { in_hanging_loops }
import ./plant { Link, Plant, Port }
import ./pressure
import ./search { explore, leads, turned_round }

// Some open path leads to this port from a pool.
pub spec fn has_supply(plant: Plant, lineup: Lineup, port: Port) -> Bool {
  any path: List<Link> {
    leads(path, ports_of(plant, :pool), port)
      and every link in path { is_open(plant, lineup, link) }
  }
}

// Some open path leads from this port to a pool or a drain. It's written from its far end.
pub spec fn has_exit(plant: Plant, lineup: Lineup, port: Port) -> Bool {
  any path: List<Link> {
    leads(path, open_ends(plant), port)
      and every link in path { is_open(plant, lineup, link.reversed()) }
  }
}

// The links that water is moving along, each in the direction that it moves.
pub fn flow(plant: Plant, lineup: Lineup) -> List<Link> {
  // Water keeps to the drawing. It never crosses a closed valve, or goes backward through a one-way
  // valve.
  claim every link in result {
    is_drawn(plant, link) and not breaks_a_valve(plant, lineup, link)
  }

  // It comes from somewhere, and it has somewhere to go.
  claim every link in result {
    has_supply(plant, lineup, link.from) and has_exit(plant, lineup, link.to)
  }

  claim every link in result { is_open(plant, lineup, link) }

  open = open_links(plant, lineup)
  proposed = pressure.pushed_links(plant, lineup, open)
  pushed = open.filter(link => proposed.has(link))

  // Water that only churns round a closed loop doesn't count, since it carries off neither a pump's
  // heat nor a doser's chemical.
  churning = in_hanging_loops(plant, pushed)
  with_exit(plant, lineup, with_supply(plant, lineup, pushed))
    .filter(link => not churning.has(link.from) and not churning.has(link.to))
}

fn with_supply(plant: Plant, lineup: Lineup, links: [Link]) -> List<Link> {
  proved require every link in links { is_open(plant, lineup, link) }
  claim every link in result { links.has(link) and has_supply(plant, lineup, link.from) }

  downstream = explore(links, ports_of(plant, :pool))
  prove every _, path in downstream {
    every link in path { is_open(plant, lineup, link) }
  }

  links.filter(link => downstream.has(link.from))
}

fn with_exit(plant: Plant, lineup: Lineup, links: [Link]) -> List<Link> {
  proved require every link in links { is_open(plant, lineup, link) }
  claim every link in result { links.has(link) and has_exit(plant, lineup, link.to) }

  upstream = explore(turned_round(links), open_ends(plant))
  prove every _, path in upstream {
    every link in path { is_open(plant, lineup, link.reversed()) }
  }

  links.filter(link => upstream.has(link.to))
}
