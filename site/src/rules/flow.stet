// Where water goes.
import ./lineup { Lineup, breaks_a_valve, is_drawn, is_open, open_links, ports_of }
import ./plant { Link, Plant }
import ./pressure
import ./search { explore }

// The links that water is moving along, each in the direction that it moves.
pub fn flow(plant: Plant, lineup: Lineup) -> List<Link> {
  // Water keeps to the drawing. It never crosses a closed valve, or goes backward through a one-way
  // valve.
  claim every link in result {
    is_drawn(plant, link) and not breaks_a_valve(plant, lineup, link)
  }

  claim every link in result { is_open(plant, lineup, link) }

  open = open_links(plant, lineup)
  pushed = pressure.pushed_links(plant, lineup, open)
  through_flow(plant, open.filter(link => pushed.has(link)))
}

// Keeps the links that are on the way from a pool to a pool or a drain. Water that only churns
// round a closed loop carries off neither a pump's heat nor a doser's chemical.
fn through_flow(plant: Plant, links: [Link]) -> List<Link> {
  claim every link in result { links.has(link) }

  pools = ports_of(plant, :pool)
  fed = explore(links, pools)
  emptied = explore(links.map(link => link.reversed()), pools + ports_of(plant, :drain))
  links.filter(link => fed.has(link.from) and emptied.has(link.to))
}
