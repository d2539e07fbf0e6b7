part of draining

// A pool is one body of water. So it's draining if it has an open path to a drain, or to either dot
// of a pool that's draining.
pub proof fn drains_through_pools(
  plant: Plant,
  lineup: Lineup,
  pool: PartId,
  path: [Link],
  end: Port,
) {
  require plant.is_a(pool, :pool) and leads(path, [inlet(pool), outlet(pool)], end)
  require every link in path { is_open(plant, lineup, link) }
  claim if waterways(plant, lineup) returns ways {
    if explore(ways, [inlet(pool)]) returns _ {
      if plant.is_a(end.part, :drain) or can_drain(plant, lineup, end.part) {
        can_drain(plant, lineup, pool)
      }
    }
  }

  if waterways(plant, lineup) returns ways {
    if explore(ways, [inlet(pool)]) returns reached {
      prove every link in path { ways.has(on_one_dot(plant, link)) }
      prove every i in 0..path.size { reached.has(joint_of(plant, path[i].to)) }
      prove reached.has(joint_of(plant, end))
      prove every onward: List<Link> {
        if drains(plant, lineup, onward) and onward[0].from.part == end.part {
          reached.has(onward[onward.size - 1].to)
        }
      } by {
        prove every i in 0..onward.size { reached.has(onward[i].to) }
      }

      prove every port, way in reached {
        if plant.is_a(port.part, :drain) { drains(plant, lineup, way) and way[0].from.part == pool }
      }
    }
  }
}
