part of faults

spec fn keeps_to(plant: Plant, open_valves: Lineup, path: [Link]) -> Bool {
  every link in path {
    id = link.from.part
    if link.crosses(id) and plant.is_a(id, :valve) { open_valves.has(id) }
  }
}

// What a supervisor relies on, however the drawing and the lineup have changed since a mark was
// given. If there's no fault, a pool that can drain could drain then, and under "draining the pool"
// each valve on its way was open then.
pub proof fn excuses_only_what_was_meant(
  was: Plant,
  marked: Lineup,
  permit: Permit,
  now: Plant,
  lineup: Lineup,
) {
  claim if permit.given_at(was, marked) returns mark {
    if faults(now, lineup, mark) returns found {
      every path: List<Link> {
        if found.is_empty() and drains(now, lineup, path) {
          can_drain(was, marked, path[0].from.part)
            and if permit == :any_route and never_comes_back(path) { keeps_to(now, marked, path) }
        }
      }
    }
  }

  prove every path: List<Link> {
    every at in 0..path.size {
      if drains(now, lineup, path) and never_comes_back(path) {
        is_on_the_way(now, waterways(now, lineup), path[at])
      }
    }
  } by {
    has_no_dead_end(now, waterways(now, lineup), path, at)
  }
}
