// Which pools are being filtered, and which are sending water to another.
import ./plant { Link, PartId, Plant, Port, forward, inlet, outlet }
import ./search { Paths, explore, leads, misses_nothing, stays_on }

// In each pair of `mixing`, the first pool's water reaches the second.
pub data Circulation { filtered: List<PartId>, mixing: List<(PartId, PartId)> }

// Water moves all along the path, and passes no pool but this one.
spec fn carries(plant: Plant, moving: [Link], pool: PartId, path: [Link]) -> Bool {
  stays_on(path, moving) and every link in path {
    link.from.part == pool or not plant.is_a(link.from.part, :pool)
  }
}

spec fn gets_to(plant: Plant, moving: [Link], pool: PartId, starts: [Port], end: Port) -> Bool {
  any path: List<Link> {
    leads(path, starts, end) and carries(plant, moving, pool, path)
  }
}

spec fn gets_into(plant: Plant, moving: [Link], pool: PartId, starts: [Port], id: PartId) -> Bool {
  gets_to(plant, moving, pool, starts, inlet(id))
    or gets_to(plant, moving, pool, starts, outlet(id))
}

// Water that leaves the pool goes forward through a filter, and comes back.
pub spec fn is_filtered(plant: Plant, moving: [Link], pool: PartId) -> Bool {
  plant.is_a(pool, :pool) and any filter: PartId {
    plant.is_a(filter, :filter)
      and gets_to(plant, moving, pool, [inlet(pool), outlet(pool)], inlet(filter))
      and moving.has(forward(filter))
      and gets_into(plant, moving, pool, [outlet(filter)], pool)
  }
}

pub spec fn sends_water(plant: Plant, moving: [Link], pool: PartId, other: PartId) -> Bool {
  plant.is_a(pool, :pool)
    and plant.is_a(other, :pool)
    and other != pool
    and gets_into(plant, moving, pool, [inlet(pool), outlet(pool)], other)
}

pub fn circulation(plant: Plant, moving: [Link]) -> Circulation {
  claim every pool: PartId {
    result.filtered.has(pool) == is_filtered(plant, moving, pool)
  }

  claim every pool: PartId {
    every other: PartId {
      result.mixing.has((pool, other)) == sends_water(plant, moving, pool, other)
    }
  }

  pools = plant.parts.keys().filter(id => plant.is_a(id, :pool))
  var found = Circulation { filtered: [], mixing: [] }
  for done, pool in pools {
    invariant every id: PartId {
      found.filtered.has(id) == (pools[..done].has(id) and is_filtered(plant, moving, id))
    }

    invariant every id: PartId {
      every other: PartId {
        found.mixing.has((id, other))
          == (pools[..done].has(id) and sends_water(plant, moving, id, other))
      }
    }

    reached = downstream(plant, moving, pool, [inlet(pool), outlet(pool)])
    if comes_back_filtered(plant, moving, pool, reached) { found.filtered.push(pool) }
    others = pools.filter(id => id != pool and enters(reached, id))
    prove every id: PartId { others.has(id) == sends_water(plant, moving, pool, id) }
    found.mixing += others.map(id => (pool, id))
  }

  found
}

fn comes_back_filtered(plant: Plant, moving: [Link], pool: PartId, reached: Paths) -> Bool {
  proved require plant.is_a(pool, :pool) and every end: Port {
    reached.has(end) == gets_to(plant, moving, pool, [inlet(pool), outlet(pool)], end)
  }

  claim result == is_filtered(plant, moving, pool)

  plant.parts.keys().any(
    id => plant.is_a(id, :filter)
      and reached.has(inlet(id))
      and moving.has(forward(id))
      and enters(downstream(plant, moving, pool, [outlet(id)]), pool)
  )
}

fn downstream(plant: Plant, moving: [Link], pool: PartId, starts: [Port]) -> Paths {
  claim every end: Port { result.has(end) == gets_to(plant, moving, pool, starts, end) }

  onward = moving.filter(link => link.from.part == pool or not plant.is_a(link.from.part, :pool))
  reached = explore(onward, starts)
  prove every end, path in reached {
    leads(path, starts, end) and carries(plant, moving, pool, path)
  }

  prove every end: Port {
    every path: List<Link> {
      if leads(path, starts, end) and carries(plant, moving, pool, path) { reached.has(end) }
    }
  } by {
    misses_nothing(reached, onward, starts, path, end)
  }

  reached
}

fn enters(reached: Paths, id: PartId) -> Bool { reached.has(inlet(id)) or reached.has(outlet(id)) }

pub fn Circulation.mixes_more(self, normal: Circulation) -> Bool {
  claim result == any pool: PartId {
    any other: PartId {
      @mixing.has((pool, other)) and not normal.mixing.has((pool, other))
    }
  }

  @mixing.any(((pool, other)) => not normal.mixing.has((pool, other)))
}
