part of isolation

// The zone has the part, and every way out of it is through one of these valves.
spec fn is_sealed(plant: Plant, target: PartId, valves: [PartId], zone: Paths) -> Bool {
  zone.has(inlet(target)) and zone.has(outlet(target)) and every link: Link {
    if is_drawn(plant, link) and zone.has(link.from) and not zone.has(link.to) {
      link.crosses(link.from.part) and valves.has(link.from.part)
    }
  }
}

// A path that avoids those valves stays inside, so nothing else is shut in.
proof fn sealed_is_a_zone(plant: Plant, target: PartId, valves: [PartId], zone: Paths) {
  require is_sealed(plant, target, valves, zone)
  require every port, path in zone { is_uncut(plant, target, valves, path, port) }
  claim is_zone(plant, target, valves, zone)

  prove every path: List<Link> {
    every end: Port {
      if is_uncut(plant, target, valves, path, end) { zone.has(end) }
    }
  } by {
    prove every i in 0..path.size { zone.has(path[i].to) }
  }
}

// The valves at the edge of a zone shut in the same pipework as all the valves did.
proof fn the_edge_is_enough(
  plant: Plant,
  target: PartId,
  valves: [PartId],
  zone: Paths,
  edge: [PartId],
) {
  require is_zone(plant, target, valves, zone) and is_sealed(plant, target, valves, zone)
  require every id: PartId {
    edge.has(id) == (valves.has(id) and zone.has(inlet(id)) != zone.has(outlet(id)))
  }

  claim is_zone(plant, target, edge, zone)

  sealed_is_a_zone(plant, target, edge, zone)
}

pub proof fn a_dry_zone_is_cut_off(plant: Plant, target: PartId, valves: [PartId], zone: Paths) {
  require is_zone(plant, target, valves, zone)
  claim cuts_every_path(plant, target, valves) == every port, _ in zone {
    port.part == target or not is_pool_or_drain(plant, port.part)
  }
}
