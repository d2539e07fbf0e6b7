// A lineup is the position of every valve, pump and doser. It decides where water is able to pass.
import ./part { Kind }
import ./plant { Link, PartId, Plant, Port, backward, forward, inlet, outlet }

// The valves that are open, and the pumps and dosers that are running.
pub type Lineup = Set<PartId>

// Every part is in the normal position that the drawing gives it.
pub fn normal_running(plant: Plant) -> Lineup {
  claim every id: PartId { result.has(id) == plant.is_normally_on(id) }

  lineup_with(plant, Map())
}

// Normal running, apart from these changes. None of them moves a seized valve.
pub fn lineup_with(plant: Plant, changes: Map<PartId, Bool>) -> Lineup {
  claim every id: PartId {
    result.has(id)
      == if plant.is_seized(id) {
        plant.is_normally_on(id)
      } else {
        changes.get(id) else plant.is_normally_on(id)
      }
  }

  ids = plant.parts.keys() + changes.keys()
  Set.of(ids.filter(id => {
    if plant.is_seized(id) { return plant.is_normally_on(id) }
    changes.get(id) else plant.is_normally_on(id)
  }))
}

// Normal running, once some parts have been switched on, and then some off.
pub fn lineup_after(plant: Plant, put_on: [PartId], put_off: [PartId]) -> Lineup {
  lineup_with(plant, Map.of(put_on + put_off, id => (id, not put_off.has(id))))
}

// A seized valve stays put.
pub fn switched(plant: Plant, take lineup: Lineup, part: PartId, is_on: Bool) -> Lineup {
  claim every id: PartId {
    result.has(id)
      == if id == part and not plant.is_seized(id) { is_on } else { (old lineup).has(id) }
  }

  if plant.is_seized(part) { return lineup }
  if is_on { lineup.add(part) } else { lineup.swap_remove(part) }
  lineup
}

// A stopped pump is no barrier, since water slips past its impeller either way.
table lets_through(kind: Kind, is_on: Bool, is_forward: Bool) -> Bool {
  :valve   | false | _     => false
  :one_way | _     | false => false
  :pump    | true  | false => false
  _        | _     | _     => true
}

// The link is on the drawing, whatever the lineup.
pub spec fn is_drawn(plant: Plant, link: Link) -> Bool {
  if link.from.part != link.to.part {
    return plant.pipes.has(link) or plant.pipes.has(link.reversed())
  }

  link.from != link.to and plant.parts.get(link.from.part) is some(part) and part.kind.is_inline
}

pub fn drawn_links(plant: Plant) -> List<Link> {
  claim every link: Link { result.has(link) == is_drawn(plant, link) }

  inline_parts = plant.parts.keys().filter(id => plant.parts[id].kind.is_inline)
  through = inline_parts.map(forward) + inline_parts.map(backward)
  plant.pipes + plant.pipes.map(pipe => pipe.reversed()) + through
}

fn can_pass(plant: Plant, lineup: Lineup, link: Link) -> Bool {
  id = link.from.part
  if not link.crosses(id) { return true }
  part = plant.parts.get(id) else return false
  lets_through(part.kind, lineup.has(id), link.from.side == :inlet)
}

// The brief's first rule, in its own words.
pub spec fn breaks_a_valve(plant: Plant, lineup: Lineup, link: Link) -> Bool {
  id = link.from.part
  (plant.is_a(id, :valve) and not lineup.has(id) and link.crosses(id))
    or (plant.is_a(id, :one_way) and link == backward(id))
}

pub spec fn is_open(plant: Plant, lineup: Lineup, link: Link) -> Bool {
  id = link.from.part
  fights_a_pump = plant.is_a(id, :pump) and lineup.has(id) and link == backward(id)
  is_drawn(plant, link) and not breaks_a_valve(plant, lineup, link) and not fights_a_pump
}

pub fn open_links(plant: Plant, lineup: Lineup) -> List<Link> {
  claim every link: Link { result.has(link) == is_open(plant, lineup, link) }

  drawn_links(plant).filter(link => can_pass(plant, lineup, link))
}

// A pool's two dots are one body of water, so its inlet can stand for both.
pub fn on_one_dot(plant: Plant, link: Link) -> Link {
  Link { from: joint_of(plant, link.from), to: joint_of(plant, link.to) }
}

pub fn joint_of(plant: Plant, port: Port) -> Port {
  // The claims on draining rest on this, so it mustn't join anything but a pool's own two dots.
  claim result == port or (result.part == port.part and plant.is_a(port.part, :pool))

  if plant.is_a(port.part, :pool) { inlet(port.part) } else { port }
}

pub spec fn is_waterway(plant: Plant, lineup: Lineup, link: Link) -> Bool {
  any drawn: Link {
    is_open(plant, lineup, drawn) and on_one_dot(plant, drawn) == link
  }
}

// The open links with each pool as one joint, so that a path along them can go through a pool.
pub fn waterways(plant: Plant, lineup: Lineup) -> List<Link> {
  claim every link: Link { result.has(link) == is_waterway(plant, lineup, link) }

  open_links(plant, lineup).map(link => on_one_dot(plant, link))
}

// Both ports of every part of this kind.
pub fn ports_of(plant: Plant, kind: Kind) -> List<Port> {
  claim every port: Port { result.has(port) == plant.is_a(port.part, kind) }

  ids = plant.parts.keys().filter(id => plant.is_a(id, kind))
  ids.map(outlet) + ids.map(inlet)
}

// Where water can leave the pipework.
pub fn open_ends(plant: Plant) -> List<Port> {
  claim every port: Port {
    result.has(port) == (plant.is_a(port.part, :pool) or plant.is_a(port.part, :drain))
  }

  ports_of(plant, :pool) + ports_of(plant, :drain)
}
