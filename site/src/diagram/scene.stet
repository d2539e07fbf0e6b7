// What the diagram shows at one moment, on top of the drawing itself.
import ../rules/faults { Fault }
import ../rules/flow { flow }
import ../rules/lineup { Lineup, breaks_a_valve, drawn_links, is_drawn, on_one_dot, ports_of }
import ../rules/plant { Link, PartId, Plant, Port, backward }
import ../rules/search { explore }

pub table Water | label: Str {
  raw           | "Pool water"
  filtered      | "Filtered"
  dirty         | "Backwash dirt"
}

// `alarms` and `danger_path` are outlined in red, `marked` and `zone` in yellow, and `chosen` in
// white.
pub data Scene {
  lineup: Lineup,
  water: Map<Link, Water> = Map(),
  alarms: List<PartId> = [],
  danger_path: List<Link> = [],
  marked: List<PartId> = [],
  zone: List<Port> = [],
  chosen: PartId? = none,
}

pub fn Scene.flowing(plant: Plant, lineup: Lineup, faults: [Fault]) -> Scene {
  claim identical(result.lineup, lineup)

  // The colored water keeps to the drawing. It never crosses a valve that's shown closed, or goes
  // backward through a one-way valve.
  claim every link, _ in result.water {
    is_drawn(plant, link) and not breaks_a_valve(plant, result.lineup, link)
  }

  // All the moving water is colored, the way that it's going, and nothing else is.
  claim every link: Link { result.water.has(link) == flow(plant, lineup).has(link) }

  // The red outlines are on the parts and the paths that the faults name.
  claim every id: PartId {
    result.alarms.has(id)
      == (faults.has(:blocked_pump(id))
        or faults.has(:dosing_without_flow(id))
        or faults.has(:seized_valve(id))
        or any fault in faults { fault is :not_isolated(:running(ids)) and ids.has(id) })
  }

  claim every link: Link {
    result.danger_path.has(link) == any fault in faults {
      (fault is :draining(path) and is_drawn(plant, link) and path.has(on_one_dot(plant, link)))
        or (fault is :not_isolated(:uncut(uncut)) and uncut.has(link))
        or (fault is :dirty_water(dirt) and dirt.way.has(link))
    }
  }

  var scene = Scene { lineup, water: colored(plant, flow(plant, lineup)) }
  for fault in faults {
    match fault {
      :blocked_pump(id) | :dosing_without_flow(id) | :seized_valve(id) => scene.alarms.push(id)
      :not_isolated(:running(machines)) => scene.alarms += machines
      :draining(path) =>
        scene.danger_path += drawn_links(plant).filter(link => path.has(on_one_dot(plant, link)))
      :not_isolated(:uncut(path)) => scene.danger_path += path
      :dirty_water(dirt) => scene.danger_path += dirt.way
      :removed_part => {}
    }
  }

  scene
}

// Water takes its color from the last filter that it left. Where streams mix, the dirtier shows.
fn colored(plant: Plant, moving: [Link]) -> Map<Link, Water> {
  claim every link: Link { result.has(link) == moving.has(link) }

  in_filters =
    moving.filter(link => link.crosses(link.from.part) and plant.is_a(link.from.part, :filter))
  elsewhere =
    moving.filter(link => not in_filters.has(link) and not plant.is_a(link.to.part, :pool))
  backwashed = in_filters.filter(link => link == backward(link.from.part))
  dirty = explore(elsewhere, backwashed.map(link => link.to))
  raw = explore(elsewhere, ports_of(plant, :pool))
  Map.of(moving, link => (link, mixed(dirty.has(link.from), raw.has(link.from))))
}

table mixed(has_dirt: Bool, has_raw: Bool) -> Water {
  true  | _     => :dirty
  false | true  => :raw
  false | false => :filtered
}

// The pipe, turned round if its water goes against the way that it was laid.
pub fn Scene.downstream(self, pipe: Link) -> Link {
  claim result == pipe or result == pipe.reversed()
  claim @water.has(result) == (@water.has(pipe) or @water.has(pipe.reversed()))

  if @water.has(pipe.reversed()) { pipe.reversed() } else { pipe }
}

pub fn Scene.is_in_danger(self, link: Link) -> Bool {
  @danger_path.has(link) or @danger_path.has(link.reversed())
}
