// What the diagram shows at one moment, on top of the drawing itself.
import ../rules/faults { Fault }
import ../rules/flow { flow }
import ../rules/lineup { Lineup, ports_of }
import ../rules/plant { Link, PartId, Plant, Port, backward }
import ../rules/search { explore }

pub table Water | label: Str {
  raw           | "Pool water"
  filtered      | "Filtered"
  dirty         | "Backwash dirt"
}

// `alarms` and `danger_path` are outlined in red, `marked` and `zone` in yellow, and `chosen` in
// white.
pub data Scene {
  lineup: Lineup,
  water: Map<Link, Water> = Map(),
  alarms: List<PartId> = [],
  danger_path: List<Link> = [],
  marked: List<PartId> = [],
  zone: List<Port> = [],
  chosen: PartId? = none,
}

pub fn Scene.flowing(plant: Plant, lineup: Lineup, faults: [Fault]) -> Scene {
  var scene = Scene { lineup, water: colored(plant, flow(plant, lineup)) }
  for fault in faults {
    match fault {
      :blocked_pump(id) | :dosing_without_flow(id) => scene.alarms.push(id)
      :draining(path) => scene.danger_path = path
      :removed_part => {}
    }
  }

  scene
}

// Water takes its color from the last filter that it left. Where streams mix, the dirtier shows.
fn colored(plant: Plant, moving: [Link]) -> Map<Link, Water> {
  in_filters =
    moving.filter(link => link.crosses(link.from.part) and plant.is_a(link.from.part, :filter))
  elsewhere =
    moving.filter(link => not in_filters.has(link) and not plant.is_a(link.to.part, :pool))
  backwashed = in_filters.filter(link => link == backward(link.from.part))
  dirty = explore(elsewhere, backwashed.map(link => link.to))
  raw = explore(elsewhere, ports_of(plant, :pool))
  Map.of(moving, link => (link, mixed(dirty.has(link.from), raw.has(link.from))))
}

table mixed(has_dirt: Bool, has_raw: Bool) -> Water {
  true  | _     => :dirty
  false | true  => :raw
  false | false => :filtered
}

// The water that's moving along this link, whichever way it goes.
pub fn Scene.water_in(self, link: Link) -> Water? {
  if @water.get(link) is some(water) { water } else { @water.get(link.reversed()) }
}

pub fn Scene.is_in_danger(self, link: Link) -> Bool {
  @danger_path.has(link) or @danger_path.has(link.reversed())
}
