// Turns a list of valves to close into a procedure that starts from normal running.
import ./faults { Fault, faults }
import ./lineup { lineup_with }
import ./plant { PartId, Plant }
import ./procedure { Procedure, Step }

// The dosers, and then the pumps, that would be left running without flow.
pub fn to_stop_first(plant: Plant, valves: [PartId]) -> List<PartId> {
  found = faults(plant, lineup_with(plant, Map.of(valves, id => (id, false))), :no_draining)
  ids = plant.parts.keys()
  ids.filter(id => found.has(Fault.dosing_without_flow(id)))
    + ids.filter(id => found.has(Fault.blocked_pump(id)))
}

// A valve that's normally closed gets a step too, since someone has to make sure of it.
pub fn shutdown(plant: Plant, name: Str, valves: [PartId]) -> Procedure {
  parts = to_stop_first(plant, valves) + valves
  steps = List.filled_by(parts.size, i => Step { id: i + 1, part: parts[i], is_on: false })
  Procedure { id: 0, name, steps }
}
