// A machine is a pump or a doser.
import ./lineup { Lineup }
import ./plant { PartId, Plant }

pub spec fn is_machine(plant: Plant, id: PartId) -> Bool {
  plant.is_a(id, :pump) or plant.is_a(id, :doser)
}

pub spec fn is_running(plant: Plant, lineup: Lineup, id: PartId) -> Bool {
  is_machine(plant, id) and lineup.has(id)
}

// They're in the order that they were drawn.
pub fn all_machines(plant: Plant) -> List<PartId> {
  claim every id: PartId { result.has(id) == is_machine(plant, id) }

  plant.parts.keys().filter(id => plant.parts[id].kind is :pump | :doser)
}
