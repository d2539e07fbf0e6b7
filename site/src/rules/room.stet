// Everything that a supervisor makes, which is what gets saved.
import json { Json }
import ./plant { Plant }
import ./procedure { Procedure }

pub data Room { plant: Plant, procedures: List<Procedure> }

pub Room is Json

pub fn Room.empty() -> Room { Room { plant: Plant(), procedures: [] } }
