// Everything that a supervisor makes, which is what gets saved.
import json { Json }
import ./plant { Plant }
import ./procedure { Procedure }

pub data Room { plant: Plant, procedures: List<Procedure> }

pub Room is Json

pub fn Room.empty() -> Room { Room { plant: Plant(), procedures: [] } }

// Gives the procedure an id of its own, and returns that.
pub fn Room.add(edit self, procedure: Procedure) -> Int {
  id = (@procedures.map(other => other.id).max() else 0) + 1
  @procedures.push(Procedure { ..procedure, id })
  id
}
