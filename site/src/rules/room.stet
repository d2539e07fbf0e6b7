// Everything that a supervisor makes, which is what gets saved.
import json { Json }
import ./plant { Plant }
import ./procedure { Procedure }

pub data Room { plant: Plant, procedures: List<Procedure> }

pub Room is Json

pub fn Room.empty() -> Room { Room { plant: Plant(), procedures: [] } }

// Gives the procedure an id of its own, and returns that.
pub fn Room.add(edit self, procedure: Procedure) -> Int {
  id = (@procedures.map(other => other.id).max() else 0) + 1
  @procedures.push(Procedure { ..procedure, id })
  id
}

// Reads a room that was saved. It's none if the page couldn't have made it.
pub fn read_room(text: Str) -> Room? {
  room = try json.try_decode<Room>(text)
  is_sound = is_tidy(room.plant)
    and are_distinct(room.procedures.map(procedure => procedure.id))
    and room.procedures.all(procedure => are_distinct(procedure.steps.map(step => step.id)))
  if is_sound { room } else { none }
}

fn is_tidy(plant: Plant) -> Bool {
  are_distinct(plant.pipes + plant.pipes.map(pipe => pipe.reversed()))
    and plant.parts.all(
      (id, part) => plant.has_room_for(part, moving: id)
        and not part.tag.is_blank()
        and plant.find(part.tag) == id
    )
}

fn are_distinct<T: Key + Copy>(items: [T]) -> Bool { Set.of(items).size == items.size }
