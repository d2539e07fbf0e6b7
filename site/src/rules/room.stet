// Everything that a supervisor makes, which is what gets saved.
import json { Json }
import ./plant { PartId, Plant }
import ./procedure { Procedure, Step, unused_id }
import ./saved_procedure { SavedProcedure }

pub data Room { plant: Plant, procedures: List<Procedure> }

pub fn Room.empty() -> Room { Room { plant: Plant(), procedures: [] } }

// Gives the procedure an id of its own, and returns that.
pub fn Room.add(edit self, procedure: Procedure) -> Int {
  claim every other in old @procedures { other.id != result }

  id = unused_id(@procedures.map(other => other.id))
  @procedures.push(Procedure { ..procedure, id })
  id
}

// The form that a room has in the browser's storage, and in a file.
pub data SavedRoom { plant: Plant, procedures: List<SavedProcedure> }

pub SavedRoom is Json

pub fn SavedRoom.new(room: Room) -> SavedRoom {
  SavedRoom { plant: room.plant, procedures: room.procedures.map(it => SavedProcedure(it)) }
}

pub fn SavedRoom.opened(self) -> Room {
  Room { plant: @plant, procedures: @procedures.map(it => it.opened(@plant)) }
}

pub fn write_room(room: Room) -> Text { json.encode(SavedRoom(room)) }

// Reads a room that was saved. It's none if the page couldn't have made it.
pub fn read_room(text: Str) -> Room? {
  // No procedure names an id that some new part could still be given.
  claim if result is some(room) {
    every procedure in room.procedures {
      every id: PartId {
        if names(procedure, id) { room.plant.has_issued(id) }
      }
    }
  }

  claim if result is some(room) { room.plant.is_within_id_limit() }

  room = (try json.try_decode<SavedRoom>(text)).opened()
  if room.is_sound() { room } else { none }
}

spec fn names(procedure: Procedure, id: PartId) -> Bool {
  procedure.start.has(id) or procedure.isolates == id or any step in procedure.steps {
    step.part == id
      or step.mark.permit == :backwash(id)
      or step.mark.permit == :rinse(id)
      or step.mark.scope.pools.has(id)
      or step.mark.scope.valves.has(id)
  }
}

pub fn Room.is_sound(self) -> Bool {
  is_tidy(@plant)
    and are_distinct(@procedures.map(procedure => procedure.id))
    and @procedures.all(procedure => suits(@plant, procedure))
}

fn suits(plant: Plant, procedure: Procedure) -> Bool {
  are_distinct(procedure.steps.map(step => step.id))
    and procedure.start.all((id, _) => plant.is_operated(id) or was_removed(plant, id))
    and (procedure.isolates.map(id => plant.has_issued(id)) else true)
    and procedure.steps.all(step => could_be_recorded(plant, step))
}

fn could_be_recorded(plant: Plant, step: Step) -> Bool {
  scope = step.mark.scope
  (step.has_its_part(plant) or was_removed(plant, step.part))
    and scope.pools.all(id => plant.is_a(id, :pool) or was_removed(plant, id))
    and scope.valves.all(id => plant.is_a(id, :valve) or was_removed(plant, id))
    and match step.mark.permit {
      :backwash(id) | :rinse(id) => plant.is_a(id, :filter) or was_removed(plant, id)
      :no_draining | :any_route => true
    }
}

fn was_removed(plant: Plant, id: PartId) -> Bool {
  plant.has_issued(id) and not plant.parts.has(id)
}

fn is_tidy(plant: Plant) -> Bool {
  plant.is_within_id_limit()
    and are_distinct(plant.pipes + plant.pipes.map(pipe => pipe.reversed()))
    and plant.parts.all(
      (id, part) => plant.has_issued(id)
        and plant.has_room_for(part, moving: id)
        and (part.kind == :valve or not part.is_seized)
        and not part.tag.is_blank()
        and plant.find(part.tag) == id
    )
}

fn are_distinct<T: Key + Copy>(items: [T]) -> Bool { Set.of(items).size == items.size }
