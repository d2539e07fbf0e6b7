// The plant room, which is kept in the browser. Every change goes through here, so all can be
// undone.
import storage
import extra/undo { History }
import ./rules/example { example_room }
import ./rules/procedure { Procedure }
import ./rules/room { Room }

var history = History<Room>.new(max_steps: 200)

// Undo would erase what another tab has done, so it starts afresh when one saves.
live store = storage.slot("plant-room", example_room(), on.outside_change: @history.clear())

pub live plant = @store.value.plant
pub live procedures = @store.value.procedures
pub live can_undo = @history.can_undo()
pub live can_redo = @history.can_redo()

// Every procedure is checked against the drawing as it is now, so no verdict is ever stale.
pub live reviews = Map.of(@procedures, procedure => (procedure.id, procedure.review(@plant)))

// If the change fails, nothing is saved.
pub fn change<E>(make_change: fn(edit Room) fails E) fails E {
  @store.read_again()
  var room = copy @store.value
  @history.change(edit room, make_change)
  @store.set(room)
}

// Returns the new procedure's id.
pub fn add_procedure(procedure: Procedure) -> Int {
  var id = 0
  change(room => id = room.add(procedure))
  id
}

pub fn undo() {
  var room = copy @store.value
  if @history.undo(edit room) { @store.set(room) }
}

pub fn redo() {
  var room = copy @store.value
  if @history.redo(edit room) { @store.set(room) }
}
