// The plant room, which is kept in the browser. Every change goes through here, so all can be
// undone.
import storage
import extra/undo { History }
import ./rules/example { example_room }
import ./rules/procedure { Procedure }
import ./rules/room { Room, SavedRoom, read_room }

const storage_key = "plant-room"

var history = History<Room>.new(max_steps: 200)
var last_field: Text? = none

// Undo would erase what another tab has done, so it starts afresh when one saves.
live store = storage.slot(
  storage_key,
  SavedRoom(example_room()),
  from_text: read_if_sound,
  on.outside_change: @history.clear(),
)

live current = @store.value.opened()

pub live plant = @current.plant
pub live procedures = @current.procedures
pub live is_unreadable = @store.is_unreadable
pub live can_undo = @history.can_undo()
pub live can_redo = @history.can_redo()

fn read_if_sound(text: Str) -> SavedRoom? { SavedRoom(try read_room(text)) }

// What's in the browser, even if it can't be read as a room.
pub fn stored_text() -> Text? { Storage.get(:local, storage_key) }

// If the change fails, nothing is saved. A run of changes that name the same `field` is undone as
// one, up to the next `start_typing`.
pub fn change<E>(make_change: fn(edit Room) fails E, field: Str? = none) fails E {
  @store.read_again()
  var room = copy @current
  make_change(edit room)
  if room == @current { return }

  // Saving a room that can't be read back would lose all of it at the next reload.
  if not room.is_sound() { panic("this change would damage the plant room") }

  is_still_typing = field is not none and field == @last_field and @can_undo and not @can_redo
  if not is_still_typing { @history.record(@current) }
  @last_field = field
  @store.set(SavedRoom(room))
}

pub fn start_typing() { @last_field = none }

// Returns the new procedure's id.
pub fn add_procedure(procedure: Procedure) -> Int {
  var id = 0
  change(room => id = room.add(procedure))
  id
}

pub fn undo() {
  @store.read_again()
  var room = copy @current
  if @history.undo(edit room) { @store.set(SavedRoom(room)) }
}

pub fn redo() {
  @store.read_again()
  var room = copy @current
  if @history.redo(edit room) { @store.set(SavedRoom(room)) }
}
