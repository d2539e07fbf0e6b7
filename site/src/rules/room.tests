import ./example { example_room }
import ./marks { Scope }
import ./part { Cell, Facing, Kind, Part }
import ./plant { Refusal, inlet, outlet }
import ./sketch { id }

test "a saved room is refused if it's been made ambiguous" {
  text = write_room(example_room())
  expect read_room(text) == example_room()
  expect read_room(text.replace(`"tag":"V2"`, `"tag":"V1"`)) is none
  expect read_room(text.replace(`"x":4,"y":11`, `"x":6,"y":11`)) is none
  expect read_room(text.replace(`"id":2,"name"`, `"id":1,"name"`)) is none
  expect read_room(text.replace(`"id":18,`, `"id":17,`)) is none
  expect read_room(text.replace(`"part":32,"side"`, `"part":99,"side"`)) is none
}

// Reads the saved example, after a change by hand to the first place that has this text.
fn read_edited(from: Str, to: Str) -> Room? {
  text = write_room(example_room())
  (before, some(after)) = text.cut_text(from) else panic("the example doesn't have this text")
  read_room("{before}{to}{after}")
}

fn add_valve(edit room: Room, x: Int) -> PartId {
  room.plant.add(Part { kind: :valve, tag: room.plant.free_tag(:valve), at: Cell { x, y: 6 } })
}

// The example's ids run from 0 to 32. The filter is 16, the doser is 31, and 3 is a tee.
test "a step or a start has to name a part that can be switched" {
  wrong = each("33", "9223372036854775807", "-1", "3")
  expect read_edited(`"id":1,"part":31`, `"id":1,"part":` + wrong) is none
  expect read_edited(`"id":1,"part":31`, `"id":1,"part":32`) is not none
  expect read_edited(`"start":[]`, `"start":[[` + wrong + `,true]]`) is none
  expect read_edited(`"start":[]`, `"start":[[32,true]]`) is not none
}

test "a work step can name any part that has been drawn" {
  var room = example_room()
  room.procedures[0].steps[0] = Step.work(1, 3)
  expect read_room(write_room(room)) == room
  room.plant.remove(3)
  expect read_room(write_room(room)) == room
  room.procedures[0].steps[0].part = each(33, -1)
  expect read_room(write_room(room)) is none
}

test "an isolation has to name a part that has been drawn" {
  var room = example_room()
  room.procedures[0].isolates = 32
  expect read_room(write_room(room)) == room
  room.procedures[0].isolates = each(33, -1)
  expect read_room(write_room(room)) is none
}

test "a mark of backwashing or rinsing has to name a filter" {
  purpose = each(`"backwash":`, `"rinse":`)
  expect read_edited(purpose + "16", purpose + each("33", "32")) is none
}

test "a mark has to name pools and valves" {
  for wrong in ["33", "-1", "3"] {
    expect read_edited(`"pools":[0]`, `"pools":[0,` + wrong + "]") is none
    expect read_edited(`"valves":[]`, `"valves":[` + wrong + "]") is none
  }

  expect read_edited(`"valves":[]`, `"valves":[1]`) is not none
}

// A pool drains by V1 or V2, and the steps open both and then close them.
const older_room = `{"plant":{"parts":[`
  + `[0,{"kind":"pool","tag":"Pool","at":{"x":3,"y":2}}],`
  + `[1,{"kind":"valve","tag":"V1","at":{"x":8,"y":2}}],`
  + `[2,{"kind":"valve","tag":"V2","at":{"x":8,"y":4}}],`
  + `[3,{"kind":"drain","tag":"Drain","at":{"x":12,"y":2}}]],"pipes":[`
  + `{"from":{"part":0,"side":"outlet"},"to":{"part":1,"side":"inlet"}},`
  + `{"from":{"part":0,"side":"outlet"},"to":{"part":2,"side":"inlet"}},`
  + `{"from":{"part":1,"side":"outlet"},"to":{"part":3,"side":"inlet"}},`
  + `{"from":{"part":2,"side":"outlet"},"to":{"part":3,"side":"inlet"}}],"next_id":4},`
  + `"procedures":[{"id":1,"name":"Empty it","start":[],"steps":[`
  + `{"id":1,"part":1,"is_on":true,"permit":"any_route","note":""},`
  + `{"id":2,"part":2,"is_on":true,"permit":"any_route","note":""},`
  + `{"id":3,"part":1,"is_on":false,"permit":"any_route","note":""},`
  + `{"id":4,"part":2,"is_on":false,"permit":"any_route","note":""}]}]}`

test "each mark in an older room takes its own step's pools and valves, and keeps them" {
  var room = read_room(older_room) else panic("it was refused")
  expect room.procedures[0].review(room.plant).passes
  expect room.procedures[0].steps.map(step => step.mark.scope) == [
    Scope { pools: [0], valves: [1] },
    Scope { pools: [0], valves: [1, 2] },
    Scope { pools: [0], valves: [2] },
    Scope {},
  ]

  room.plant.set_normally_on(2, true)
  _ = room.procedures[0].steps.remove(2)
  expect read_room(write_room(room)) == room
  expect room.procedures[0].review(room.plant).stages.map(stage => stage.faults.size)
    == [1, 1, 0, 1]
}

test "no valve in an older room is seized, and a room is refused if anything else is" {
  older = read_room(older_room) else panic("it was refused")
  expect older.plant.parts.all((_, part) => not part.is_seized)
  flagged = read_room(older_room.replace(`"tag":"V2"`, `"tag":"V2","is_seized":true`))
  expect flagged?.plant.is_seized(2) == true
  expect read_room(older_room.replace(`"tag":"Pool"`, `"tag":"Pool","is_seized":true`)) is none
}

test "a room whose procedures name removed parts still reads, and no new part takes their place" {
  var room = example_room()
  room.procedures[0].start[id(room.plant, "D1")] = false
  for tag in ["D1", "F1", "V14", "Main pool"] { room.plant.remove(id(room.plant, tag)) }
  var again = read_room(write_room(room)) else panic("it was refused")
  expect again == room
  expect add_valve(edit again, 6) == 33
}

test "a room whose ids have run past the limit is refused" {
  next_id = each("9223372036854775807", "9223372036854775806", "9007199254740992", "32")
  expect read_edited(`"next_id":33`, `"next_id":` + next_id) is none
  expect read_room(`{"plant":{"next_id":-1},"procedures":[]}`) is none
  expect read_room(`{"plant":{"next_id":0},"procedures":[]}`) == Room.empty()
}

test "a room that has used its last id refuses another part, and still reads back" {
  var room = read_edited(`"next_id":33`, `"next_id":9007199254740990`) else panic("it was refused")
  expect add_valve(edit room, 6) == 9007199254740990
  expect add_valve(edit room, 8) fails Refusal.out_of_ids
  expect read_room(write_room(room)) == room
}

test "steps and procedures can still be added after one that has the largest id" {
  var room = example_room()
  room.procedures[0].id = Int.max_value()
  room.procedures[1].id = 4
  room.procedures[0].steps[0].id = Int.max_value()
  expect read_room(write_room(room)) == room

  plant = copy room.plant
  room.procedures[0].record(plant, 0, id(plant, "V13"))
  expect room.add(Procedure { id: 0, name: "Another" }) == 5
  expect read_room(write_room(room)) == room
}

// A position among the parts that are on the drawing, which wraps round.
type Pick = u8
type Tag = v1 | p1 | blank | spare

type Change =
  | add(Kind, Cell)
  | remove(Pick)
  | move(Pick, Cell, Facing)
  | flip(Pick)
  | join(Pick, Pick)
  | retag(Pick, Tag)
  | seize(Pick)
  | record(Pick)

type Changes = List<Change> where it.size <= 12

fn make(edit room: Room, change: Change) {
  plant = copy room.plant
  match change {
    :add(kind, at) => _ = room.plant.add(Part { kind, tag: plant.free_tag(kind), at })
    :remove(part) => room.plant.remove(picked(plant, part))
    :move(part, at, facing) => room.plant.move(picked(plant, part), at, facing)
    :flip(part) => room.plant.flip(picked(plant, part))
    :join(from, to) => room.plant.join(outlet(picked(plant, from)), inlet(picked(plant, to)))
    :retag(part, tag) =>
      room.plant.set_tag(picked(plant, part), if tag == :blank { " " } else { tag.name })
    :seize(part) => room.plant.set_seized(picked(plant, part), true)
    :record(part) => if plant.is_operated(picked(plant, part)) {
      room.procedures[0].record(plant, 0, picked(plant, part))
      room.procedures[0].allow_draining(plant, 1)
    }
  }
}

fn picked(plant: Plant, pick: Pick) -> PartId { plant.parts.keys()[Int(pick) % plant.parts.size] }

test "whatever is drawn and recorded reads back" (changes: Changes) {
  var room = example_room()
  for change in changes {
    make(edit room, change) catch _ { continue }
  }

  expect read_room(write_room(room)) == room
}
