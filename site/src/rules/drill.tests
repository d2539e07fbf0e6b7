import ./example { example_room }
import ./isolation { Cut }
import ./shutdown { shutdown }
import ./sketch { id }

// The clicks that the example's backwash refuses.
fn refused(clicks: Str) -> List<Text> {
  room = example_room()
  var drill = Drill(room.plant, room.procedures[0]), wrong = List<Text>()
  for tag in clicks.words() {
    if not drill.attempt(room.plant, id(room.plant, tag)) { wrong.push(tag) }
  }

  wrong
}

test "valves can be done in another order if it's safe" {
  expect refused("D1 P1 V7 V6 V9 V8 P1") == []
}

test "the waste valve can't be opened while the filter is open to the pool" {
  expect refused("D1 P1 V8 V6 V8 V7 V8") == ["V8", "V8"]
}

test "nothing jumps ahead of a pump or a doser, and other parts are refused" {
  expect refused("P1 V13 D1 V9 P1") == ["P1", "V13", "V9"]
}

test "a valve that's closed already isn't asked for" {
  plant = example_room().plant
  cut = Cut { valves: [id(plant, "V4")], zone: [] }
  expect Drill(plant, shutdown(plant, "Test", cut)).next_step() is none
}
