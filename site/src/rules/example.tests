import ./flow { flow }
import ./room { read_room, write_room }
import ./sketch { crossed }

test "the example's backwash filters, washes, rinses and filters again" {
  room = example_room()
  moving = [0, 2, 7, 13, 18].map(
    stage => crossed(room.plant, flow(room.plant, room.procedures[0].lineup_at(room.plant, stage)))
  )
  filtering = "D1 F1 H1 NRV1 P1 S1 V1 V11 V12 V14 V2 V3 V6 V7"
  expect moving
    == [filtering, "", "F1- NRV1 P1 S1 V1 V2 V3 V8 V9", "F1 NRV1 P1 S1 V1 V10 V2 V3 V6", filtering]
}

test "only the hurried backwash fails" {
  room = example_room()
  expect room.procedures.map(each_one => each_one.review(room.plant).passes) == [true, true, false]
  expect room.procedures[2].review(room.plant).stages.map(stage => stage.faults.size)
    == [0, 1, 0, 0, 1, 0, 1, 0]
}

test "a room reads back as it was saved" {
  expect read_room(write_room(example_room())) == example_room()
}
