import ./example { example_room }

test "a saved room is refused if it's been made ambiguous" {
  text = json.encode(example_room())
  expect read_room(text) == example_room()
  expect read_room(text.replace(`"tag":"V2"`, `"tag":"V1"`)) is none
  expect read_room(text.replace(`"x":4,"y":11`, `"x":6,"y":11`)) is none
  expect read_room(text.replace(`"id":2,"name"`, `"id":1,"name"`)) is none
  expect read_room(text.replace(`"id":18,`, `"id":17,`)) is none
  expect read_room(text.replace(`"part":32,"side"`, `"part":99,"side"`)) is none
}
