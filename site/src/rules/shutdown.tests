import ./example { example_room }
import ./sketch { id, on, sketch }

fn switched_off(chains: [Str], normally_on: Str, target: Str) -> Text {
  var plant = sketch(chains)
  for part in on(plant, normally_on) { plant.set_normally_on(part, true) }
  :possible(cut) = isolate(plant, id(plant, target)) else return "impossible"
  shutdown(plant, "Test", cut).steps.map(step => plant.parts[step.part].tag).join(" ")
}

test "a pump and a doser that are shut in with a pool are stopped, though they'd have flow" {
  expect switched_off(["Pool P1 D1 T1 Pool", "T1 V1 Drain"], "P1 D1", "Pool") == "D1 P1 V1"
}

test "a pump outside the cut is stopped only if it would lose its flow" {
  bypassed = ["Pool P1 T1 V1 H1 V2 T2 D1 Pool", "T1 V3 T2"]
  expect switched_off(bypassed, "P1 V1 V2 D1", "H1") == "D1 P1 V1 V2"
  expect switched_off(bypassed, "P1 V1 V2 V3 D1", "H1") == "V1 V2"
}

test "every isolation of the example makes a procedure that passes" {
  plant = example_room().plant
  var impossible = List<Text>()
  for target, part in plant.parts {
    match isolate(plant, target) {
      :possible(cut) => expect shutdown(plant, "Test", cut).review(plant).passes
      :impossible(_) => impossible.push(part.tag)
    }
  }

  expect impossible == ["V1", "V8", "V10", "T7", "V14"]
}
