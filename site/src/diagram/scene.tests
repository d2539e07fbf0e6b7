import ../rules/sketch { on, sketch }
import ../wording { ends }

// Each pipe that's colored, in the order that they were laid.
fn colors(chains: [Str], lineup: Str) -> Text {
  plant = sketch(chains)
  scene = Scene.flowing(plant, on(plant, lineup), [])
  links = plant.pipes.map(pipe => scene.downstream(pipe)).filter(link => scene.water.has(link))
  links.map(link => "{ends(plant, link)} {scene.water[link].name}").join(", ")
}

test "water is raw until a filter, and dirty if it has come backward through one" {
  expect colors(["Pool P1 F1 Pool"], "P1") == "Pool to P1 raw, P1 to F1 raw, F1 to Pool filtered"
  expect colors(["Drain F1 Pool"], "") == "F1 to Drain dirty, Pool to F1 raw"
}

test "where streams mix, the dirtier shows" {
  bypassed = ["Pool P1 T1 F1 T2 Pool", "T1 V1 T2"]
  expect colors(bypassed, "P1").contains("T2 to Pool filtered")
  expect colors(bypassed, "P1 V1").contains("F1 to T2 filtered, T2 to Pool raw")
  expect colors(["Pool P1 T1 V1 T2 Pool", "T2 F1 T1"], "P1 V1").contains("T2 to Pool dirty")
}

test "dirt stops at the next filter, or at the pool" {
  expect colors(["Pool P1 T1", "T2 F1 T1", "T2 F2 Pool"], "P1").ends_with("F2 to Pool filtered")
  expect colors(["Pool P1 T1", "Pool F1 T1"], "P1")
    == "Pool to P1 raw, P1 to T1 raw, F1 to Pool dirty, T1 to F1 raw"
}
