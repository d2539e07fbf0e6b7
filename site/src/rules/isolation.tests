import ./sketch { crossed, id, sketch, tags, with_seized }

fn answer(chains: [Str], tag: Str, seized_open: Str = "", seized_shut: Str = "") -> Text {
  plant = with_seized(sketch(chains, normally_on: seized_open), "{seized_open} {seized_shut}")
  match isolate(plant, id(plant, tag)) {
    :possible(cut) => "close {tags(plant, cut.valves)}"
    :impossible(path) =>
      "open to {plant.parts[path[path.size - 1].to.part].tag} by {crossed(plant, path)}"
  }
}

test "the nearest valve on every branch is listed" {
  expect answer(["Pool V1 V2 P1 T1 F1 V3 V4 Pool", "T1 V5 Drain"], "F1") == "close V2 V3 V5"
}

test "a valve is isolated by its neighbors, and never by itself" {
  expect answer(["Pool V1 V2 V3 Pool"], "V2") == "close V1 V3"
  expect answer(["Pool S1 V1 V2 Pool"], "V1") == "open to Pool by S1-"
}

test "a one-way valve isn't trusted, whichever way it points" {
  expect answer(["Pool V1 P1 NRV1 Pool"], "P1") == "open to Pool by NRV1"
  expect answer(["Pool NRV1 P1 V1 Pool"], "P1") == "open to Pool by NRV1-"
}

test "a path from a drain has to be cut too" {
  expect answer(["Pool V1 F1 S1 Drain"], "F1") == "open to Drain by S1"
}

test "a bypass that's wholly inside the cut isn't listed" {
  expect answer(["Pool V1 T1 H1 T2 V2 Pool", "T1 V3 T2"], "H1") == "close V1 V2"
}

test "a pool can be isolated from the drain" {
  expect answer(["Pool V1 T1 V2 Pool", "T1 Drain"], "Pool") == "close V1 V2"
}

test "a part with no pipes needs no valves" { expect answer(["Pool", "P1"], "P1") == "close " }

test "the list goes on past a valve that's seized open, and keeps one that's seized shut" {
  branched = ["Pool V1 T1 V2 H1 V3 V4 Pool", "T1 V5 Drain"]
  expect answer(branched, "H1", seized_open: "V2") == "close V1 V3 V5"
  expect answer(branched, "H1", seized_shut: "V2") == "close V2 V3"
  expect answer(branched, "H1", seized_open: "V2 V3", seized_shut: "V5") == "close V1 V4 V5"
  expect answer(branched, "H1", seized_open: "V2 V5") == "open to Drain by V2- V5"
}
