import ./sketch { crossed, id, on, sketch }

// The pump feeds the filter's top by V1 or its bottom by V3. V2 goes back to the pool, and V4 and
// V5 go from the top and the bottom to the drain.
pub fn manifold() -> Plant {
  sketch(["Pool P1 T1 V1 T2 F1 T3 V2 D1 Pool", "T1 V3 T3", "T2 V4 Drain", "T3 V5 Drain"])
}

fn report(lineup: Str, permit: Permit = :no_draining) -> List<Text> {
  plant = manifold()
  faults(plant, on(plant, lineup), permit.given_at(plant, on(plant, lineup)))
    .map(fault => match fault {
      :blocked_pump(pump) => "blocked {plant.parts[pump].tag}"
      :dosing_without_flow(doser) => "dosing {plant.parts[doser].tag}"
      :draining(path) => "draining {crossed(plant, path)}"
      :dirty_water(dirt) => "dirty {crossed(plant, dirt.way)}"
      :removed_part => "removed"
      :not_isolated(_) => "not isolated"
      :seized_valve(_) => "seized"
    })
}

test "filtering is safe, and so is a plant that's shut down" {
  expect report(each("P1 V1 V2 D1", "")) == []
}

test "a closed valve blocks the pump, and leaves the doser without flow" {
  expect report("P1 V1 D1") == ["blocked P1", "dosing D1"]
  expect report("V1 V2 D1") == ["dosing D1"]
}

test "a pump and a doser in a loop that hangs from one tee are both faults" {
  plant = sketch(["Pool P1 T1 Pool", "T1 P2 D1 T1"])
  expect faults(plant, on(plant, "P1 P2 D1"), Mark {})
    == [:blocked_pump(id(plant, "P2")), :dosing_without_flow(id(plant, "D1"))]
}

test "a backwash is a fault unless it's meant" {
  filter = id(manifold(), "F1")
  expect report("P1 V3 V4") == ["draining F1- P1 V3 V4"]
  expect report("P1 V3 V4", :rinse(filter)) == ["draining F1- P1 V3 V4"]
  expect report("P1 V3 V4", :backwash(filter)) == []
  expect report("P1 V3 V4 D1", :backwash(filter)) == ["dosing D1"]
}

test "a mark of backwashing doesn't cover water that goes round the filter" {
  expect report("P1 V1 V3 V4", :backwash(id(manifold(), "F1"))) == ["draining P1 V1 V4"]
  expect report("P1 V1 V3 V4", :any_route) == []
}

test "a return that's left open in a rinse is caught, though the pump is holding it back" {
  expect report("P1 V1 V2 V5", :rinse(id(manifold(), "F1")))
    == ["draining D1- V2- V5", "dirty D1 F1 V2"]
}
