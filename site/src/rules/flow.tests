import random
import ./exact_flow { Leg, is_short_circuited, moving_legs, on_routes, open_legs }
import ./lineup { drawn_links, normal_running }
import ./part { Cell, Kind, Part }
import ./plant { backward, forward, inlet, outlet }
import ./random_plants { Joint, Run, Runs, every_run, part_of_run, random_plant, tangle }
import ./sketch { crossed, on, sketch }

fn moving(chains: [Str], lineup: Str) -> Text {
  plant = sketch(chains)
  crossed(plant, flow(plant, on(plant, lineup)))
}

test "water circulates only when a pump runs and the whole loop is open" {
  circuit = ["Pool V1 P1 F1 V2 Pool"]
  expect moving(circuit, "V1 P1 V2") == "F1 P1 V1 V2"
  expect moving(circuit, each("V1 V2", "V1 P1", "P1 V2")) == ""
}

test "a one-way valve that's fitted backward stops the flow" {
  expect moving(["Pool P1 T1", "T1 NRV1 T2", "T2 Pool"], "P1") == "NRV1 P1"
  expect moving(["Pool P1 T1", "T2 NRV1 T1", "T2 Pool"], "P1") == ""
}

test "a dead leg is still, and so is a loop that hangs from one tee" {
  expect moving(["Pool P1 T1 Pool", "T1 D1 V1 Drain"], "P1") == "P1"
  expect moving(["Pool P1 T1 Pool", "T1 D1 V1 T1"], "P1 V1") == "P1"
}

test "a pumped loop that hangs from one joint isn't flow, though a stream runs past it" {
  expect moving(["Pool P1 T1 Pool", "T1 P2 D1 T1"], "P1 P2 D1") == "P1"
  expect moving(["Pool P1 T1 Pool", "T1 P2 T2 D1 T1", "T2 P3 D2 T2"], "P1 P2 P3") == "P1"
  expect moving(["Pool P1 T1 V1 T2 Pool", "T1 P2 T1", "T2 P3 T2"], "P1 P2 P3 V1") == "P1 V1"
  expect moving(["Pool V1 T1 Drain", "T1 P1 D1 T1"], "V1 P1") == "V1"
  expect moving(["Pool V1 Drain", "Drain P1 D1 Drain"], "V1 P1") == "V1"
}

test "a side stream between two tees is flow, whichever way it's pumped" {
  main = "Pool P1 T1 V1 T2 Pool"
  expect moving([main, "T2 P2 D1 T1"], "P1 P2 V1") == "D1 P1 P2 V1"
  expect moving([main, "T1 P2 D1 H1 S1 T2"], "P1 P2 V1") == "D1 H1 P1 P2 S1 V1"
}

test "streams that cross at one tee all flow" {
  expect moving(["Pool P1 T1 V1 Pool", "Pool P2 T1 D1 Pool"], "P1 P2 V1") == "D1 P1 P2 V1"
}

test "water takes every branch that's open" {
  expect moving(["Pool P1 T1 V1 F1 H1 T2 Pool", "T1 V2 T2"], "P1 V1 V2") == "F1 H1 P1 V1 V2"
}

test "water runs back through a standby pump, unless it has a one-way valve" {
  expect moving(["Pool T1 P1 T2 Pool", "T1 P2 T2"], "P1") == "P1 P2-"
  expect moving(["Pool T1 P1 T2 Pool", "T1 P2 NRV1 T2"], "P1") == "P1"
  expect moving(["Pool T1 P1 T2 Pool", "T1 P2 NRV1 T2"], "P1 P2") == "NRV1 P1 P2"
}

test "a pool runs to a drain by gravity, through a stopped pump or its own return" {
  expect moving(["Pool P1 V1 Drain"], "V1") == "P1 V1"
  expect moving(["T1 H1 Pool", "T1 V1 Drain"], "V1") == "H1- V1"
}

test "a pump draws nothing from a drain, or from a closed loop" {
  expect moving(["Drain P1 Pool"], "P1") == ""
  expect moving(["Drain1 P1 Drain2"], "P1") == ""
  expect moving(["Pool T1 P1 D1 T1"], "P1") == ""
}

test "a pump moves water from one pool to another" {
  expect moving(["Pool1 P1 Pool2"], "P1") == "P1"
  expect moving(["Pool1 P1 Pool2"], "") == ""
}

test "two pumps that push against each other move nothing" {
  expect moving(["Pool1 P1 T1", "Pool2 P2 T1"], "P1 P2") == ""
}

test "an empty drawing has no flow" { expect moving([], "") == "" }

test "in any plant, water never goes both ways or into a dead end" (runs: Runs) {
  (plant, lineup) = tangle(runs)
  links = flow(plant, lineup)
  for link in links {
    expect not links.has(link.reversed())
    expect plant.is_a(link.from.part, :pool) or links.any(other => other.to == link.from)
    expect open_ends(plant).has(link.to) or links.any(other => other.from == link.to)
  }
}

test "in any plant, water is shown draining just when a pool is open to a drain" (runs: Runs) {
  (plant, lineup) = tangle(runs)
  wet = explore(open_links(plant, lineup), ports_of(plant, :pool))
  expect flow(plant, lineup).any(link => plant.is_a(link.to.part, :drain))
    == wet.any((port, _) => plant.is_a(port.part, :drain))
}

test "a one-way valve that's held shut keeps a pump's pressure from the pipes behind it" {
  expect moving(["Pool P1 T1 Pool", "T2 NRV1 T1", "Pool D1 T2 Drain"], "P1") == "D1 P1"
}

// What `flow` finds in a generated plant, in the model's terms.
fn flowing_legs(runs: [Run]) -> List<Leg> {
  (plant, lineup) = tangle(runs)
  links = flow(plant, lineup)
  var legs = List<Leg>()
  for run in 0..runs.size {
    if links.has(forward(part_of_run(run))) { legs.push(Leg { run, is_forward: true }) }
    if links.has(backward(part_of_run(run))) { legs.push(Leg { run, is_forward: false }) }
  }

  legs
}

test "in any plant, the flow through each part is the exact model's" (runs: Runs) {
  expect flowing_legs(runs) == moving_legs(runs)
}

// Generated lists lean toward a few short and similar runs, so these are drawn evenly.
test "in crowded plants, the flow through each part is the exact model's" (seed: Int) {
  set_time_limit(120s)
  var rng = random.new(seed)
  choices = every_run()
  for size in 3..=14 {
    runs = List.filled_by(size, _ => choices[rng.below(choices.size)])
    expect (runs, flowing_legs(runs)) == (runs, moving_legs(runs))
  }
}

test "a lone pump moves water if it has an open way from a pool, and back or to a drain" (
  from: Joint,
  to: Joint,
  others: Runs,
) {
  pump = Leg { run: 0, is_forward: true }
  runs =
    [Run { from, fitting: :running_pump, to }] + others.filter(run => run.fitting != :running_pump)
  expect flowing_legs(runs) == moving_legs(runs)
  if on_routes(runs, open_legs(runs)).has(pump) and not is_short_circuited(runs, 0) {
    expect flowing_legs(runs).has(pump)
  }
}

// This is why the test above leaves a short circuit to the model.
test "a pump that's short-circuited can hold its own supply shut, and then only churns" {
  plant = ["Pool NRV1 T1 P2 T2 P1 T3 D1 Drain P3 Pool", "T3 NRV2 T1", "T3 NRV3 T1", "T2 V1 Drain"]
  expect moving(plant, "P1 V1") == "P3-"
  expect moving(plant[..1], "P1") == "D1 NRV1 P1 P2 P3"
}

test "in any plant, no water moves in a dead leg or a closed loop" (runs: Runs) {
  routed = on_routes(runs, open_legs(runs).flat_map(leg => [leg, Leg { ..leg, is_forward: false }]))
  expect flowing_legs(runs).all(leg => routed.any(other => other.run == leg.run))
}

test "a pump with an open way is held still by two in series, and not by one beside it" {
  expect moving(["Pool P1 T1 F1 H1 S1 D1 V1 Pool", "Pool P2 T1"], "P1 P2 V1")
    == "D1 F1 H1 P1 P2 S1 V1"
  expect moving(["Pool P1 T1 F1 H1 S1 D1 V1 Pool", "Pool P2 P3 T1"], "P1 P2 P3 V1")
    == "D1 F1 H1 P2 P3 S1 V1"
}

// A pool, a pump and 99 more parts in one circuit, which is about all that the sheet holds.
fn full_sheet() -> Plant {
  var plant = Plant()
  pool = plant.add(Part { kind: :pool, tag: "Pool", at: Cell { x: 25, y: 16 } })
  var last = pool
  for i in 0..100 {
    kind = if i == 0 { Kind.pump } else { [Kind.valve, :one_way, :doser][i % 3] }
    at = Cell { x: 1 + i % 14 * 2, y: 1 + i / 14 * 2 }
    next = plant.add(Part { kind, tag: plant.free_tag(kind), at })
    plant.join(outlet(last), inlet(next))
    last = next
  }

  plant.join(outlet(last), inlet(pool))
  plant
}

test "a pump drives water round a full sheet of parts, unless any one valve is closed" {
  plant = full_sheet()
  all_on = Set.of(plant.parts.keys())
  expect flow(plant, all_on).count(link => link.from.part == link.to.part) == plant.parts.size - 1

  closed = plant.find(each("V1", "V17", "V33"))
  expect closed is not none
  expect flow(plant, Set.of(plant.parts.keys().filter(id => id != closed))).is_empty()
}

test "a circuit flows just as it would with nothing else piped to its pools" (seed: Int) {
  set_time_limit(120s)
  var rng = random.new(seed)
  plant = random_plant(edit rng, ["V", "P", "P", "F", "NRV"])
  lineup = normal_running(plant)
  together = flow(plant, lineup)
  short_of_pools = drawn_links(plant).filter(link => not plant.is_a(link.to.part, :pool))
  others = plant.parts.keys().filter(id => not plant.is_a(id, :pool))
  for id in others {
    circuit = explore(short_of_pools, plant.ports(id)).keys().map(port => port.part)
    var alone = copy plant
    for other in others.filter(it => not circuit.has(it)) { alone.remove(other) }
    expect together.filter(link => circuit.has(link.from.part) or circuit.has(link.to.part))
      == flow(alone, lineup)
  }
}
