import random
import ./lineup { drawn_links }
import ./path_models { all_paths, valves_on }
import ./random_plants { random_plant }
import ./sketch { controls, crossed, id, on, sketch, tags }

fn answer(chains: [Str], switched_on: Str, tag: Str) -> Text {
  plant = sketch(chains)
  (lineup, target) = (on(plant, switched_on), id(plant, tag))
  match find_hazard(plant, lineup, target) {
    none => "lock off {tags(plant, to_lock_off(plant, lineup, target))}"
    some(:running(machines)) => "running {tags(plant, machines)}"
    some(:uncut(path)) =>
      "open to {plant.parts[path[path.size - 1].to.part].tag} by {crossed(plant, path)}"
  }
}

test "any closed valves will do, and the nearest are locked off with the machines between them" {
  line = ["Pool V1 V2 S1 V3 P1 D1 V4 V5 Pool"]
  expect answer(line, "P1 D1", "S1") == "lock off V2 V3"
  expect answer(line, "V2 V3", "S1") == "lock off D1 P1 V1 V4"
  expect answer(line, "V2 V3 P1 D1", "S1") == "running D1 P1"
  expect answer(line, "V1 V2 V3 P1", "S1") == "open to Pool by V1- V2-"
}

test "the part doesn't isolate itself, and mustn't be running" {
  expect answer(["Pool V1 V2 Pool"], "", "V2") == "open to Pool by "
  expect answer(["Pool V1 V2 V3 Pool"], "", "V2") == "lock off V1 V3"
  expect answer(["Pool V1 P1 V2 Pool"], "P1", "P1") == "running P1"
}

test "a one-way valve and a stopped pump aren't trusted, and a drain counts" {
  expect answer(["Pool V1 S1 NRV1 P1 Pool"], "", "S1") == "open to Pool by NRV1 P1"
  expect answer(["Drain NRV1 S1 V1 Pool"], "", "S1") == "open to Drain by NRV1-"
}

test "a closed valve that's wholly inside isn't at the edge" {
  expect answer(["Pool V1 T1 H1 T2 V2 Pool", "T1 V3 T2"], "", "H1") == "lock off V1 V2"
}

test "a pool is isolated from the others, and not from itself" {
  pools = ["Pool1 P1 T1 Pool1", "T1 V1 Pool2"]
  expect answer(pools, "", "Pool1") == "lock off P1 V1"
  expect answer(pools, "V1", "Pool1").starts_with("open to Pool2")
}

test "a part is isolated just when every path says so, and its locks alone keep it so" (seed: Int) {
  set_time_limit(120s)
  var rng = random.new(seed)
  plant = random_plant(edit rng, ["V", "V", "V", "V", "NRV", "P", "D"])
  lineup = Set.of(controls(plant).filter(part => plant.is_normally_on(part)))
  target = rng.below(plant.parts.size)
  joined = all_paths(drawn_links(plant), plant.ports(target))
    .filter(path => valves_on(plant, path).all(valve => valve == target or lineup.has(valve)))
    .map(path => path[path.size - 1].to.part)
  is_wet = joined.any(it => it != target and plant.parts[it].kind is :pool | :drain)
  is_live = (joined + [target]).any(it => lineup.has(it) and not plant.is_a(it, :valve))
  expect (find_hazard(plant, lineup, target) is none) == not (is_wet or is_live)
  if is_wet or is_live { return }

  locked = to_lock_off(plant, lineup, target)
  all_the_rest = Set.of(controls(plant).filter(part => not locked.has(part)))
  expect find_hazard(plant, all_the_rest, target) is none
}
