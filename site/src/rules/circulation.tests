import random
import ./flow { flow }
import ./path_models { all_paths }
import ./random_plants { random_plant }
import ./sketch { controls, on, sketch, tags }

fn described(chains: [Str], switched_on: Str) -> Text {
  plant = sketch(chains)
  found = circulation(plant, flow(plant, on(plant, switched_on)))
  mixing = found.mixing.map(((from, to)) => " {tags(plant, [from])}>{tags(plant, [to])}")
  "filtered: {tags(plant, found.filtered)}; mixing:{mixing.join("")}"
}

test "a pool is filtered if some of its water comes back forward through a filter" {
  expect described(["Pool P1 T1 F1 T2 Pool", "T1 T2"], "P1") == "filtered: Pool; mixing:"
  expect described(["Pool P1 F1 Pool"], "") == "filtered: ; mixing:"
  expect described(["Pool P1 T1", "T2 F1 T1", "T2 Pool"], "P1") == "filtered: ; mixing:"
  expect described(["Pool P1 T1 Pool", "T1 F1 Drain"], "P1") == "filtered: ; mixing:"
}

test "water that comes back by way of another pool doesn't count" {
  expect described(["Pool1 P1 F1 Pool2 P2 Pool1"], "P1 P2")
    == "filtered: ; mixing: Pool1>Pool2 Pool2>Pool1"
  expect described(["Pool1 P1 F1 T1 Pool1", "T1 Pool2"], "P1")
    == "filtered: Pool1; mixing: Pool1>Pool2"
}

test "pools that are joined by still water aren't mixing" {
  expect described(["Pool1 P1 F1 Pool1", "Pool2 P2 F2 Pool2"], "P1 P2")
    == "filtered: Pool1 Pool2; mixing:"
  expect described(["Pool1 V1 Pool2"], "V1") == "filtered: ; mixing:"
}

// A way may come back to a joint after its filter, so the model follows its two halves apart.
test "it agrees with following every path of the moving water" (seed: Int) {
  set_time_limit(120s)
  var rng = random.new(seed)
  plant = random_plant(edit rng, ["V", "P", "P", "F", "F", "NRV"])
  moving = flow(plant, Set.of(controls(plant)))
  found = circulation(plant, moving)
  for (pool, other) in [(0, 1), (1, 0)] {
    apart = moving.filter(link => link.from.part != other)
    ends = all_paths(apart, plant.ports(pool)).map(path => path[path.size - 1])
    filters =
      ends.filter(link => plant.is_a(link.to.part, :filter) and link == forward(link.to.part))
    ways_back = all_paths(apart, filters.map(link => link.to))
    expect found.filtered.has(pool) == ways_back.any(path => path[path.size - 1].to.part == pool)
    expect found.mixing.has((pool, other)) == ends.any(link => link.to.part == other)
  }
}
