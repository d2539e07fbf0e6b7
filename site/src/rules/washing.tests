import random
import ./faults { faults }
import ./flow { flow }
import ./lineup { normal_running }
import ./path_models { all_paths }
import ./random_plants { random_plant }
import ./sketch { crossed, id, on, sketch }

// The filter that's named, what the way goes through, and the pool where it ends.
fn dirt_in(chains: [Str], running: Str, rinsed: Str? = none) -> Text? {
  plant = sketch(chains)
  lineup = on(plant, running)
  permit = if rinsed is some(tag) { Permit.rinse(id(plant, tag)) } else { Permit.no_draining }
  dirt = try find_dirt(plant, lineup, permit, flow(plant, lineup))
  pool = plant.parts[dirt.way[dirt.way.size - 1].to.part]
  "{plant.parts[dirt.filter].tag} by {crossed(plant, dirt.way)} to {pool.tag}"
}

test "water is dirty if the last filter on its way is being washed" {
  expect dirt_in(["Pool P1 T1", "T2 F1 T1", "T2 H1 Pool"], "P1") == "F1 by F1- H1 to Pool"
  expect dirt_in(["Pool P1 T1", "T2 F1 T1", "T2 F2 Pool"], "P1") is none
  expect dirt_in(["Pool P1 F1 T1", "Pool F2 T1"], "P1") == "F2 by F2- to Pool"
}

test "forward flow washes only the filter that's marked as being rinsed" {
  chains = ["Pool P1 F1 F2 Pool"]
  expect dirt_in(chains, "P1") is none and dirt_in(chains, "P1", rinsed: "F1") is none
  expect dirt_in(chains, "P1", rinsed: "F2") == "F2 by F2 to Pool"
}

test "a pump that feeds a wash may send water to a pool only through a filter" {
  expect dirt_in(["Pool P1 T1 H1 Pool2", "Drain F1 T1"], "P1") == "F1 by H1 P1 to Pool2"
  expect dirt_in(["Pool P1 T1 F2 Pool", "Drain F1 T1"], "P1") is none
  expect dirt_in(["Pool P1 T1 H1 Pool", "Drain F1 T1"], "") is none
  expect dirt_in(["Pool P1 T1", "Drain F1 T1", "Pool2 P2 Pool2"], "P1 P2") is none
}

test "a way goes on past a drain, but ends at the first pool" {
  expect dirt_in(["Pool P1 T1", "Drain F1 T1", "Drain Pool"], "P1") == "F1 by F1- to Pool"

  // The wash draws from the very dot that the pump returns to.
  expect dirt_in(["Pool P1 Pool", "Drain F1 Pool"], "P1") is none
}

// The model lists every way that water takes, and follows README.md's rule on dirty water.
test "there's dirty water just when a search of every way finds some" (seed: Int) {
  var rng = random.new(seed)
  plant = random_plant(edit rng, ["V", "P", "P", "F", "F", "NRV"])
  lineup = normal_running(plant)
  filters = plant.parts.keys().filter(part => plant.is_a(part, :filter))
  rinsed = rng.choice(filters) else return
  permit = [Permit.no_draining, :any_route, :backwash(rinsed), :rinse(rinsed)][rng.below(4)]
  moving = flow(plant, lineup)
  washed = filters.filter(
    it => moving.has(backward(it)) or (permit == :rinse(it) and moving.has(forward(it)))
  )

  // Each way, as the part that it starts from, the filters that it passes, and where it ends.
  ways = all_paths(moving, moving.map(link => link.from))
    .filter(way => way[1..].all(link => not plant.is_a(link.from.part, :pool)))
    .map(way => {
      passed = way.map(link => link.from.part == link.to.part and filters.has(link.to.part))
      through = List.filled_by(way.size, i => i).filter(i => passed[i]).map(i => way[i].to.part)
      (way[0], through, plant.is_a(way[way.size - 1].to.part, :pool))
    })

  has_dirt =
    ways.any(((_, through, ends_in_pool)) => ends_in_pool and washed.has(through.last() else -1))
  is_bypassed = plant.parts.keys().any(pump => {
    sent = ways.filter(way => way.0 == forward(pump))
    plant.is_a(pump, :pump)
      and lineup.has(pump)
      and sent.any(((_, through, _)) => through.any(it => washed.has(it)))
      and sent.any(((_, through, ends_in_pool)) => ends_in_pool and through.is_empty())
  })

  found = faults(plant, lineup, permit.given_at(plant, lineup))
  expect found.count(fault => fault is :dirty_water(_))
    == if has_dirt or is_bypassed { 1 } else { 0 }
}
