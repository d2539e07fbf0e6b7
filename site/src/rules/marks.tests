import random
import ./faults { faults }
import ./lineup { normal_running, switched }
import ./meant { mark_needed }
import ./path_models { paths_to_drains, valves_on }
import ./random_plants { random_plant }
import ./sketch { controls, crossed, on, sketch }

// The path that's shown in one lineup, under the mark that "It's meant" gave in another.
fn leak(chains: [Str], when_marked: Str, now: Str) -> Text? {
  plant = sketch(chains)
  for fault in faults(plant, on(plant, now), mark_needed(plant, on(plant, when_marked))) {
    if fault is :draining(path) { return crossed(plant, path) }
  }

  none
}

test "the path that's shown is the one that wasn't meant, though the meant one is shorter" {
  expect leak(["Pool1 V1 Drain", "Pool2 V2 S1 Drain"], "V1", "V1 V2") == "S1 V2"
  expect leak(["Pool V1 Drain", "Pool V2 S1 Drain"], "V1", "V1 V2") == "S1 V2"
  expect leak(["Pool T1 T2 V1 Drain", "T2 V2 S1 T1"], "V1", "V1 V2") == "S1- V1 V2-"
}

test "a valve that water could only come back from isn't another way to the drain" {
  branch = each("T1 V2", "T1 V2 S1 V3 Drain", "T1 V2 S1 T1", "T1 V2 NRV1 Pool", "T2 NRV1 V2 T1")
  expect leak(["Pool T1 T2 V1 Drain", branch], "V1", "V1 V2") is none
}

test "a valve that was open when the mark was given is meant, even if it led nowhere then" {
  chains = ["Pool V1 Drain", "Pool V2 P1 V3 Drain"]
  expect leak(chains, "V1 V2", "V1 V2 V3") == "P1 V2 V3"
  expect leak(["Pool V1 Drain", "Drain V2 P1 Pool"], "V1 V2 P1", "V1 V2") is none
}

test "a backwash may be fed through other valves, but not from another pool" {
  chains = ["Pool1 V1 T1", "Pool1 V2 T1", "Pool2 V3 T1", "Drain F1 T1"]
  expect leak(chains, "V1", "V1 V2") is none
  expect leak(chains, "V1", "V1 V3") == "F1- V3"
}

// The model: a path may not come to the same port twice, and then no dead end is on any path. It
// has no one-way links, since with those the page may also count a path that crosses itself.
test "a mark excuses just the paths that a search of them all says it does" (seed: Int) {
  var rng = random.new(seed)
  plant = random_plant(edit rng, ["V", "V", "V", "V", "F"])
  marked = normal_running(plant)
  mark = mark_needed(plant, marked)
  meant_pools = paths_to_drains(plant, marked).map(path => path[0].from.part)
  var lineup = copy marked
  for _ in 0..8 {
    valve = rng.choice(controls(plant)) else return
    lineup = switched(plant, lineup, valve, not lineup.has(valve))
    leaks = paths_to_drains(plant, lineup).filter(path => {
      is_meant_way = match mark.permit {
        :no_draining => false
        :backwash(filter) => path.has(backward(filter))
        :rinse(filter) => path.has(forward(filter))
        :any_route => valves_on(plant, path).all(it => marked.has(it))
      }

      not (is_meant_way and meant_pools.has(path[0].from.part))
    })

    found = faults(plant, lineup, mark).first_where(fault => fault is :draining(_))
    expect (found is none) == leaks.is_empty()
    if found is some(:draining(path)) { expect leaks.has(path) }
  }
}
