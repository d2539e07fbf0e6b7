import random { Rng }
import ./lineup { lineup_with, switched }
import ./path_models { paths_to_drains, valves_on }
import ./random_plants { random_plant }
import ./sketch { controls, crossed, id, on, sketch }

// The pump feeds the filter's top by V1 or its bottom by V3. V2 goes back to the pool, and V4 and
// V5 go from the top and the bottom to the drain.
fn manifold() -> Plant {
  sketch(["Pool P1 T1 V1 T2 F1 T3 V2 D1 Pool", "T1 V3 T3", "T2 V4 Drain", "T3 V5 Drain"])
}

fn report(lineup: Str, permit: Permit = :no_draining) -> List<Text> {
  plant = manifold()
  faults(plant, on(plant, lineup), permit.given_at(plant, on(plant, lineup)))
    .map(fault => match fault {
      :blocked_pump(pump) => "blocked {plant.parts[pump].tag}"
      :dosing_without_flow(doser) => "dosing {plant.parts[doser].tag}"
      :draining(path) => "draining {crossed(plant, path)}"
      :dirty_water(dirt) => "dirty {crossed(plant, dirt.way)}"
      :removed_part => "removed"
      :not_isolated(_) => "not isolated"
      :seized_valve(_) => "seized"
    })
}

test "filtering is safe, and so is a plant that's shut down" {
  expect report(each("P1 V1 V2 D1", "")) == []
}

test "a closed valve blocks the pump, and leaves the doser without flow" {
  expect report("P1 V1 D1") == ["blocked P1", "dosing D1"]
  expect report("V1 V2 D1") == ["dosing D1"]
}

test "a pump and a doser in a loop that hangs from one tee are both faults" {
  plant = sketch(["Pool P1 T1 Pool", "T1 P2 D1 T1"])
  expect faults(plant, on(plant, "P1 P2 D1"), Mark {})
    == [:blocked_pump(id(plant, "P2")), :dosing_without_flow(id(plant, "D1"))]
}

test "a backwash is a fault unless it's meant" {
  filter = id(manifold(), "F1")
  expect report("P1 V3 V4") == ["draining F1- P1 V3 V4"]
  expect report("P1 V3 V4", :rinse(filter)) == ["draining F1- P1 V3 V4"]
  expect report("P1 V3 V4", :backwash(filter)) == []
  expect report("P1 V3 V4 D1", :backwash(filter)) == ["dosing D1"]
}

test "a permit to backwash doesn't cover water that goes round the filter" {
  expect report("P1 V1 V3 V4", :backwash(id(manifold(), "F1"))) == ["draining P1 V1 V4"]
  expect report("P1 V1 V3 V4", :any_route) == []
}

test "a return that's left open in a rinse is caught, though the pump is holding it back" {
  expect report("P1 V1 V2 V5", :rinse(id(manifold(), "F1")))
    == ["draining D1- V2- V5", "dirty D1 F1 V2"]
}

test "the permit that's offered is the narrowest that will do" {
  plant = manifold()
  expect permit_needed(plant, on(plant, "P1 V1 V2")) == :no_draining
  expect permit_needed(plant, on(plant, "V3 V4")) == :backwash(id(plant, "F1"))
  expect permit_needed(plant, on(plant, "V1 V5")) == :rinse(id(plant, "F1"))
  expect permit_needed(plant, on(plant, "V1 V4")) == :any_route
}

// The path that's shown in one lineup, under the mark that "It's meant" gave in another.
fn leak(chains: [Str], when_marked: Str, now: Str) -> Text? {
  plant = sketch(chains)
  for fault in faults(plant, on(plant, now), mark_needed(plant, on(plant, when_marked))) {
    if fault is :draining(path) { return crossed(plant, path) }
  }

  none
}

test "the path that's shown is the one that wasn't meant, though the meant one is shorter" {
  expect leak(["Pool1 V1 Drain", "Pool2 V2 S1 Drain"], "V1", "V1 V2") == "S1 V2"
  expect leak(["Pool V1 Drain", "Pool V2 S1 Drain"], "V1", "V1 V2") == "S1 V2"
  expect leak(["Pool T1 T2 V1 Drain", "T2 V2 S1 T1"], "V1", "V1 V2") == "S1- V1 V2-"
}

test "a valve that water could only come back from isn't another way to the drain" {
  branch = each("T1 V2", "T1 V2 S1 V3 Drain", "T1 V2 S1 T1", "T1 V2 NRV1 Pool", "T2 NRV1 V2 T1")
  expect leak(["Pool T1 T2 V1 Drain", branch], "V1", "V1 V2") is none
}

test "a valve that was open when the mark was given is meant, even if it led nowhere then" {
  chains = ["Pool V1 Drain", "Pool V2 P1 V3 Drain"]
  expect leak(chains, "V1 V2", "V1 V2 V3") == "P1 V2 V3"
  expect leak(["Pool V1 Drain", "Drain V2 P1 Pool"], "V1 V2 P1", "V1 V2") is none
}

test "a backwash may be fed through other valves, but not from another pool" {
  chains = ["Pool1 V1 T1", "Pool1 V2 T1", "Pool2 V3 T1", "Drain F1 T1"]
  expect leak(chains, "V1", "V1 V2") is none
  expect leak(chains, "V1", "V1 V3") == "F1- V3"
}

// The model: a path may not come to the same port twice, and then no dead end is on any path. It
// has no one-way links, since with those the page may also count a path that crosses itself.
test "a mark excuses just the paths that a search of them all says it does" (seed: Int) {
  var rng = random.new(seed)
  plant = random_plant(edit rng, ["V", "V", "V", "V", "F"])
  marked = lineup_with(plant, Map())
  mark = mark_needed(plant, marked)
  meant_pools = paths_to_drains(plant, marked).map(path => path[0].from.part)
  var lineup = copy marked
  for _ in 0..8 {
    valve = rng.choice(controls(plant)) else return
    lineup = switched(plant, lineup, valve, not lineup.has(valve))
    leaks = paths_to_drains(plant, lineup).filter(path => {
      is_meant_way = match mark.permit {
        :no_draining => false
        :backwash(filter) => path.has(backward(filter))
        :rinse(filter) => path.has(forward(filter))
        :any_route => valves_on(plant, path).all(it => marked.has(it))
      }

      not (is_meant_way and meant_pools.has(path[0].from.part))
    })

    found = faults(plant, lineup, mark).first_where(fault => fault is :draining(_))
    expect (found is none) == leaks.is_empty()
    if found is some(:draining(path)) { expect leaks.has(path) }
  }
}

// Four filters in a row, drawn in any order and facing either way, with some valves round them.
fn filters_in_series(edit rng: Rng) -> Plant {
  var chains = List.filled_by(4, i => {
    if rng.chance(0.3) { "T{i + 1} F{i} T{i}" } else { "T{i} F{i} T{i + 1}" }
  })

  rng.shuffle(edit chains)
  for i in 0..3 { chains.push("T{rng.below(5)} V{i} T{rng.below(5)}") }
  chains += ["Pool T0", "T4 Drain", "Pool2 V3 T{rng.below(5)}", "T{rng.below(5)} V4 Drain2"]
  sketch(chains.map(chain => chain[..]))
}

test "the wash that's offered is the last one that's on every path, however water goes" (
  seed: Int,
) {
  set_time_limit(120s)
  var rng = random.new(seed)
  plant = filters_in_series(edit rng)
  lineup = Set.of(controls(plant).filter(_ => rng.chance(0.3)))
  paths = paths_to_drains(plant, lineup)
  for path in paths {
    shared = path.filter(link => paths.all(other => other.has(link)))
    filters = shared.map(link => link.from.part).filter(part => plant.is_a(part, :filter))
    expected = if filters.last_where(part => shared.has(backward(part))) is some(filter) {
      Permit.backwash(filter)
    } else {
      filters.last_where(part => shared.has(forward(part))).map(filter => Permit.rinse(filter))
        else Permit.any_route
    }

    expect permit_needed(plant, lineup) == expected
  }
}
