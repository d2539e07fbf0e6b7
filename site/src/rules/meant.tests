import random { Rng }
import ./faults { manifold }
import ./lineup { normal_running }
import ./path_models { paths_to_drains }
import ./plant { backward }
import ./random_plants { random_plant }
import ./sketch { controls, id, on, sketch }

test "the mark that's offered is the narrowest that will do" {
  plant = manifold()
  expect permit_needed(plant, on(plant, "P1 V1 V2")) == :no_draining
  expect permit_needed(plant, on(plant, "V3 V4")) == :backwash(id(plant, "F1"))
  expect permit_needed(plant, on(plant, "V1 V5")) == :rinse(id(plant, "F1"))
  expect permit_needed(plant, on(plant, "V1 V4")) == :any_route
}

// Four filters in a row, drawn in any order and facing either way, with some valves round them.
fn filters_in_series(edit rng: Rng) -> Plant {
  var chains = List.filled_by(4, i => {
    if rng.chance(0.3) { "T{i + 1} F{i} T{i}" } else { "T{i} F{i} T{i + 1}" }
  })

  rng.shuffle(edit chains)
  for i in 0..3 { chains.push("T{rng.below(5)} V{i} T{rng.below(5)}") }
  chains += ["Pool T0", "T4 Drain", "Pool2 V3 T{rng.below(5)}", "T{rng.below(5)} V4 Drain2"]
  sketch(chains.map(chain => chain[..]))
}

test "the wash that's offered is the last one that's on every path, however water goes" (
  seed: Int,
) {
  set_time_limit(120s)
  var rng = random.new(seed)
  plant = filters_in_series(edit rng)
  lineup = Set.of(controls(plant).filter(_ => rng.chance(0.3)))
  paths = paths_to_drains(plant, lineup)
  for path in paths {
    shared = path.filter(link => paths.all(other => other.has(link)))
    filters = shared.map(link => link.from.part).filter(part => plant.is_a(part, :filter))
    expected = if filters.last_where(part => shared.has(backward(part))) is some(filter) {
      Permit.backwash(filter)
    } else {
      filters.last_where(part => shared.has(forward(part))).map(filter => Permit.rinse(filter))
        else Permit.any_route
    }

    expect permit_needed(plant, lineup) == expected
  }
}

test "a mark has a replacement just when the filter that's blamed would still be being washed" (
  seed: Int,
) {
  set_time_limit(120s)
  var rng = random.new(seed)
  plant = random_plant(edit rng, ["V", "P", "P", "F"])
  lineup = normal_running(plant)
  (needed, moving) = (mark_needed(plant, lineup), flow(plant, lineup))
  for filter in plant.parts.keys().filter(part => plant.is_a(part, :filter)) {
    mark = Permit.rinse(filter).given_at(plant, lineup)
    shown = find_dirt(plant, lineup, mark.permit, moving)
    is_still_washed = shown is none
      or (shown is some(dirt)
        and (moving.has(backward(dirt.filter)) or needed.permit == :rinse(dirt.filter)))
    expect replacement_for(plant, lineup, mark) == if is_still_washed { needed } else { none }
  }
}
