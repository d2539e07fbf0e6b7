import random { Rng }
import ./example { example_room }
import ./plant { Link, outlet }
import ./random_plants { with_dots_shuffled, with_some_seized }
import ./shutdown { shutdown }
import ./sketch { controls, cut_for, example_with, id, ids, sketch, tags, with_seized }

// A plus is on, a minus is off, and a star is the work.
fn script(plant: Plant, plan: Plan) -> Text {
  plan.procedure.steps
    .map(step => {
      sign = if step.is_work { "*" } else if step.is_on { "+" } else { "-" }
      "{sign}{plant.parts[step.part].tag}"
    })
    .join(" ")
}

test "the list is worked out after the changeover, and the way back undoes only what changed" {
  plant = example_room().plant
  (target, changeover, steps, unfiltered) = each(
    ("H1", "V13", "+V13 -V11 -V12 *H1 +V12 +V11 -V13", ""),
    ("H1", "", "-D1 -P1 -P2 -V11 -V12 *H1 +V12 +V11 +P1 +D1", "Main pool"),
    ("P1", "V4 V5", "+V4 +V5 -D1 -P1 -V2 -V3 *P1 +V3 +V2 +P1 +D1 -V5 -V4", "Main pool"),
    (
      "H1",
      "V4 V5 P2",
      "+V4 +V5 +P2 -D1 -P1 -P2 -V11 -V12 *H1 +V12 +V11 +P2 +P1 +D1 -P2 -V5 -V4",
      "Main pool",
    ),
    ("Main pool", "", "-D1 -P1 -P2 -V1 -V14 *Main pool +V14 +V1 +P1 +D1", ""),
  )
  plan = plan_with(plant, "Test", cut_for(plant, target), ids(plant, changeover))
  expect script(plant, plan) == steps and plan.review.passes
  expect tags(plant, plan.unfiltered) == unfiltered
  expect plan.keeps_running() == unfiltered.is_empty()
}

test "a plan that fails doesn't keep the pools running, though they stay filtered" {
  plant = example_room().plant
  plan = plan_with(plant, "Test", cut_for(plant, "P2"), [id(plant, "V10")])
  expect not plan.review.passes and plan.unfiltered.is_empty() and not plan.keeps_running()
}

fn planned(plant: Plant, tag: Str) -> Text {
  plan = plan_repair(plant, "Test", cut_for(plant, tag))
  expect plan.review.passes and not plan.gave_up
  outcome = if plan.keeps_running() { "running" } else { "not {tags(plant, plan.unfiltered)}" }
  "{script(plant, plan)}: {outcome}"
}

test "the heater is bypassed, and the standby pump takes over from the duty pump" {
  plant = example_room().plant
  expect planned(plant, "H1") == "+V13 -V11 -V12 *H1 +V12 +V11 -V13: running"
  expect planned(plant, "P1") == "+V4 +V5 +P2 -P1 -V2 -V3 *P1 +V3 +V2 +P1 -P2 -V5 -V4: running"
  expect planned(plant, "P2") == "-P2 -V4 -V5 *P2: running"
}

test "a way round the filter is no use, unless it has a filter of its own" {
  plant = example_room().plant
  stopped = "-D1 -P1 -P2 -V6 -V7 -V8 -V9 -V10 *F1 +V7 +V6 +P1 +D1: not Main pool"
  expect planned(plant, "F1") == stopped
  expect planned(example_with(["T3 V15 T8"]), "F1") == stopped
  expect planned(example_with(["T3 V15 F2 V16 T8"]), "F1")
    == "+V15 +V16 -V6 -V7 -V8 -V9 -V10 *F1 +V7 +V6 -V16 -V15: running"
}

test "a changeover opens no seized valve, and can use one that's seized open" {
  plant = example_room().plant
  expect planned(with_seized(plant, "V5"), "P1")
    == "-D1 -P1 -P2 -V2 -V3 *P1 +V3 +V2 +P1 +D1: not Main pool"
  expect planned(with_seized(example_with([], normally_on: "V5"), "V5"), "P1")
    == "+V4 +P2 -P1 -V2 -V3 *P1 +V3 +V2 +P1 -P2 -V4: running"
}

test "a spa isn't kept running on the main pool's pump, since that would mix them" {
  spa = ["PoolSpa V15 P3 V16 F2 PoolSpa", "PoolSpa V17 T1", "T3 V18 F2"]
  plant = example_with(spa, normally_on: "V15 P3 V16")
  expect planned(plant, "P3") == "-P3 -V15 -V16 *P3 +V16 +V15 +P3: not PoolSpa"
}

test "pools that normally share their water may go on sharing it" {
  shared = ["Pool1 P1 F1 T1 V1 H1 V2 T2 Pool1", "T1 V3 T2 Pool2"]
  expect planned(sketch(shared, normally_on: "P1 V1 V2"), "H1")
    == "+V3 -V1 -V2 *H1 +V2 +V1 -V3: running"
}

test "the shortest changeover wins, then the one drawn first, and five switches are too many" {
  (bypasses, begins) = each(
    ("T1 V3 V4 T2, T1 V5 T2", "+V5 -V1"),
    ("T1 V4 T2, T1 V3 T2", "+V4 -V1"),
    ("T1 V3 V4 V5 V6 T2", "+V3 +V4 +V5 +V6 -V1"),
    ("T1 V3 V4 V5 V6 V7 T2", "-P1 -V1"),
  )
  chains = ["Pool P1 F1 T1 V1 H1 V2 T2 Pool"] + bypasses.split(',').list()
  expect planned(sketch(chains, normally_on: "P1 V1 V2"), "H1").starts_with(begins)
}

test "valves are opened before a pump that was drawn first" {
  plant = sketch(["P2", "Pool V1 P1 V2 F1 Pool", "Pool V3 P2 V4 F1"], normally_on: "V1 P1 V2")
  expect planned(plant, "P1").starts_with("+V3 +V4 +P2 -P1")
}

// Water that slips back through P2 leaves D1 in a balanced bridge, unless V6 has tipped it first.
test "the valves are opened in another order if the drawn one would fail" {
  var plant = sketch(
    ["Pool T1 V1 P1 V2 T2 F1 T3 V3 D1 V4 T4 Pool", "T1 V5 P2 T2", "T3 V6 T4"],
    normally_on: "V1 P1 V2 V3 D1 V4",
  )
  plant.join(outlet(id(plant, "V2")), outlet(id(plant, "V3")))
  expect planned(plant, "P1").starts_with("+V6 +V5 +P2 -P1")
}

test "a search that gives up says so, and leaves the plan with no changeover" {
  plant = example_room().plant
  plan = plan_repair(plant, "Test", cut_for(plant, "H1"), most_effort: 0)
  expect plan.gave_up and not plan.keeps_running() and script(plant, plan).starts_with("-D1")
  expect plan_repair(plant, "Test", cut_for(plant, "P2"), most_effort: 0).keeps_running()
}

const branches: List<Text> = ["V#", "V#", "V#", "P# V#", "P#", "V# F#", "V# NRV#", "V# D#"]

// One or two working circuits, with branches between their joints that are mostly shut off.
fn random_room(edit rng: Rng) -> Plant {
  var chains: List<Text> = ["Pool1 T1 V1 P1 V2 T2 F1 T3 V3 D1 V4 T4 Pool1"]
  var joints: List<Text> = ["T1", "T2", "T2", "T3", "T3", "T4", "Pool1", "Drain"]
  var normally_on = "V1 P1 V2 V3 D1 V4"
  if rng.chance(0.4) {
    chains.push("Pool2 T5 P2 T6 F2 Pool2")
    joints += ["T5", "T6", "Pool2"]
    normally_on += " P2"
  }

  for i in 11..13 + rng.below(3) {
    (from, to) = (joints[rng.below(joints.size)], joints[rng.below(joints.size)])
    if rng.chance(0.4) {
      chains.push(["T1 V# P# T2", "T3 V# T4", "T1 V# T2"][rng.below(3)].replace("#", "{i}"))
    } else {
      branch = branches[rng.below(branches.size)]
      chains.push("{from} {branch.replace("#", "{i}")} {to}")
      if branch.contains("V#") and rng.chance(0.2) { normally_on += " V{i}" }
    }
  }

  sketch(chains.map(chain => chain[..]), normally_on: normally_on)
}

// Every list of this many of the parts that has no valve after a pump.
fn changeovers(plant: Plant, parts: [PartId], size: Int) -> List<List<PartId>> {
  if size == 0 { return [[]] }
  var found = List<List<PartId>>()
  for start in changeovers(plant, parts, size - 1) {
    for next in parts {
      is_late = plant.is_a(next, :valve) and start.any(part => plant.is_a(part, :pump))
      if not start.has(next) and not is_late { found.push(start + [next]) }
    }
  }

  found
}

// The model lays out the whole plan for every changeover of up to four switches, shortest first. A
// switch is a normally closed valve or stopped pump that isn't the part, on its list or seized.
fn best_plan(plant: Plant, cut: Cut) -> Plan {
  parts = controls(plant).filter(
    part => not (plant.is_normally_on(part) or plant.is_a(part, :doser))
      and not (cut.valves + [cut.target]).has(part)
      and not plant.parts[part].is_seized
  )

  for size in 0..=4 {
    for changeover in changeovers(plant, parts, size).sorted_by(it => (it.sorted(), it.list())) {
      plan = plan_with(plant, "Test", cut, changeover)
      if plan.keeps_running() { return plan }
    }
  }

  plan_with(plant, "Test", cut, [])
}

test "the search finds the plan that trying every changeover does" (seed: Int) {
  set_time_limit(120s)
  var rng = random.new(seed)
  plant = random_room(edit rng)
  target = id(plant, ["P1", "D1", "P1", "D1", "F1", "V2", "Pool1"][rng.below(7)])
  :possible(cut) = isolate(plant, target) else return
  expect plan_repair(plant, "Test", cut) == best_plan(plant, cut)
}

test "it does so when some valves are seized too" (seed: Int) {
  set_time_limit(120s)
  var rng = random.new(seed)
  sound = random_room(edit rng)
  plant = with_some_seized(edit rng, sound)
  :possible(cut) = isolate(plant, id(plant, ["P1", "D1", "F1"][rng.below(3)])) else return
  expect plan_repair(plant, "Test", cut) == best_plan(plant, cut)
}

// What Isolate offers for this part: its list and its plan, or else the parts on its uncut path.
fn offered(plant: Plant, target: PartId, most_effort: Int) -> Text {
  match isolate(plant, target) {
    :impossible(path) => tags(plant, path.map(link => link.to.part))
    :possible(cut) => {
      list = shutdown(plant, "Test", cut).steps.map(step => step.part)
      plan = plan_repair(plant, "Test", cut, most_effort: most_effort)
      verdict = "{plan.keeps_running()} {plan.review.passes} {plan.gave_up} {plan.mixes}"
      "{tags(plant, list)}; {script(plant, plan)}; {verdict}; {tags(plant, plan.unfiltered)}"
    }
  }
}

test "which of a pool's dots a pipe is on changes no list or plan" (seed: Int) {
  set_time_limit(120s)
  var rng = random.new(seed)
  plant = random_room(edit rng)
  moved = with_dots_shuffled(edit rng, plant)
  target = id(plant, ["P1", "D1", "P1", "D1", "F1", "V1", "Pool1"][rng.below(7)])

  // Nor does it change where a search that's short of time gives up.
  for most_effort in [usual_effort, rng.below(8000)] {
    expect offered(moved, target, most_effort) == offered(plant, target, most_effort)
  }
}

fn gives_up(plant: Plant, most_effort: Int) -> Bool {
  find_changeover(plant, cut_for(plant, "H1"), most_effort) == :gave_up
}

test "a search gives up at the same point, whichever dots a pool's circuits are on" {
  set_time_limit(120s)
  plant = example_with(["Main S2 S3 S4 P3 Main"], normally_on: "P3")
  least = List.filled_by(1 << 14, effort => effort).partition_point(it => gives_up(plant, it))

  // The pool has four pipes, so there are sixteen choices of dots.
  var rng = random.new(1), tried = Set<List<Link>>()
  while tried.size < 16 {
    moved = with_dots_shuffled(edit rng, plant)
    tried.add(moved.pipes)
    expect gives_up(moved, least - 1) and not gives_up(moved, least)
  }
}
