import random
import ./example { example_room }
import ./isolation { Cut, isolate }
import ./shutdown { shutdown }
import ./sketch { id, ids, on, scripted, sketch, tags_in_order, with_seized }

// The clicks that the example's backwash refuses.
fn refused(clicks: Str) -> List<Text> {
  room = example_room()
  var drill = Drill(room.plant, room.procedures[0]), wrong = List<Text>()
  for tag in clicks.words() {
    if not drill.attempt(room.plant, id(room.plant, tag)) { wrong.push(tag) }
  }

  wrong
}

test "valves can be done in another order if it's safe" {
  expect refused("D1 P1 V7 V6 V9 V8 P1") == []
}

test "the waste valve can't be opened while the filter is open to the pool" {
  expect refused("D1 P1 V8 V6 V8 V7 V8") == ["V8", "V8"]
}

test "nothing jumps ahead of a pump or a doser, and other parts are refused" {
  expect refused("P1 V13 D1 V9 P1") == ["P1", "V13", "V9"]
}

test "a valve that's closed already isn't asked for" {
  plant = example_room().plant
  cut = Cut { target: id(plant, "P2"), valves: [id(plant, "V4")], zone: [] }
  expect Drill(plant, shutdown(plant, "Test", cut)).next_step() is none
}

test "every isolation of the example can be practiced to its end by following the hints" {
  plant = example_room().plant
  for target, _ in plant.parts {
    :possible(cut) = isolate(plant, target) else continue
    procedure = shutdown(plant, "Test", cut)
    var drill = Drill(plant, procedure)
    for part in procedure.steps.map(step => step.part).filter(it => plant.is_normally_on(it)) {
      expect drill.next_step()?.part == part
      expect drill.attempt(plant, part)
    }

    expect drill.next_step() is none and drill.lineup(plant) == procedure.ending(plant)
  }
}

test "a valve can come first if the rest then pass in some order, though not the recorded one" {
  plant = sketch(["Pool P1 T1 V1 Pool", "T1 V2 Pool", "T1 V3 Pool"])
  (v1, v2, v3) = (id(plant, "V1"), id(plant, "V2"), id(plant, "V3"))
  var drill = Drill(plant, scripted(plant, "V1 V3 V2", start: on(plant, "P1 V1 V2")))
  expect drill.attempt(plant, v2)
  expect drill.next_step()?.part == v3
  expect not drill.attempt(plant, v1)
  expect drill.attempt(plant, v3)
  expect drill.attempt(plant, v1)
  expect drill.lineup(plant) == on(plant, "P1 V3")
}

test "valves that are closed for a job aren't reopened before all of them are closed" {
  plant = example_room().plant
  var drill = Drill(plant, scripted(plant, "D1 P1 V1 V2 V2 V1 P1 D1"))
  for tag in ["D1", "P1", "V1"] { expect drill.attempt(plant, id(plant, tag)) }
  expect not drill.attempt(plant, id(plant, "V1"))
  for tag in ["V2", "V1", "V2", "P1", "D1"] { expect drill.attempt(plant, id(plant, tag)) }
}

test "a second pool can't be opened to the drain while the first is being emptied" {
  plant = sketch(["Pool1 T1 V1 P1 Drain", "Pool2 V2 T1", "T1 V3 T2"])
  var procedure = scripted(plant, "V1 P1 P1 V3 V1 V2")
  procedure.allow_draining(plant, 1)
  var drill = Drill(plant, procedure)
  for part in ids(plant, "V1 P1 P1") { expect drill.attempt(plant, part) }
  expect not drill.attempt(plant, id(plant, "V2"))
}

// No pump runs and nothing drains, so every order passes.
test "valves that are switched there and back go in any order, but all there before any back" (
  seed: Int,
) {
  var rng = random.new(seed)
  plant = sketch(["Pool V1 V2 V3 V4 Pool"])
  valves = plant.parts.keys().filter(part => plant.is_a(part, :valve))[..1 + rng.below(4)].list()
  var start = Set<PartId>(), clicks = List<PartId>()
  for valve in valves {
    if rng.below(2) == 0 { start.add(valve) }
  }

  rounds = 2 + rng.below(3)
  for _ in 0..rounds {
    var round = copy valves
    rng.shuffle(edit round)
    clicks += round
  }

  var drill = Drill(plant, scripted(plant, tags_in_order(plant, clicks), start: start))
  for _ in 0..rounds {
    var left = copy valves
    while not left.is_empty() {
      for valve in valves {
        var trial = copy drill
        expect trial.attempt(plant, valve) == left.has(valve)
      }

      expect drill.attempt(plant, left.remove(rng.below(left.size)))
    }
  }
}

// Three ways back to the pool, and two valves in a row before the drain.
fn manifold() -> Plant {
  sketch(["Pool P1 T1 V1 Pool", "T1 V2 Pool", "T1 V3 Pool", "T1 V4 V5 Drain"])
}

fn orders(parts: [PartId]) -> List<List<PartId>> {
  if parts.is_empty() { return [[]] }
  var all = List<List<PartId>>()
  for i, first in parts {
    for rest in orders(parts[..i] + parts[i + 1..]) { all.push([first] + rest) }
  }

  all
}

// For each step, whether it leaves its part as it was after the pump was last switched.
fn returns_home(plant: Plant, procedure: Procedure) -> List<Bool> {
  var home = procedure.lineup_at(plant, 0), found = List<Bool>()
  for i, step in procedure.steps {
    found.push(home.has(step.part) == step.is_on)
    if step.part == id(plant, "P1") { home = procedure.lineup_at(plant, i + 1) }
  }

  found
}

// The model: an order is right if the pump keeps its places among the valves, it has the recorded
// lineup wherever that drains or turns round, and it would pass if it were recorded afresh, with
// the same marks.
fn is_right(plant: Plant, original: Procedure, order: [PartId]) -> Bool {
  parts = original.steps.map(step => step.part)
  homing = returns_home(plant, original)
  var again = scripted(plant, tags_in_order(plant, order), start: original.lineup_at(plant, 0))
  for i, step in original.steps {
    again.steps[i].mark = step.mark
    keeps_place = order[i] == step.part and order[..i].sorted() == parts[..i].sorted()
    if step.part == id(plant, "P1") and not keeps_place { return false }
    has_to_match =
      original.mark_at(i).permit != :no_draining or (i > 0 and homing[i - 1] != homing[i])
    if has_to_match and again.lineup_at(plant, i) != original.lineup_at(plant, i) { return false }
  }

  again.review(plant).passes
}

test "a click is accepted just when some right order begins with it" (seed: Int) {
  set_time_limit(120s)
  var rng = random.new(seed)
  plant = manifold()
  controls = plant.parts.keys().filter(part => plant.is_operated(part))
  var start = Set<PartId>(), clicks = controls + [controls[rng.below(controls.size)]]
  for part in controls {
    if rng.below(3) > 0 and part != id(plant, "V5") { start.add(part) }
  }

  rng.shuffle(edit clicks)
  var original = scripted(plant, tags_in_order(plant, clicks[..4]), start: start)
  for stage in 1..=4 { original.allow_draining(plant, stage) }
  if not original.review(plant).passes { return }

  var drill = Drill(plant, original)
  var right = orders(clicks[..4]).filter(order => is_right(plant, original, order))
  for done in 0..4 {
    for part in controls {
      var trial = copy drill
      expect trial.attempt(plant, part) == right.any(order => order[done] == part)
    }

    chosen = right[rng.below(right.size)][done]
    expect drill.attempt(plant, chosen)
    right.retain(order => order[done] == chosen)
    expect right.has(drill.procedure.steps.map(step => step.part))
  }

  expect drill.next_step() is none and drill.lineup(plant) == original.ending(plant)
}

// Every order ends with the pump blocked, and there are half a million safe lineups on the way.
test "the search for an order gives up in good time, however long the run" {
  spare = List.filled_by(20, i => "V{i + 1}")
  plant = sketch(["Pool P1 V21 Pool"] + spare.map(tag => tag[..]))
  var drill = Drill(plant, scripted(plant, "{spare.join(" ")} V21", start: on(plant, "P1 V21")))
  expect not drill.attempt(plant, id(plant, "V2"))
}

// The clicks that are refused, where a star is "Do the work".
fn slips(plant: Plant, recording: Str, clicks: Str) -> Text {
  var drill = Drill(plant, scripted(plant, recording)), wrong = List<Text>()
  for click in clicks.words() {
    is_accepted = if click == "*" {
      drill.attempt_work(plant)
    } else {
      drill.attempt(plant, id(plant, click))
    }

    if not is_accepted { wrong.push(click) }
  }

  expect drill.next_step() is none
  wrong.join(" ")
}

test "the work waits for the steps before it, and the steps after it wait for the work" {
  plant = example_room().plant
  expect slips(plant, "V13 V11 V12 *H1 V12 V11 V13", "V13 V12 * V11 V12 * V11 * V12 V13")
    == "* V12 *"

  // Neither of these valves has any bearing on the work.
  expect slips(plant, "V13 *P2 V9", "V9 * V13 V9 * V9") == "V9 * V9"
}

test "working on a valve isn't turning it, and no other valve passes that step" {
  plant = sketch(["Pool V1 V2 V3 Pool", "V4"])
  expect slips(plant, "*V2 V4 V2", "V2 V4 * V2 V4") == "V2 V4"
  expect slips(plant, "V2 V4 *V2 V2", "V4 V2 V2 * V2") == "V2"
}

test "the part to work on is the next one, and then the last" {
  plant = sketch(["Pool V1 H1 V2 S1 V3 Pool"])
  expect Drill(plant, scripted(plant, "V1")).part_to_work_on() is none
  var drill = Drill(plant, scripted(plant, "*H1 *S1 V1"))
  for (tag, is_accepted) in [("H1", true), ("S1", true), ("S1", false)] {
    expect drill.part_to_work_on() == id(plant, tag)
    expect drill.attempt_work(plant) == is_accepted
  }
}

test "a step that leaves a seized valve as it is isn't asked for, but work on it is" {
  drawn = sketch(["Pool V1 V2 V3 Pool"])
  var procedure = scripted(drawn, "V2 V2 *V2 V1")
  _ = procedure.steps.remove(0)
  plant = with_seized(drawn, "V2")
  var drill = Drill(plant, procedure)
  expect not drill.attempt(plant, id(plant, "V2"))
  expect drill.attempt_work(plant)
  expect drill.attempt(plant, id(plant, "V1"))
  expect drill.next_step() is none
}
