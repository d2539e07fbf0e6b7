import random
import ./diagram/scene { Scene }
import ./rules/example { example_room }
import ./rules/faults { faults }
import ./rules/lineup { lineup_with, normal_running, switched }
import ./rules/meant { mark_needed }
import ./rules/random_plants { random_plant, with_dots_shuffled }
import ./rules/sketch { controls, id, on, sketch, with_seized }

test "however the filter's valves are set, the summary agrees with the color of what arrives" {
  plant = example_room().plant
  var changes = Map<PartId, Bool>()
  for tag in ["P1", "V6", "V7", "V8", "V9", "V10"] { changes[id(plant, tag)] = each(true, false) }
  lineup = lineup_with(plant, changes)
  clauses = flow_summary(plant, lineup).split_text(", and ").list().map(clause => "{clause}")
  for link, water in Scene.flowing(plant, lineup, []).water {
    end = plant.parts[link.to.part]
    if end.kind is not :pool | :drain { continue }
    clause = clauses.first_where(it => it.contains(end.tag)) else ""
    is_all_filtered = clause.contains("through F1")
      and not clause.contains("backward")
      and not clause.contains("partly")
    expect clause.contains(end.tag)
    expect clause.contains("backward through F1") == (water == :dirty)
    expect is_all_filtered == (water == :filtered)
  }
}

test "each pool is told of its own filter, and those that share one share a clause" {
  apart = sketch(["Pool1 P1 F1 Pool1", "Pool2 P2 F2 Pool2"])
  expect flow_summary(apart, on(apart, "P1 P2"))
    == "Water is going through F1 to Pool1, and through F2 to Pool2."
  shared = sketch(["Pool1 P1 F1 T1 Pool1", "T1 Pool2"])
  expect flow_summary(shared, on(shared, "P1")) == "Water is going through F1 to Pool1 and Pool2."
}

test "the summary says which water goes where, when a backwash has the return open" {
  plant = example_room().plant
  changes = Map.of(["V6", "V8", "V9"], tag => (id(plant, tag), tag != "V6"))
  expect flow_summary(plant, lineup_with(plant, changes))
    == "Water is going unfiltered to Main pool, and backward through F1 to Drain."
}

test "which of a pool's dots a pipe is on changes no mark, and no word of any warning" (seed: Int) {
  set_time_limit(120s)
  var rng = random.new(seed)
  plant = random_plant(edit rng, ["V", "V", "V", "V", "P", "F", "NRV", "D"])
  moved = with_dots_shuffled(edit rng, plant)
  var lineup = normal_running(plant)
  mark = mark_needed(plant, lineup)
  for _ in 0..6 {
    expect mark_needed(moved, lineup) == mark_needed(plant, lineup)
    expect warnings(moved, lineup, faults(moved, lineup, mark))
      == warnings(plant, lineup, faults(plant, lineup, mark))
    next = rng.choice(controls(plant)) else return
    lineup = switched(plant, lineup, next, not lineup.has(next))
  }
}

test "only a step that asks for the position that a valve is stuck in says that it's seized" {
  plant = with_seized(example_room().plant, "V2 V9")
  (tag, is_on, is_work, title) = each(
    ("V9", false, false, "Close V9 Backwash inlet (already seized shut)"),
    ("V2", true, false, "Open V2 Duty in (already seized open)"),
    ("V9", true, false, "Open V9 Backwash inlet"),
    ("V2", false, false, "Close V2 Duty in"),
    ("V8", false, false, "Close V8 Backwash waste"),
    ("V9", false, true, "Work on V9 Backwash inlet"),
  )
  expect step_title(plant, Step { id: 1, part: id(plant, tag), is_on, is_work }) == title
}
