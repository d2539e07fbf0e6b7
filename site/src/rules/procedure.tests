import random { Rng }
import ./example { example_room }
import ./path_models { paths_to_drains, valves_on }
import ./random_plants { random_plant }
import ./sketch { controls, id, on, scripted, sketch, tags, with_seized }

fn loop_with_drain() -> Plant { sketch(["Pool P1 T1 V1 D1 Pool", "T1 V2 Drain"]) }

test "the same steps pass in one order, and fail partway in another" {
  plant = loop_with_drain()
  expect scripted(plant, "V1 P1 D1").review(plant).passes

  review = scripted(plant, "D1 P1 V1").review(plant)
  expect not review.passes and review.first_failure() == 1
  expect review.stages.map(stage => stage.faults.size) == [0, 1, 2, 0]
}

test "an unsafe start fails, though the first step mends it" {
  plant = loop_with_drain()
  var procedure = Procedure { id: 1, name: "Test", start: departures(plant, on(plant, "P1")) }
  procedure.record(plant, 0, id(plant, "P1"))
  expect not procedure.steps[0].is_on
  expect procedure.review(plant).first_failure() == 0
}

test "a step that's recorded in the middle switches the part as it was then" {
  plant = loop_with_drain()
  var procedure = scripted(plant, "V1 P1 P1")
  procedure.record(plant, 2, id(plant, "V1"))
  expect procedure.steps.map(step => step.is_on) == [true, true, false, false]
  expect procedure.lineup_at(plant, 3) == on(plant, "P1")
}

test "a mark carries on while the draining does, and no longer" {
  plant = loop_with_drain()
  var procedure = scripted(plant, "V1 V2")
  procedure.allow_draining(plant, 2)
  for tag in ["V1", "V2", "V2"] {
    procedure.record(plant, procedure.steps.size, id(plant, tag))
  }

  expect procedure.review(plant).stages.map(stage => stage.faults.size) == [0, 0, 0, 0, 0, 1]
}

test "a step for a part that's been removed fails" {
  var plant = loop_with_drain()
  procedure = scripted(plant, "V1")
  plant.remove(id(plant, "V1"))
  expect procedure.review(plant).stages[1].faults == [:removed_part]
}

test "a mark that's left over on a dry step isn't passed on" {
  plant = loop_with_drain()
  var procedure = scripted(plant, "V1")
  procedure.steps[0].mark = mark_needed(plant, on(plant, "V1 V2"))
  procedure.record(plant, 1, id(plant, "V2"))
  expect procedure.review(plant).first_failure() == 2
}

test "saying that one pool is meant to drain doesn't excuse a click that drains another" {
  plant = sketch(["Pool1 V1 Drain", "Pool2 V2 Drain"])
  var said_first = scripted(plant, "V1")
  said_first.allow_draining(plant, 1)
  said_first.record(plant, 1, id(plant, "V2"))
  expect said_first.review(plant).first_failure() == 2

  var said_after = scripted(plant, "V1 V2 V2 V1")
  said_after.allow_draining(plant, 1)
  expect said_after.review(plant).first_failure() == 2
  said_after.allow_draining(plant, 2)
  expect said_after.review(plant).passes
}

// Records a click anywhere, removes or moves a step, lays a pipe, changes a normal position, or
// seizes or frees a valve.
fn meddle(edit rng: Rng, edit plant: Plant, edit procedure: Procedure) {
  switches = controls(plant)
  ports = plant.parts.keys().flat_map(part => plant.ports(part))
  (part, last) = (switches[rng.below(switches.size)], procedure.steps.size)
  match rng.below(8) {
    0 => procedure.record(plant, rng.below(last + 1), part)
    1 => if last > 1 { _ = procedure.steps.remove(rng.below(last)) }
    2 => procedure.steps.swap(rng.below(last), rng.below(last))
    3 => plant.join(ports[rng.below(ports.size)], ports[rng.below(ports.size)]) catch _ { return }
    4 => plant.set_normally_on(part, not plant.is_normally_on(part))
    5 => plant.set_seized(part, not plant.is_seized(part))
    else => procedure.record(plant, last, part)
  }
}

test "whatever changes after a mark is given, no other pool or valve drains unnoticed" (seed: Int) {
  set_time_limit(120s)
  var rng = random.new(seed)
  var plant = random_plant(edit rng, ["V", "V", "V", "V", "NRV", "P", "F"])
  var procedure = Procedure { id: 1, name: "Test" }
  procedure.record(plant, 0, controls(plant).first() else return)
  procedure.allow_draining(plant, 1)
  was_open = procedure.ending(plant)
  could_drain = paths_to_drains(plant, was_open).map(path => path[0].from.part)
  is_draining_the_pool = procedure.steps[0].mark.permit == :any_route
  for _ in 0..6 {
    meddle(edit rng, edit plant, edit procedure)
    for stage in procedure.review(plant).stages {
      for path in paths_to_drains(plant, stage.lineup) {
        if not could_drain.has(path[0].from.part)
            or (is_draining_the_pool and valves_on(plant, path).any(it => not was_open.has(it))) {
          expect stage.faults.any(fault => fault is :draining(_))
        }
      }
    }
  }
}

fn failing_stages(plant: Plant, procedure: Procedure) -> List<Int> {
  stages = procedure.review(plant).stages
  List.filled_by(stages.size, i => i).filter(i => not stages[i].faults.is_empty())
}

test "a mark that's given afterward shows what's new at a later step, and spoils no later mark" {
  plant = sketch(["Pool V1 Drain", "Pool V2 S1 Drain"])
  var procedure = scripted(plant, "V1 V2 V2 V1")
  procedure.allow_draining(plant, 1)
  expect failing_stages(plant, procedure) == [2]
  expect procedure.review(plant).stages[2].faults[0] is :draining(path)
    and valves_on(plant, path) == [id(plant, "V2")]
  for stage in [2, 1] {
    procedure.allow_draining(plant, stage)
    expect failing_stages(plant, procedure) == []
  }
}

test "a mark ends when its own pool stops draining, though another hasn't" {
  plant = sketch(["Pool1 V1 Drain", "Pool2 V2 Drain"])
  var procedure = scripted(plant, "V1")
  procedure.allow_draining(plant, 1)
  for tag in ["V2", "V1", "V1", "V2"] {
    procedure.record(plant, procedure.steps.size, id(plant, tag))
  }

  expect failing_stages(plant, procedure) == [2, 3, 4, 5]
}

test "a procedure fails for just the pools that it leaves draining, though every step is meant" {
  plant = sketch(["Pool1 V1 Drain", "Pool2 V2 Drain"])
  (clicks, left) = each(("V1 V2", "Pool1 Pool2"), ("V1 V2 V1", "Pool2"), ("V1 V2 V1 V2", ""))
  var procedure = scripted(plant, clicks)
  for stage in [1, 2] { procedure.allow_draining(plant, stage) }
  review = procedure.review(plant)
  expect review.first_failure() is none and tags(plant, review.left_draining) == left
  expect review.passes == left.is_empty()
}

test "a work step switches nothing, and fails until its part is isolated" {
  plant = example_room().plant
  (clicks, failing) = each(
    ("D1 P1 V2 *S1 V2 P1 D1", "4"),
    ("D1 P1 V2 V1 *S1 V1 V2 P1 D1", ""),
    ("D1 P1 V3 V1 *S1 V1 V3 P1 D1", ""),
    ("D1 P1 V3 V1 V1 V3 P1 D1 *S1", "9"),
    ("D1 P1 V1 V2 *V2", "5"),
    ("D1 P1 V1 V3 *V2", ""),
  )
  procedure = scripted(plant, clicks)
  expect failing_stages(plant, procedure).map(stage => "{stage}").join(" ") == failing
  expect procedure.review(plant).passes == failing.is_empty()
  work = procedure.steps.find_where(step => step.is_work) else panic("it has one")
  expect procedure.lineup_at(plant, work + 1) == procedure.lineup_at(plant, work)
}

test "a work step has its lineup's faults too, and fails if its part has gone" {
  var plant = example_room().plant
  p1 = id(plant, "P1")
  expect scripted(plant, "V4 V5 P2 V2 V3 *P1").review(plant).stages[4..].map(stage => stage.faults)
    == [
      [:blocked_pump(p1)],
      [:blocked_pump(p1)],
      [:blocked_pump(p1), :not_isolated(:running([p1]))],
    ]

  procedure = scripted(plant, "*NRV2")
  expect procedure.review(plant).passes
  plant.remove(id(plant, "NRV2"))
  expect procedure.review(plant).stages[1].faults == [:removed_part]
}

test "a work step carries a mark on, which excuses its draining and nothing else" {
  plant = sketch(["Pool V1 S1 Drain", "Pool V2 H1 V3 Pool"])
  var procedure = scripted(plant, "V1")
  procedure.allow_draining(plant, 1)
  for tag in ["H1", "S1"] {
    procedure.record(plant, procedure.steps.size, id(plant, tag), is_work: true)
  }

  procedure.allow_draining(plant, 3)
  expect failing_stages(plant, procedure) == [3]
  expect procedure.review(plant).stages[3].faults is [:not_isolated(:uncut(_))]
}

test "no mark excuses turning a seized valve, and asking for the position it's stuck in is fine" {
  drawn = sketch(["Pool V1 Drain", "Pool V2 S1 Drain"])
  var procedure = scripted(drawn, "V1 V2 V2 V1")
  for stage in [1, 2] { procedure.allow_draining(drawn, stage) }
  expect procedure.review(drawn).passes
  plant = with_seized(drawn, "V2")
  for stage in [1, 2] { procedure.allow_draining(plant, stage) }
  stages = procedure.review(plant).stages
  expect stages.map(stage => stage.faults) == [[], [], [:seized_valve(id(plant, "V2"))], [], []]
  expect stages.map(stage => tags(plant, stage.lineup.keys())) == ["", "V1", "V1", "V1", ""]
}

test "a start has a fault for each seized valve that it has in the other position" {
  var plant = example_room().plant
  start = Map.of(["V13", "V11", "V4", "V5"], tag => (id(plant, tag), tag != "V11"))
  plant.set_normally_on(id(plant, "V4"), true)
  plant = with_seized(plant, "V13 V11 V4 V1")
  review = Procedure { id: 1, name: "Test", start }.review(plant)
  expect review.stages[0].faults
    == [:seized_valve(id(plant, "V11")), :seized_valve(id(plant, "V13"))]
  expect not review.passes
  expect review.stages[0].lineup == on(plant, "V1 V2 P1 V3 V4 V5 V6 V7 V11 V12 D1 V14")
}

test "a step keeps its mark of rinsing if another would clear its dirty water" {
  plant = example_room().plant
  var procedure = scripted(plant, "D1 P1 V7 V10 P1 V7")
  procedure.allow_draining(plant, 4)
  procedure.steps[5].mark = procedure.mark_at(5)
  before = copy procedure
  procedure.allow_draining(plant, 6)
  expect procedure == before
  expect procedure.review(plant).stages[6].faults is [:draining(_), :dirty_water(_)]
}
