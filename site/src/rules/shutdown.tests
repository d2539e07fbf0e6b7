import random
import ./example { example_room }
import ./random_plants { random_plant, with_some_seized }
import ./sketch { controls, cut_for, id, sketch, with_seized }

fn switched_off(chains: [Str], normally_on: Str, target: Str) -> Text {
  plant = sketch(chains, normally_on: normally_on)
  :possible(cut) = isolate(plant, id(plant, target)) else return "impossible"
  shutdown(plant, "Test", cut).steps.map(step => plant.parts[step.part].tag).join(" ")
}

test "a pump and a doser that are shut in with a pool are stopped, though they'd have flow" {
  expect switched_off(["Pool P1 D1 T1 Pool", "T1 V1 Drain"], "P1 D1", "Pool") == "D1 P1 V1"
}

test "a pump outside the cut is stopped only if it would lose its flow" {
  bypassed = ["Pool P1 T1 V1 H1 V2 T2 D1 Pool", "T1 V3 T2"]
  expect switched_off(bypassed, "P1 V1 V2 D1", "H1") == "D1 P1 V1 V2"
  expect switched_off(bypassed, "P1 V1 V2 V3 D1", "H1") == "V1 V2"
}

test "a stopped doser is listed before the pumps, and a machine needs no valves of its own" {
  expect switched_off(["Pool P1 P2 D1 V1 H1 V2 Pool"], "P1 V1 V2", "H1") == "D1 P1 P2 V1 V2"
  expect switched_off(["Pool P1 V1 H1 V2 Pool", "Pool P2 Pool"], "P1 V1 V2", "H1") == "P1 V1 V2"
}

test "every isolation of the example makes a procedure that passes" {
  plant = example_room().plant
  var impossible = List<Text>()
  for target, part in plant.parts {
    match isolate(plant, target) {
      :possible(cut) => {
        procedure = shutdown(plant, "Test", cut)
        expect procedure.review(plant).passes and not is_out_of_date(plant, procedure)
      }
      :impossible(_) => impossible.push(part.tag)
    }
  }

  expect impossible == ["V1", "V8", "V10", "T7", "V14"]
}

test "an isolation may go on to reopen its valves, but has to close them all, and keep its part" {
  var plant = sketch(["Pool V1 H1 V2 Pool"])
  cut = cut_for(plant, "H1")
  var procedure = shutdown(plant, "Test", cut)
  procedure.record(plant, 2, id(plant, "V1"))
  expect not is_out_of_date(plant, procedure)
  expect is_out_of_date(plant, Procedure { ..procedure, steps: procedure.steps[1..] })

  procedure.record(plant, 1, id(plant, "V1"))
  expect is_out_of_date(plant, procedure)
  plant.remove(cut.target)
  expect is_out_of_date(plant, shutdown(plant, "Test", cut))
}

// The model. The list is followed as if only the normally running machines were on it, and then a
// stopped one is put into service.
fn has_to_be_listed(plant: Plant, cut: Cut, machine: PartId) -> Bool {
  if machine == cut.target or cut.zone.any(port => port.part == machine) { return true }
  var lineup = shutdown(plant, "Test", cut).ending(plant)
  if isolate(plant, machine) is :possible(own) {
    for valve in own.valves.filter(it => not plant.parts[it].is_seized) {
      lineup = switched(plant, lineup, valve, not cut.valves.has(valve))
    }
  }

  not faults(plant, switched(plant, lineup, machine, true), Mark {}).is_empty()
}

test "a stopped machine is listed just when it's shut in, or couldn't safely be running" (
  seed: Int,
) {
  set_time_limit(120s)
  var rng = random.new(seed)
  drawn = random_plant(edit rng, ["V", "V", "V", "P", "P", "D", "F"])
  for plant in [copy drawn, with_some_seized(edit rng, drawn)] {
    for target, _ in plant.parts {
      :possible(cut) = isolate(plant, target) else continue
      listed = to_stop_first(plant, cut)
      for machine in controls(plant) {
        if plant.is_a(machine, :valve) or plant.is_normally_on(machine) { continue }
        expect listed.has(machine) == has_to_be_listed(plant, cut, machine)
      }
    }
  }
}

test "working on a normally closed valve doesn't count as making sure that it's closed" {
  plant = sketch(["Pool V1 H1 V2 Pool"])
  cut = cut_for(plant, "H1")
  var procedure = shutdown(plant, "Test", cut)
  procedure.steps[0] = Step.work(1, id(plant, "V1"))
  expect is_out_of_date(plant, procedure)
}

test "a standby pump couldn't safely be running behind a valve that's seized shut" {
  plant = with_seized(example_room().plant, "V5")
  cut = cut_for(plant, "P1")
  expect to_stop_first(plant, cut).map(part => plant.parts[part].tag) == ["D1", "P1", "P2"]
}

test "a saved isolation fails and is out of date once one of its valves has seized open" {
  drawn = example_room().plant
  cut = cut_for(drawn, "F1")
  procedure = shutdown(drawn, "Test", cut)
  (valve, still_isolates) = each(("V6", false), ("V9", true))
  plant = with_seized(drawn, valve)
  expect procedure.review(plant).passes == still_isolates
  expect is_out_of_date(plant, procedure) != still_isolates
}
