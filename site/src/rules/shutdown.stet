// Turns an isolation into a procedure that starts from normal running.
import ./faults { Fault, faults }
import ./isolation { Cut, cuts_every_path, is_isolated_by, is_seized_open, is_shut_in, isolate }
import ./lineup { Lineup, lineup_after, switched }
import ./machines { all_machines, is_machine, is_running }
import ./marks { Mark }
import ./plant { PartId, Plant, Port }
import ./procedure { Procedure, Step, is_on_at, turns_a_seized_valve }

// The dosers, and then the pumps, that are shut in with the part, or would be left running without
// flow. When the part is a pool, one that's shut in with it can still have flow. One that's
// normally stopped may be running today, so it's listed too unless that would be safe. The
// parts in `changeover` count as normally open or running.
pub fn to_stop_first(plant: Plant, cut: Cut, changeover: [PartId] = []) -> List<PartId> {
  claim every id in result { is_machine(plant, id) }
  claim every port in cut.zone {
    if is_machine(plant, port.part) { result.has(port.part) }
  }

  claim every i in 1..result.size { rank(plant, result[i - 1]) <= rank(plant, result[i]) }

  machines = all_machines(plant)
  shut_in = machines.filter(id => cut.zone.any(port => port.part == id))
  prove every port in cut.zone {
    if is_machine(plant, port.part) { machines.has(port.part) and shut_in.has(port.part) }
  }

  running = running_to_stop(plant, cut, changeover)
  isolated = lineup_after(plant, changeover, running + cut.valves)
  unsafe_spares = machines.filter(
    id => not plant.is_normally_on(id)
      and not changeover.has(id)
      and not could_be_running(plant, cut, isolated, id)
  )

  ids = machines.filter(id => shut_in.has(id) or running.has(id) or unsafe_spares.has(id))
  prove every port in cut.zone {
    if is_machine(plant, port.part) { ids.has(port.part) }
  }

  dosers_then_pumps(plant, ids)
}

// The machines on that list that are running, so that stopping them changes something.
pub fn running_to_stop(plant: Plant, cut: Cut, changeover: [PartId]) -> List<PartId> {
  lineup = lineup_after(plant, changeover, cut.valves)
  found = faults(plant, lineup, Mark {})
  dosers_then_pumps(plant, plant.parts.keys()).filter(id => {
    is_starved = found.has(Fault.dosing_without_flow(id)) or found.has(Fault.blocked_pump(id))
    lineup.has(id) and (is_starved or cut.zone.any(port => port.part == id))
  })
}

fn dosers_then_pumps(plant: Plant, ids: [PartId]) -> List<PartId> {
  ids.filter(id => plant.is_a(id, :doser)) + ids.filter(id => plant.is_a(id, :pump))
}

// Whether there's no fault once this stopped machine is put into service, as far as the cut and
// any seized valves allow.
fn could_be_running(plant: Plant, cut: Cut, isolated: Lineup, machine: PartId) -> Bool {
  var lineup = switched(plant, isolated, machine, true)
  if isolate(plant, machine) is :possible(own) {
    for valve in own.valves.filter(id => not cut.valves.has(id)) {
      lineup = switched(plant, lineup, valve, true)
    }
  }

  faults(plant, lineup, Mark {}).is_empty()
}

spec fn rank(plant: Plant, id: PartId) -> Int {
  if plant.is_a(id, :doser) { 0 } else if plant.is_a(id, :pump) { 1 } else { 2 }
}

// At this stage, the cut's valves are closed and the machines in its zone are stopped. No step can
// close a valve that's seized open, but a cut from `isolate` has none.
pub spec fn is_made(plant: Plant, cut: Cut, procedure: Procedure, stage: Int) -> Bool {
  require 0 <= stage <= procedure.steps.size

  (every id in cut.valves {
    if not is_seized_open(plant, id) { not is_on_at(plant, procedure, stage, id) }
  })
    and every port in cut.zone {
      if is_machine(plant, port.part) { not is_on_at(plant, procedure, stage, port.part) }
    }
}

// Switches the changeover on, stops the machines and closes the cut's valves. A part that's
// normally off gets a step too, since someone has to make sure of it.
pub fn shutdown(plant: Plant, name: Str, cut: Cut, changeover: [PartId] = []) -> Procedure {
  claim is_made(plant, cut, result, result.steps.size)
  claim every port in cut.zone {
    if is_machine(plant, port.part) {
      any step in result.steps { step.switches(port.part) and not step.is_on }
    }
  }

  // It opens and starts only the changeover, closes no other valve, and excuses no draining.
  claim result.start.is_empty() and result.isolates == cut.target
  claim every step in result.steps {
    not step.is_work
      and step.mark == Mark {}
      and if step.is_on {
        changeover.has(step.part)
      } else {
        cut.valves.has(step.part) or is_machine(plant, step.part)
      }
  }

  // After the changeover, dosing stops first, then the pumps, and only then is a valve closed.
  claim if every id in cut.valves { plant.is_a(id, :valve) } {
    every i in changeover.size + 1..result.steps.size {
      rank(plant, result.steps[i - 1].part) <= rank(plant, result.steps[i].part)
    }
  }

  parts = changeover + to_stop_first(plant, cut, changeover: changeover) + cut.valves
  steps =
    List.filled_by(parts.size, i => Step { id: i + 1, part: parts[i], is_on: i < changeover.size })
  procedure = Procedure { id: 0, name, steps, isolates: cut.target }
  prove every i in changeover.size..parts.size {
    if not is_seized_open(plant, parts[i]) { not is_on_at(plant, procedure, parts.size, parts[i]) }
  } by {
    stays_off(plant, procedure, i, parts.size)
  }

  procedure
}

// A part that's switched off stays off, while the later steps only switch parts off.
proof fn stays_off(plant: Plant, procedure: Procedure, position: Int, stage: Int) {
  require 0 <= position < stage <= procedure.steps.size
  require not is_seized_open(plant, procedure.steps[position].part)
  require every i in position..stage {
    not procedure.steps[i].is_on and not procedure.steps[i].is_work
  }

  claim not is_on_at(plant, procedure, stage, procedure.steps[position].part)

  if position < stage - 1 { stays_off(plant, procedure, position, stage - 1) }
}

// The valves that a step has closed, and no later one has opened by this stage. One that's only
// normally closed doesn't count, since nobody is told to make sure of it.
fn closed_by(plant: Plant, procedure: Procedure, stage: Int) -> List<PartId> {
  require 0 <= stage <= procedure.steps.size
  claim every id: PartId {
    result.has(id)
      == (plant.is_a(id, :valve)
        and not is_on_at(plant, procedure, stage, id)
        and any step in procedure.steps[..stage] { step.switches(id) })
  }

  lineup = procedure.lineup_at(plant, stage)
  procedure.steps[..stage]
    .filter(step => not step.is_work)
    .map(step => step.part)
    .filter(id => plant.is_a(id, :valve) and not lineup.has(id))
}

// Whether a procedure that was saved from an isolation list has stopped isolating its part, because
// the drawing or the steps have changed. Any stage will do, since later steps may reopen the
// valves.
pub fn is_out_of_date(plant: Plant, procedure: Procedure) -> Bool {
  claim result
    == (procedure.isolates is some(target)
      and not (plant.parts.has(target) and any stage in 0..=procedure.steps.size {
        cuts_every_path(plant, target, closed_by(plant, procedure, stage))
      }))

  target = procedure.isolates else return false
  if not plant.parts.has(target) { return true }
  for stage in 0..=procedure.steps.size {
    if is_isolated_by(plant, target, closed_by(plant, procedure, stage)) { return false }
  }

  true
}

// What a fitter relies on. Once the procedure is done, every listed valve is closed, and no pump or
// doser that's still running has a drawn path to the part that gets round them.
pub proof fn leaves_it_safe_to_open(plant: Plant, target: PartId, cut: Cut, name: Str) {
  require isolate(plant, target) == :possible(cut)
  claim if shutdown(plant, name, cut) returns procedure {
    if procedure.ending(plant) returns ending {
      (every id in cut.valves { not ending.has(id) }) and every port: Port {
        if is_shut_in(plant, target, cut.valves, port) { not is_running(plant, ending, port.part) }
      }
    }
  }
}

// The plant may not be running normally on the day. So whatever a pump or a doser normally does, if
// it has such a path then it's on the list, and has a step that stops it.
pub proof fn names_every_machine(plant: Plant, target: PartId, cut: Cut, name: Str) {
  require isolate(plant, target) == :possible(cut)
  claim if shutdown(plant, name, cut) returns procedure {
    every port: Port {
      if is_shut_in(plant, target, cut.valves, port) and is_machine(plant, port.part) {
        to_stop_first(plant, cut).has(port.part)
          and any step in procedure.steps { step.switches(port.part) and not step.is_on }
      }
    }
  }
}

// A forced handle snaps, so no step of a list asks for that.
pub proof fn a_list_forces_nothing(plant: Plant, target: PartId, cut: Cut, name: Str) {
  require isolate(plant, target) == :possible(cut)
  claim if shutdown(plant, name, cut) returns procedure {
    every step in procedure.steps { not turns_a_seized_valve(plant, step) }
  }
}
