// A repair from start to finish: the changeover, the isolation, the work and the way back.
import ./changeover { find_changeover, usual_effort }
import ./circulation { circulation, is_filtered, sends_water }
import ./flow { flow }
import ./isolation { Cut, is_seized_open, isolate }
import ./machines { is_machine }
import ./marks { Mark }
import ./plant { PartId, Plant }
import ./procedure { Procedure, Review, Stage, Step, is_on_at, turns_a_seized_valve }
import ./shutdown { is_made, shutdown }
import ./work { a_cut_isolates, is_isolated }

// `to_keep` has the normally filtered pools but the part, and `unfiltered` has those that lose
// their filtering at some step. `mixes` is whether some step sends one pool's water to another that
// doesn't normally get it. If the search `gave_up`, there may be a changeover that it didn't find.
pub data Plan {
  procedure: Procedure,
  review: Review,
  to_keep: List<PartId>,
  unfiltered: List<PartId>,
  mixes: Bool,
  gave_up: Bool = false,
}

pub fn Plan.keeps_running(self) -> Bool { @review.passes and @unfiltered.is_empty() and not @mixes }

// It goes from normal running back to normal running, excuses no draining, and works on the part
// only while the cut is made.
spec fn is_a_repair(plant: Plant, cut: Cut, procedure: Procedure) -> Bool {
  procedure.start.is_empty()
    and (every id: PartId {
      is_on_at(plant, procedure, procedure.steps.size, id) == plant.is_normally_on(id)
    })
    and (any step in procedure.steps { step.is_work })
    and every i, step in procedure.steps {
      step.mark == Mark {}
        and if step.is_work {
          step.part == cut.target and is_made(plant, cut, procedure, i + 1)
        }
    }
}

// It turns no seized valve, unless the cut has one that's seized open, as none from `isolate` does.
spec fn forces_no_more(plant: Plant, cut: Cut, procedure: Procedure) -> Bool {
  if every id in cut.valves { not is_seized_open(plant, id) } {
    every step in procedure.steps { not turns_a_seized_valve(plant, step) }
  }
}

// The first stage is normal running.
spec fn loses_filtering(plant: Plant, target: PartId, stages: [Stage], pool: PartId) -> Bool {
  pool != target
    and is_filtered(plant, stages[0].moving, pool)
    and any stage in stages { not is_filtered(plant, stage.moving, pool) }
}

spec fn mixes_anew(plant: Plant, normal: Stage, stage: Stage) -> Bool {
  any pool: PartId {
    any other: PartId {
      sends_water(plant, stage.moving, pool, other)
        and not sends_water(plant, normal.moving, pool, other)
    }
  }
}

// What it says of the pools is true of the water at its own stages.
spec fn is_judged(plant: Plant, target: PartId, plan: Plan) -> Bool {
  stages = plan.review.stages
  identical(plan.review, plan.procedure.review(plant))
    and stages.size == plan.procedure.steps.size + 1
    and (every i, stage in stages {
      every id: PartId {
        stage.lineup.has(id) == is_on_at(plant, plan.procedure, i, id)
      }
    })
    and (every pool: PartId {
      plan.to_keep.has(pool) == (pool != target and is_filtered(plant, stages[0].moving, pool))
    })
    and (every pool: PartId {
      plan.unfiltered.has(pool) == loses_filtering(plant, target, stages, pool)
    })
    and plan.mixes == any stage in stages { mixes_anew(plant, stages[0], stage) }
}

pub fn plan_repair(plant: Plant, name: Str, cut: Cut, most_effort: Int = usual_effort) -> Plan {
  claim is_a_repair(plant, cut, result.procedure)
  claim is_judged(plant, cut.target, result)
  claim forces_no_more(plant, cut, result.procedure)

  search = find_changeover(plant, cut, most_effort)
  :found(changeover) = search
    else return Plan { ..plan_with(plant, name, cut, []), gave_up: search == :gave_up }

  plan = plan_with(plant, name, cut, changeover)
  if not plan.keeps_running() { panic("the changeover doesn't keep the pools running") }
  plan
}

fn plan_with(plant: Plant, name: Str, cut: Cut, changeover: [PartId]) -> Plan {
  proved require every id in changeover { not plant.is_seized(id) }
  claim is_a_repair(plant, cut, result.procedure)
  claim is_judged(plant, cut.target, result)
  claim forces_no_more(plant, cut, result.procedure)

  procedure = repair(plant, name, cut, changeover)
  review = procedure.review(plant)
  to_keep = circulation(plant, review.stages[0].moving).filtered.filter(pool => pool != cut.target)
  (unfiltered, mixes) = upsets(plant, cut.target, review.stages)
  Plan { procedure, review, to_keep, unfiltered, mixes }
}

fn upsets(plant: Plant, target: PartId, stages: [Stage]) -> (List<PartId>, Bool) {
  proved require stages.size > 0
  claim every pool: PartId {
    result.0.has(pool) == loses_filtering(plant, target, stages, pool)
  }

  claim result.1 == any stage in stages { mixes_anew(plant, stages[0], stage) }

  found = stages.map(stage => circulation(plant, stage.moving))
  normal = found[0]
  prove every i, stage in stages {
    every pool: PartId {
      found[i].filtered.has(pool) == is_filtered(plant, stage.moving, pool)
    }
  }

  prove every i, stage in stages {
    every pool: PartId {
      every other: PartId {
        found[i].mixing.has((pool, other)) == sends_water(plant, stage.moving, pool, other)
      }
    }
  }

  prove every i, stage in stages {
    found[i].mixes_more(normal) == mixes_anew(plant, stages[0], stage)
  }

  unfiltered =
    normal.filtered.filter(pool => pool != target and found.any(it => not it.filtered.has(pool)))
  (unfiltered, found.any(it => it.mixes_more(normal)))
}

// The changeover is switched as it's given, so it mustn't have a seized valve.
fn repair(plant: Plant, name: Str, cut: Cut, changeover: [PartId]) -> Procedure {
  proved require every id in changeover { not plant.is_seized(id) }
  claim is_a_repair(plant, cut, result)
  claim forces_no_more(plant, cut, result)

  way_out = shutdown(plant, name, cut, changeover: changeover)
  work_at = way_out.steps.size

  // Unlike a saved list, a plan never goes out of date, since its work step would fail instead.
  var whole = Procedure { ..way_out, isolates: none }
  whole.steps.push(Step.work(work_at + 1, cut.target))
  for i, step in reverse way_out.steps {
    invariant every at, it in whole.steps { it.is_work == (at == work_at) and it.mark == Mark {} }

    invariant whole.steps[work_at].part == cut.target
    invariant every id: PartId {
      is_on_at(plant, whole, work_at + 1, id) == is_on_at(plant, way_out, work_at, id)
    }

    // The steps from i on have been undone.
    invariant every id: PartId {
      is_on_at(plant, whole, whole.steps.size, id) == is_on_at(plant, way_out, i, id)
    }

    if way_out.lineup_at(plant, i).has(step.part) == step.is_on { continue }
    whole.steps.push(Step { id: whole.steps.size + 1, part: step.part, is_on: not step.is_on })
  }

  whole
}

// What a fitter relies on, whether or not the plan passes. The part is isolated at the work step,
// and the plant ends in normal running.
pub proof fn isolates_and_restores(plant: Plant, target: PartId, cut: Cut, name: Str, effort: Int) {
  require isolate(plant, target) == :possible(cut)
  claim if plan_repair(plant, name, cut, most_effort: effort) returns plan {
    steps = plan.procedure.steps
    (any step in steps { step.is_work })
      and (every i, step in steps {
        if step.is_work {
          step.part == target and is_isolated(plant, plan.review.stages[i + 1].lineup, target)
        }
      })
      and every id: PartId {
        plan.review.stages[steps.size].lineup.has(id) == plant.is_normally_on(id)
      }
  }

  if plan_repair(plant, name, cut, most_effort: effort) returns plan {
    prove every i, step in plan.procedure.steps {
      if step.is_work {
        lineup = plan.review.stages[i + 1].lineup
        (every id in cut.valves { not lineup.has(id) }) and every port in cut.zone {
          not (is_machine(plant, port.part) and lineup.has(port.part))
        }
      }
    }

    prove every i, step in plan.procedure.steps {
      if step.is_work { is_isolated(plant, plan.review.stages[i + 1].lineup, target) }
    } by {
      a_cut_isolates(plant, target, cut, plan.review.stages[i + 1].lineup)
    }
  }
}

// A forced handle snaps, so no step of a plan asks for that, on the way out or the way back.
pub proof fn a_plan_forces_nothing(plant: Plant, target: PartId, cut: Cut, name: Str, effort: Int) {
  require isolate(plant, target) == :possible(cut)
  claim if plan_repair(plant, name, cut, most_effort: effort) returns plan {
    plan.procedure.start.is_empty()
      and every step in plan.procedure.steps { not turns_a_seized_valve(plant, step) }
  }
}

// What a manager relies on, who's told that the pools can stay open.
pub proof fn keeps_its_word(plant: Plant, cut: Cut, name: Str, effort: Int) {
  claim if plan_repair(plant, name, cut, most_effort: effort) returns plan {
    stages = plan.review.stages
    if plan.keeps_running() {
      plan.procedure.review(plant).passes
        and (every id: PartId { stages[0].lineup.has(id) == plant.is_normally_on(id) })
        and (every stage in stages { not mixes_anew(plant, stages[0], stage) })
        and every pool: PartId {
          if pool != cut.target and is_filtered(plant, flow(plant, stages[0].lineup), pool) {
            every stage in stages { is_filtered(plant, flow(plant, stage.lineup), pool) }
          }
        }
    }
  }

  if plan_repair(plant, name, cut, most_effort: effort) returns plan {
    prove every stage in plan.review.stages { stage.moving == flow(plant, stage.lineup) }
  }
}
