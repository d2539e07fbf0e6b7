// A repair from start to finish: the changeover, the isolation, the work and the way back.
import ./changeover { find_changeover, usual_effort }
import ./circulation { circulation, is_filtered, sends_water }
import ./flow { flow }
import ./isolation { Cut, isolate }
import ./lineup { Lineup }
import ./plant { PartId, Plant }
import ./procedure { Procedure, Review, Step, is_on_at }
import ./shutdown { to_stop_first }
import ./work { is_isolated }

// `unfiltered` has the pools that lose their filtering at some step, and `mixes` is whether some
// step sends one pool's water to another that doesn't normally get it. If the search `gave_up`,
// there may be a changeover that it didn't find.
pub data Plan {
  procedure: Procedure,
  review: Review,
  unfiltered: List<PartId>,
  mixes: Bool,
  gave_up: Bool = false,
}

pub fn Plan.keeps_running(self) -> Bool { @review.passes and @unfiltered.is_empty() and not @mixes }

pub fn plan_repair(plant: Plant, name: Str, cut: Cut, most_effort: Int = usual_effort) -> Plan {
  search = find_changeover(plant, cut, most_effort)
  :found(changeover) = search
    else return Plan { ..plan_with(plant, name, cut, []), gave_up: search == :gave_up }

  plan = plan_with(plant, name, cut, changeover)
  if not plan.keeps_running() { panic("the changeover doesn't keep the pools running") }
  plan
}

fn plan_with(plant: Plant, name: Str, cut: Cut, changeover: [PartId]) -> Plan {
  procedure = repair(plant, name, cut, changeover)
  review = procedure.review(plant)

  // The way back has the same lineups as the way out, so half of them needn't be worked out again.
  lineups = distinct(review.stages.map(stage => stage.lineup))
  stages = lineups.map(lineup => circulation(plant, flow(plant, lineup)))
  normal = stages[0]
  unfiltered =
    normal.filtered.filter(pool => stages.any(it => it.unfiltered(normal, cut.target).has(pool)))
  Plan { procedure, review, unfiltered, mixes: stages.any(it => it.mixes_more(normal)) }
}

fn repair(plant: Plant, name: Str, cut: Cut, changeover: [PartId]) -> Procedure {
  parts = changeover + to_stop_first(plant, cut, changeover: changeover) + cut.valves
  steps =
    List.filled_by(parts.size, i => Step { id: i + 1, part: parts[i], is_on: i < changeover.size })

  way_out = Procedure { id: 0, name, steps }
  var whole = copy way_out
  whole.steps.push(Step.work(parts.size + 1, cut.target))
  for i, step in reverse way_out.steps {
    if way_out.lineup_at(plant, i).has(step.part) == step.is_on { continue }
    whole.steps.push(Step { id: whole.steps.size + 1, part: step.part, is_on: not step.is_on })
  }

  whole
}

fn distinct(lineups: [Lineup]) -> List<Lineup> {
  var found = List<Lineup>()
  for lineup in lineups {
    if not found.has(lineup) { found.push(lineup) }
  }

  found
}
