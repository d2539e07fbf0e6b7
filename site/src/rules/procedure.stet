// A procedure is a list of valves, pumps and dosers to switch, and of parts to work on, and it's
// checked after every step. Stage 0 is the plant before any, and stage n is the plant after step n.
import ./draining { can_drain, draining_pools }
import ./faults { Fault, faults, faults_given, is_safe }
import ./flow { flow }
import ./lineup { Lineup, lineup_with, switched }
import ./marks { Mark, has_no_leak }
import ./meant { keeps_the_dirt, mark_needed, permit_needed, replacement_for }
import ./plant { Link, PartId, Plant }
import ./work { find_hazard, is_isolated }

part proofs/procedure

// `mark` is the draining that's meant to be going on once the step is done. A work step switches
// nothing, so its `is_on` has no meaning.
pub data Step {
  key id: Int,
  part: PartId,
  is_on: Bool,
  mark: Mark = Mark {},
  note: Text = "",
  is_work: Bool = false,
}

pub fn Step.work(id: Int, part: PartId) -> Step { Step { id, part, is_on: false, is_work: true } }

pub fn Step.switches(self, part: PartId) -> Bool { not @is_work and @part == part }

// Any part can be worked on, but only some can be switched.
pub fn Step.has_its_part(self, plant: Plant) -> Bool {
  if @is_work { plant.parts.has(@part) } else { plant.is_operated(@part) }
}

// `start` has the parts that don't begin in their normal positions. `isolates` is the part that
// it was made for, if it was saved from an isolation list.
pub data Procedure {
  key id: Int,
  name: Text,
  start: Map<PartId, Bool> = Map(),
  steps: List<Step> = [],
  isolates: PartId? = none,
}

pub data Stage { lineup: Lineup, moving: List<Link>, faults: List<Fault> }

// `left_draining` has the pools that are open to a drain at the last stage.
pub data Review { stages: List<Stage>, left_draining: List<PartId>, passes: Bool }

// A part is as the latest step that switched it left it, unless it's a seized valve.
pub spec fn is_on_at(plant: Plant, procedure: Procedure, stage: Int, id: PartId) -> Bool {
  require 0 <= stage <= procedure.steps.size

  if plant.is_seized(id) { return plant.is_normally_on(id) }
  if stage == 0 { return procedure.start.get(id) else plant.is_normally_on(id) }
  step = procedure.steps[stage - 1]
  if step.part == id and not step.is_work {
    step.is_on
  } else {
    is_on_at(plant, procedure, stage - 1, id)
  }
}

pub fn Procedure.lineup_at(self, plant: Plant, stage: Int) -> Lineup {
  require 0 <= stage <= @steps.size
  claim every id: PartId { result.has(id) == is_on_at(plant, self, stage, id) }

  var lineup = lineup_with(plant, @start)
  for step in @steps[..stage] {
    if not step.is_work { lineup = switched(plant, lineup, step.part, step.is_on) }
  }

  lineup
}

pub fn Procedure.ending(self, plant: Plant) -> Lineup { @lineup_at(plant, @steps.size) }

pub fn Procedure.mark_at(self, stage: Int) -> Mark {
  claim if stage == 0 { result == Mark {} }
  claim every i, step in @steps {
    if stage == i + 1 { result == step.mark }
  }

  if stage == 0 { Mark {} } else { @steps[stage - 1].mark }
}

// The claims have their own words for this, so that a slip in `would_force` can't hide in both.
pub spec fn turns_a_seized_valve(plant: Plant, step: Step) -> Bool {
  not step.is_work and plant.is_seized(step.part) and step.is_on != plant.is_normally_on(step.part)
}

spec fn starts_by_turning(plant: Plant, procedure: Procedure, id: PartId) -> Bool {
  plant.is_seized(id) and procedure.start.get(id) == some(not plant.is_normally_on(id))
}

// A step has a fault besides its lineup's if its part has gone, is a seized valve that it would
// turn, or is worked on and isn't isolated.
spec fn fault_of_doing(plant: Plant, step: Step, lineup: Lineup) -> Fault? {
  if not step.has_its_part(plant) { return :removed_part }
  if turns_a_seized_valve(plant, step) { return :seized_valve(step.part) }
  if step.is_work and find_hazard(plant, lineup, step.part) is some(hazard) {
    return :not_isolated(hazard)
  }

  none
}

spec fn can_be_done(plant: Plant, step: Step, lineup: Lineup) -> Bool {
  if not step.is_work {
    return plant.is_operated(step.part) and not turns_a_seized_valve(plant, step)
  }

  plant.parts.has(step.part) and is_isolated(plant, lineup, step.part)
}

fn Step.own_fault(self, plant: Plant, lineup: Lineup) -> Fault? {
  claim result == fault_of_doing(plant, self, lineup)
  claim (result is none) == can_be_done(plant, self, lineup)

  if not @has_its_part(plant) { return :removed_part }
  if @is_work { return :not_isolated(try find_hazard(plant, lineup, @part)) }
  if plant.would_force(@part, @is_on) { :seized_valve(@part) } else { none }
}

// A fault for each seized valve that it starts with in the other position.
fn Procedure.start_faults(self, plant: Plant) -> List<Fault> {
  claim every fault: Fault {
    result.has(fault) == (fault is :seized_valve(id) and starts_by_turning(plant, self, id))
  }

  claim result.is_empty() == every id: PartId { not starts_by_turning(plant, self, id) }

  plant.parts.keys()
    .filter(id => @start.get(id) is some(is_on) and plant.would_force(id, is_on))
    .map(id => Fault.seized_valve(id))
}

// The plant is safe at this stage under its own mark, and what's asked for there can be done.
spec fn passes_at(plant: Plant, procedure: Procedure, stage: Int) -> Bool {
  require 0 <= stage <= procedure.steps.size

  lineup = procedure.lineup_at(plant, stage)
  is_safe(plant, lineup, procedure.mark_at(stage))
    and if stage == 0 {
      every id: PartId { not starts_by_turning(plant, procedure, id) }
    } else {
      can_be_done(plant, procedure.steps[stage - 1], lineup)
    }
}

// The picture is the plant as the steps so far have left it, and the warnings are for that picture.
spec fn shows(plant: Plant, procedure: Procedure, stage: Int, shown: Stage) -> Bool {
  require 0 <= stage <= procedure.steps.size

  of_the_lineup = faults(plant, shown.lineup, procedure.mark_at(stage))
  (every id: PartId {
    shown.lineup.has(id) == is_on_at(plant, procedure, stage, id)
  })
    and shown.moving == flow(plant, shown.lineup)
    and if stage == 0 {
      shown.faults == of_the_lineup + procedure.start_faults(plant)
    } else if fault_of_doing(plant, procedure.steps[stage - 1], shown.lineup) is some(fault) {
      shown.faults == of_the_lineup + [fault]
    } else {
      shown.faults == of_the_lineup
    }
}

fn Procedure.stage(self, plant: Plant, stage: Int) -> Stage {
  require 0 <= stage <= @steps.size
  claim result.faults.is_empty() == passes_at(plant, self, stage)
  claim shows(plant, self, stage, result)
  claim identical(result.lineup, @lineup_at(plant, stage))

  lineup = @lineup_at(plant, stage)
  moving = flow(plant, lineup)
  var found = faults_given(plant, lineup, @mark_at(stage), moving)
  prove found == faults(plant, lineup, @mark_at(stage))
  if stage == 0 { found += @start_faults(plant) }
  if stage > 0 and @steps[stage - 1].own_fault(plant, lineup) is some(fault) { found.push(fault) }
  Stage { lineup, moving, faults: found }
}

pub fn Procedure.review(self, plant: Plant) -> Review {
  // The brief's rule is that a procedure passes only if every intermediate step does. It passes
  // just when they all do, and its start too, and it ends with no pool open to a drain.
  claim result.passes
    == ((every stage in 0..=@steps.size { passes_at(plant, self, stage) })
      and every pool: PartId { not can_drain(plant, @lineup_at(plant, @steps.size), pool) })

  // The rest are about what the page is given to show, which agrees with that verdict.
  claim result.stages.size == @steps.size + 1
  claim every i, stage in result.stages { shows(plant, self, i, stage) }
  claim every pool: PartId {
    result.left_draining.has(pool) == can_drain(plant, @lineup_at(plant, @steps.size), pool)
  }

  claim result.passes
    == (result.left_draining.is_empty()
      and every stage in result.stages { stage.faults.is_empty() })

  stages = List.filled_by(@steps.size + 1, stage => @stage(plant, stage))
  left_draining = draining_pools(plant, @ending(plant))
  prove left_draining.is_empty() or can_drain(plant, @ending(plant), left_draining[0])
  passes = left_draining.is_empty() and stages.all(stage => stage.faults.is_empty())
  Review { stages, left_draining, passes }
}

pub fn Review.first_failure(self) -> Int? {
  @stages.find_where(stage => not stage.faults.is_empty())
}

// All that's wrong is that it ends with a pool draining.
pub fn Review.stops_short(self) -> Bool { not @passes and @first_failure() is none }

// Adds a step after this stage that switches the part over, or else works on it. A mark carries on
// to the new step only while its draining does, so it can't excuse some later mistake.
pub fn Procedure.record(edit self, plant: Plant, stage: Int, part: PartId, is_work: Bool = false) {
  require 0 <= stage <= @steps.size
  claim @steps == old @steps[..stage] + [@steps[stage]] + old @steps[stage..]
  claim @steps[stage].part == part and @steps[stage].is_work == is_work
  claim is_work or @steps[stage].is_on != is_on_at(plant, old self, stage, part)
  claim every step in old @steps { step.id != @steps[stage].id }

  // A click never excuses draining by itself.
  claim @steps[stage].mark == Mark {} or @steps[stage].mark == (old self).mark_at(stage)

  before = @lineup_at(plant, stage)
  id = unused_id(@steps.map(other => other.id))
  step = if is_work { Step.work(id, part) } else { Step { id, part, is_on: not before.has(part) } }
  after = if is_work { copy before } else { switched(plant, before, part, step.is_on) }
  mark = @mark_at(stage)
  carries_on = mark.carries_on(plant, before, after)
  @steps.insert(stage, if carries_on { Step { ..step, mark } } else { step })
}

// An id for a new step or procedure. One more than the largest won't do, since a file can have any.
pub fn unused_id(ids: [Int]) -> Int {
  claim not ids.has(result)

  var id = ids.size + 1
  while ids.has(id) { id += 1 }
  id
}

// Says that the draining at this stage is meant, for as long as it goes on in the same way. It does
// nothing if the stage's mark has no replacement.
pub fn Procedure.allow_draining(edit self, plant: Plant, stage: Int) {
  require 1 <= stage <= @steps.size
  claim @steps.size == old @steps.size and identical(@start, old @start)
  claim every i, step in old @steps { @steps[i] == Step { ..step, mark: @steps[i].mark } }

  // It changes no earlier step, and the only mark that it gives is the one for this stage.
  claim every i, step in old @steps {
    @steps[i] == step
      or (i + 1 >= stage
        and @steps[i].mark == mark_needed(plant, (old self).lineup_at(plant, stage)))
  }

  // If it's on offer then it mends this step's draining, and it spoils no other's.
  claim has_no_leak(plant, (old self).lineup_at(plant, stage), @steps[stage - 1].mark)
    or replacement_for(plant, (old self).lineup_at(plant, stage), (old self).mark_at(stage)) is none
  claim every i, step in old @steps {
    if has_no_leak(plant, (old self).lineup_at(plant, i + 1), step.mark) {
      has_no_leak(plant, (old self).lineup_at(plant, i + 1), @steps[i].mark)
    }
  }

  // It never clears this step's warning of dirty water.
  claim keeps_the_dirt(
    plant,
    (old self).lineup_at(plant, stage),
    (old self).mark_at(stage),
    @mark_at(stage),
  )

  recorded = copy self
  meant = recorded.lineup_at(plant, stage)
  mark = replacement_for(plant, meant, recorded.mark_at(stage)) else return
  prove mark.permit == permit_needed(plant, meant)
  prove (any pool in mark.scope.pools { can_drain(plant, meant, pool) })
    or has_no_leak(plant, meant, recorded.steps[stage - 1].mark)
  for later in stage..=@steps.size {
    invariant every i, was in recorded.steps {
      if (i + 1 == stage and later > stage)
          or has_no_leak(plant, recorded.lineup_at(plant, i + 1), was.mark) {
        has_no_leak(plant, recorded.lineup_at(plant, i + 1), @steps[i].mark)
      }
    }

    lineup = recorded.lineup_at(plant, later)
    if permit_needed(plant, lineup) != mark.permit or not mark.carries_on(plant, meant, lineup) {
      prove has_no_leak(plant, meant, @steps[stage - 1].mark)
      return
    }

    // A step that drains more than this one still takes the mark, so its warning shows what's new.
    if mark.excuses_all(plant, lineup) or not recorded.mark_at(later).excuses_all(plant, lineup) {
      @steps[later - 1].mark = mark
    }
  }
}

// The parts that this lineup has out of their normal positions, and whether each is on.
pub fn departures(plant: Plant, lineup: Lineup) -> Map<PartId, Bool> {
  // So `lineup_with` gives back every valve, pump and doser that can move as it was in this lineup.
  claim every id: PartId {
    if plant.is_operated(id) {
      (result.get(id) else plant.is_normally_on(id)) == lineup.has(id)
    }
  }

  claim every id, is_on in result { plant.is_operated(id) and is_on != plant.is_normally_on(id) }

  ids = plant.parts.keys()
    .filter(id => plant.is_operated(id) and lineup.has(id) != plant.is_normally_on(id))
  Map.of(ids, id => (id, lineup.has(id)))
}
