// A trainee's attempt to do a procedure from memory.
import ./faults { faults }
import ./lineup { Lineup }
import ./plant { PartId, Plant }
import ./procedure { Procedure, Step, is_on_at }
import ./work { is_isolated }

part proofs/drill

// How many lineups one click may try. That's all there are in a run of eight valves, and each
// further valve would double the wait.
const most_tries = 128

// The first `done` steps are in the order that the trainee did them.
pub type Drill { pub readonly procedure: Procedure, pub readonly done: Int = 0 }
  claim 0 <= @done <= @procedure.steps.size

spec fn agree_at(plant: Plant, was: Procedure, now: Procedure, stage: Int) -> Bool {
  0 <= stage <= min(was.steps.size, now.steps.size) and every id: PartId {
    is_on_at(plant, now, stage, id) == is_on_at(plant, was, stage, id)
  }
}

// Only valves have moved, and only between the stages `done` and `end`. So each pump and doser is
// switched, and each part is worked on, in the same lineup as it was. Each stage has the same mark,
// and from `end` on it has the same lineups.
spec fn is_reordering(plant: Plant, was: Procedure, now: Procedure, done: Int, end: Int) -> Bool {
  identical(now.start, was.start)
    and now.steps.size == was.steps.size
    and is_permutation(switches(now.steps), switches(was.steps))
    and (every stage in 0..=was.steps.size {
      done < stage < end or agree_at(plant, was, now, stage)
    })
    and every i in 0..was.steps.size {
      now.steps[i].mark == was.steps[i].mark
        and (i >= done or now.steps[i] == was.steps[i])
        and if turns_a_valve(plant, was.steps[i]) {
          turns_a_valve(plant, now.steps[i])
        } else {
          now.steps[i] == was.steps[i] and agree_at(plant, was, now, i)
        }
    }
}

spec fn switches(steps: [Step]) -> [(PartId, Bool)] { steps.map(step => (step.part, step.is_on)) }

fn turns_a_valve(plant: Plant, step: Step) -> Bool {
  not step.is_work and plant.is_a(step.part, :valve)
}

// A step that only confirms a position is left out, since there'd be nothing to click.
pub fn Drill.new(plant: Plant, procedure: Procedure) -> Drill {
  claim result.done == 0 and identical(result.procedure.start, procedure.start)
  claim every step in result.procedure.steps { procedure.steps.has(step) }
  claim every step in procedure.steps { not step.is_work or result.procedure.steps.has(step) }

  // It still ends as the recorded procedure does.
  claim every id: PartId {
    is_on_at(plant, result.procedure, result.procedure.steps.size, id)
      == is_on_at(plant, procedure, procedure.steps.size, id)
  }

  var kept = Procedure { ..procedure, steps: [] }
  for i, step in procedure.steps {
    // The steps that are kept have done all that the first i did.
    invariant every id: PartId {
      is_on_at(plant, kept, kept.steps.size, id) == is_on_at(plant, procedure, i, id)
    }

    if not step.is_work and procedure.lineup_at(plant, i).has(step.part) == step.is_on { continue }
    kept.steps.push(step)
  }

  Drill { procedure: kept }
}

pub fn Drill.lineup(self, plant: Plant) -> Lineup {
  claim every id: PartId { result.has(id) == is_on_at(plant, @procedure, @done, id) }

  @procedure.lineup_at(plant, @done)
}

pub fn Drill.next_step(self) -> Step? { @procedure.steps.get(@done) }

// Returns whether the part was a right one to switch. Up to the next checkpoint, a run of valves
// can be done in any order that still passes, but pumps, dosers and work keep their places.
pub fn Drill.attempt(edit self, plant: Plant, part: PartId) -> Bool {
  claim if result { @done == old @done + 1 } else { identical(self, old self) }
  claim if result { @procedure.steps[old @done].switches(part) }
  claim if result {
    is_reordering(plant, old @procedure, @procedure, old @done, @procedure.steps.size)
  }

  claim every stage in 1..@procedure.steps.size {
    if is_checkpoint(plant, old @procedure, stage) {
      agree_at(plant, old @procedure, @procedure, stage)
    }
  }

  // Nobody is taught an order that fails, or that leaves the plant some other way.
  claim if result { @procedure.review(plant).passes }
  claim agree_at(plant, old @procedure, @procedure, @procedure.steps.size)

  // A mark is only ever used for the lineup that it was given for.
  claim every stage in 0..=@procedure.steps.size {
    if @procedure.mark_at(stage).permit != :no_draining {
      agree_at(plant, old @procedure, @procedure, stage)
    }
  }

  // Nobody is left stuck, since the step that a hint gives is always accepted.
  claim if (old self).next_step() is some(step)
      and step.switches(part)
      and (old @procedure).review(plant).passes {
    result
  }

  if @next_step() is none { return false }
  end = next_checkpoint(plant, @procedure, @done)
  reordered = with_next(plant, @procedure, @done, end, part) else return false
  @procedure = passing_order(plant, reordered, @done + 1, end) else return false
  @done += 1
  true
}

// Returns whether it was the right time to do the work.
pub fn Drill.attempt_work(edit self, plant: Plant) -> Bool {
  claim result
    == ((old self).next_step()?.is_work == true and (old @procedure).review(plant).passes)
  claim identical(@procedure, old @procedure) and @done == old @done + if result { 1 } else { 0 }

  // Nobody is taught to open up a part that isn't isolated.
  claim if result {
    is_isolated(plant, @procedure.lineup_at(plant, @done), @procedure.steps[old @done].part)
  }

  if @next_step()?.is_work != true or not @procedure.review(plant).passes { return false }
  @done += 1
  true
}

// The part that would be opened up now. It's the next work step's, or the last if all are done.
pub fn Drill.part_to_work_on(self) -> PartId? {
  if @procedure.steps[@done..].first_where(step => step.is_work) is some(next) { return next.part }
  @procedure.steps.last_where(step => step.is_work)?.part
}

// A stage that the trainee has to reach just as it was recorded. Either it's meant to drain, or the
// valves turn there from going out to coming back, as when they were shut for a job to be done.
fn is_checkpoint(plant: Plant, procedure: Procedure, stage: Int) -> Bool {
  require 1 <= stage < procedure.steps.size

  procedure.mark_at(stage).permit != :no_draining
    or goes_back(plant, procedure.steps, stage - 1) != goes_back(plant, procedure.steps, stage)
}

// Whether this step puts its valve back as it was when the run of valves began.
fn goes_back(plant: Plant, steps: [Step], position: Int) -> Bool {
  require 0 <= position < steps.size

  if steps[position].is_work { return false }
  earlier = steps[..position]
  start = (earlier.find_last_where(step => not turns_a_valve(plant, step)) else -1) + 1
  earlier[start..].count(step => step.part == steps[position].part) % 2 == 1
}

// It's the last stage if there are no more.
fn next_checkpoint(plant: Plant, procedure: Procedure, done: Int) -> Int {
  require 0 <= done < procedure.steps.size
  claim done < result <= procedure.steps.size
  claim every stage in done + 1..result { not is_checkpoint(plant, procedure, stage) }

  for stage in done + 1..procedure.steps.size {
    if is_checkpoint(plant, procedure, stage) { return stage }
  }

  procedure.steps.size
}

// The procedure with this part's next step coming straight after the first `done`. It's none if
// there's no such step before `end`, or it would have to change places with anything but a valve.
fn with_next(plant: Plant, procedure: Procedure, done: Int, end: Int, part: PartId) -> Procedure? {
  require 0 <= done < end <= procedure.steps.size
  claim if result is some(next) {
    is_reordering(plant, procedure, next, done, end) and next.steps[done].switches(part)
  }

  claim if procedure.steps[done].switches(part) {
    result is some(next) and identical(next, procedure)
  }

  remaining = procedure.steps[done..end]
  ahead = try remaining.find_where(step => step.switches(part))
  if ahead == 0 { return procedure }
  if not remaining[..ahead + 1].all(step => turns_a_valve(plant, step)) { return none }
  next = brought_forward(procedure, done + ahead, done)
  proof moving_a_valve_reorders(plant, procedure, next, done + ahead, done, end)
  next
}

// The marks stay where they were, since they describe stages and not valves.
fn brought_forward(procedure: Procedure, from: Int, to: Int) -> Procedure {
  require 0 <= to <= from < procedure.steps.size
  claim is_moved(procedure, result, from, to)
  claim is_permutation(switches(result.steps), switches(procedure.steps))

  var order = copy procedure.steps
  moved = order.remove(from)
  order.insert(to, moved)
  steps = List.filled_by(order.size, i => Step { ..order[i], mark: procedure.steps[i].mark })
  prove switches(steps) == switches(order)
  Procedure { ..procedure, steps }
}

// An order that passes, and has the same first `done` steps. Doing one valve early can mean that
// the rest have to change their order too.
fn passing_order(plant: Plant, procedure: Procedure, done: Int, end: Int) -> Procedure? {
  require 0 <= done <= end <= procedure.steps.size
  claim if result is some(found) {
    found.review(plant).passes and is_reordering(plant, procedure, found, done, end)
  }

  claim if procedure.review(plant).passes { result is not none }

  if procedure.review(plant).passes { return procedure }
  var tried = Set<List<PartId>>()
  found = try finish_run(plant, procedure, done, end, edit tried)
  if found.review(plant).passes { found } else { none }
}

// Looks for a way through the rest of this run of valves that has no fault.
fn finish_run(
  plant: Plant,
  procedure: Procedure,
  done: Int,
  end: Int,
  edit tried: Set<List<PartId>>,
) -> Procedure? {
  require 0 <= done <= end <= procedure.steps.size
  claim if result is some(found) { is_reordering(plant, procedure, found, done, end) }

  switched = procedure.steps[..done].map(step => step.part).sorted()
  if tried.has(switched) or tried.size == most_tries { return none }
  tried.add(switched)
  if not faults(plant, procedure.lineup_at(plant, done), procedure.mark_at(done)).is_empty() {
    return none
  }

  remaining = procedure.steps[done..end]
  valves = remaining.find_where(step => not turns_a_valve(plant, step)) else remaining.size
  if valves == 0 { return procedure }
  for step in remaining[..valves] {
    next = with_next(plant, procedure, done, end, step.part) else continue
    if finish_run(plant, next, done + 1, end, edit tried) is some(found) { return found }
  }

  none
}
