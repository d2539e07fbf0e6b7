// A trainee's attempt to do a procedure from memory.
import ./faults { faults }
import ./lineup { Lineup }
import ./plant { PartId, Plant }
import ./procedure { Procedure, Step }

// How many lineups one click may try. That's all there are in a run of eight valves, and each
// further valve would double the wait.
const most_tries = 128

// The first `done` steps are in the order that the trainee did them.
pub type Drill { pub readonly procedure: Procedure, pub readonly done: Int = 0 }

// A step that only confirms a position is left out, since there'd be nothing to click.
pub fn Drill.new(plant: Plant, procedure: Procedure) -> Drill {
  var steps = List<Step>()
  for i, step in procedure.steps {
    if procedure.lineup_at(plant, i).has(step.part) != step.is_on { steps.push(step) }
  }

  Drill { procedure: Procedure { ..procedure, steps } }
}

pub fn Drill.lineup(self, plant: Plant) -> Lineup { @procedure.lineup_at(plant, @done) }

pub fn Drill.next_step(self) -> Step? { @procedure.steps.get(@done) }

// Returns whether the part was a right one to switch. A run of valves can be done in any order
// that still passes, but pumps and dosers keep their places.
pub fn Drill.attempt(edit self, plant: Plant, part: PartId) -> Bool {
  claim if result { @done == old @done + 1 } else { identical(self, old self) }

  reordered = with_next(plant, @procedure, @done, part) else return false
  @procedure = passing_order(plant, reordered, @done + 1) else return false
  @done += 1
  true
}

// The procedure with this part's next step coming straight after the first `done`. It's none if
// there's no such step, or it would have to change places with anything but a valve.
fn with_next(plant: Plant, procedure: Procedure, done: Int, part: PartId) -> Procedure? {
  remaining = procedure.steps[done..]
  ahead = try remaining.find_where(step => step.part == part)
  if ahead == 0 { return procedure }
  if not remaining[..ahead + 1].all(step => plant.is_a(step.part, :valve)) { return none }
  brought_forward(procedure, done + ahead, done)
}

// The permits stay where they were, since they describe stages and not valves.
fn brought_forward(procedure: Procedure, from: Int, to: Int) -> Procedure {
  var steps = copy procedure.steps
  moved = steps.remove(from)
  steps.insert(to, moved)
  for i in to..=from { steps[i].permit = procedure.steps[i].permit }
  Procedure { ..procedure, steps }
}

// An order that passes, and has the same first `done` steps. Doing one valve early can mean that
// the rest have to change their order too.
fn passing_order(plant: Plant, procedure: Procedure, done: Int) -> Procedure? {
  if procedure.review(plant).passes { return procedure }
  var tried = Set<List<PartId>>()
  found = try finish_run(plant, procedure, done, edit tried)
  if found.review(plant).passes { found } else { none }
}

// Looks for a way through the rest of this run of valves that has no fault.
fn finish_run(
  plant: Plant,
  procedure: Procedure,
  done: Int,
  edit tried: Set<List<PartId>>,
) -> Procedure? {
  switched = procedure.steps[..done].map(step => step.part).sorted()
  if tried.has(switched) or tried.size == most_tries { return none }
  tried.add(switched)
  if not faults(plant, procedure.lineup_at(plant, done), procedure.permit_at(done)).is_empty() {
    return none
  }

  remaining = procedure.steps[done..]
  valves = remaining.find_where(step => not plant.is_a(step.part, :valve)) else remaining.size
  if valves == 0 { return procedure }
  for step in remaining[..valves] {
    next = with_next(plant, procedure, done, step.part) else continue
    if finish_run(plant, next, done + 1, edit tried) is some(found) { return found }
  }

  none
}
