// A trainee's attempt to do a procedure from memory.
import ./lineup { Lineup }
import ./plant { PartId, Plant }
import ./procedure { Procedure, Step }

// The first `done` steps are in the order that the trainee did them.
pub type Drill { pub readonly procedure: Procedure, pub readonly done: Int = 0 }

// A step that only confirms a position is left out, since there'd be nothing to click.
pub fn Drill.new(plant: Plant, procedure: Procedure) -> Drill {
  var steps = List<Step>()
  for i, step in procedure.steps {
    if procedure.lineup_at(plant, i).has(step.part) != step.is_on { steps.push(step) }
  }

  Drill { procedure: Procedure { ..procedure, steps } }
}

pub fn Drill.lineup(self, plant: Plant) -> Lineup { @procedure.lineup_at(plant, @done) }

pub fn Drill.next_step(self) -> Step? { @procedure.steps.get(@done) }

// Returns whether the part was a right one to switch. A run of valves can be done in any order
// that still passes, but pumps and dosers keep their places.
pub fn Drill.attempt(edit self, plant: Plant, part: PartId) -> Bool {
  claim if result { @done == old @done + 1 } else { identical(self, old self) }

  remaining = @procedure.steps[@done..]
  ahead = remaining.find_where(step => step.part == part) else return false
  if ahead > 0 and not remaining[..ahead + 1].all(step => plant.is_a(step.part, :valve)) {
    return false
  }

  reordered = brought_forward(@procedure, @done + ahead, @done)
  if not reordered.review(plant).passes { return false }
  @procedure = reordered
  @done += 1
  true
}

// The permits stay where they were, since they describe stages and not valves.
fn brought_forward(procedure: Procedure, from: Int, to: Int) -> Procedure {
  var steps = copy procedure.steps
  moved = steps.remove(from)
  steps.insert(to, moved)
  for i in to..=from { steps[i].permit = procedure.steps[i].permit }
  Procedure { ..procedure, steps }
}
