// The form that a procedure has in a saved room. Files that people have kept are in this form, so
// its fields keep their names and their order.
import ./marks { Mark, Permit, Scope }
import ./plant { PartId, Plant }
import ./procedure { Procedure, Step }

// `permit` and `scope` are the two halves of the step's mark. A step that has no mark is saved with
// no scope. An older page saved no scopes at all.
pub data SavedStep {
  id: Int,
  part: PartId,
  is_on: Bool,
  permit: Permit = :no_draining,
  note: Text = "",
  scope: Scope? = none,
  is_work: Bool = false,
}

pub data SavedProcedure {
  id: Int,
  name: Text,
  start: Map<PartId, Bool> = Map(),
  steps: List<SavedStep> = [],
  isolates: PartId? = none,
}

pub fn SavedProcedure.new(procedure: Procedure) -> SavedProcedure {
  SavedProcedure {
    id: procedure.id,
    name: procedure.name,
    start: procedure.start,
    steps: procedure.steps.map(step => SavedStep(step)),
    isolates: procedure.isolates,
  }
}

fn SavedStep.new(step: Step) -> SavedStep {
  claim result.opened() == step and not result.is_older()

  SavedStep {
    id: step.id,
    part: step.part,
    is_on: step.is_on,
    permit: step.mark.permit,
    note: step.note,
    scope: if step.mark == Mark {} { none } else { step.mark.scope },
    is_work: step.is_work,
  }
}

// A mark that an older page saved takes the pools and valves of its own step.
pub fn SavedProcedure.opened(self, plant: Plant) -> Procedure {
  // A mark that has its scope keeps it.
  claim result.steps.size == @steps.size
  claim every i, step in @steps {
    if step.scope is some(scope) {
      result.steps[i] == Step { ..step.opened(), mark: Mark { permit: step.permit, scope } }
    }
  }

  var procedure = Procedure {
    id: @id,
    name: @name,
    start: @start,
    steps: @steps.map(step => step.opened()),
    isolates: @isolates,
  }

  for i, step in @steps {
    if not step.is_older() { continue }
    procedure.steps[i].mark = step.permit.given_at(plant, procedure.lineup_at(plant, i + 1))
  }

  procedure
}

fn SavedStep.opened(self) -> Step {
  mark = Mark { permit: @permit, scope: @scope else Scope {} }
  Step { id: @id, part: @part, is_on: @is_on, mark, note: @note, is_work: @is_work }
}

fn SavedStep.is_older(self) -> Bool { @permit != :no_draining and @scope is none }
