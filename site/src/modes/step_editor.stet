// The controls for the step that's showing.
import icons
import ../rules/marks { Mark }
import ../rules/meant { replacement_for }
import ../rules/procedure { Stage, Step }
import ../saved
import ../wording
import ../workspace { IconButton, LiveField }
import ./player
import ./recorder

fn change_step(id: Int, make_change: fn(edit Step), field: Str? = none) {
  recorder.change(procedure => {
    if edit procedure.steps.first_where(step => step.id == id) is some(step) {
      make_change(edit step)
    }
  }, field: field)
}

fn allow_draining() {
  (plant, stage) = (saved.plant, player.stage)
  recorder.change(procedure => procedure.allow_draining(plant, stage))
}

fn remove(id: Int) {
  recorder.change(procedure => procedure.steps.retain(step => step.id != id))
}

pub view StepEditor(procedure_id: Int, step: Step, stage: Stage) {
  <div class="stack step-editor">
    if stage.faults.any(fault => fault is :draining(_)) {
      if replacement_for(saved.plant, stage.lineup, step.mark) is some(meant) {
        <button on.click={allow_draining()}>
          "It's meant: {wording.permit(saved.plant, meant.permit)}"
        </button>
      }
    } else if step.mark.permit != :no_draining {
      <button on.click={change_step(step.id, it => it.mark = Mark {})}>
        "Don't allow draining at this step"
      </button>
    }
    <div class="row toolbar">
      <LiveField
        aria-label="Note"
        placeholder="Add a note to step {player.stage}"
        maxlength="200"
        text={step.note}
        on.type={change_step(
          step.id,
          it => it.note = value.trim(),
          field: "note {procedure_id} {step.id}",
        )}
      />
      <IconButton label="Remove this step" icon={icons.trash_2} on.click={remove(step.id)}/>
    </div>
  </div>
}
