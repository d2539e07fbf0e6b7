// The open procedure's steps, each with what was found after it.
import icons { Icon }
import extra/sortable { Sortable }
import ../rules/faults { Fault }
import ../rules/procedure { Procedure, Review, Stage, Step }
import ../rules/work { to_lock_off }
import ../saved
import ../wording
import ./player
import ./recorder
import ./step_editor { StepEditor }

fn reorder(move: sortable.Move<Int>) {
  recorder.change(procedure => move.apply(edit procedure.steps, step => step.id))
  player.go_to(move.to.index + 1)
}

pub view Steps(procedure: Procedure, review: Review) {
  task keep_in_view {
    restart on player.stage

    if Window.matches_media("(min-width: 861px)") {
      Window.scroll_into_view("stage-{player.stage}")
    }
  }

  <div class="steps">
    <Row stage={0} title={wording.start(saved.plant, procedure)} faults={review.stages[0].faults}/>
    <Sortable
      label="Steps"
      items={procedure.steps}
      id={step => step.id}
      name={step => wording.step_title(saved.plant, step)}
      by_handle_only
      on.move={reorder(value)}
    >
      view row(step) {
        stage = (procedure.steps.find_where(other => other.id == step.id) else return) + 1
        <StepRow step={step} stage={stage} after={review.stages[stage]}/>
      }
    </Sortable>
    if not procedure.steps.is_empty() {
      <p class="muted ending">{wording.ending(saved.plant, procedure)}</p>
    }
  </div>
  if procedure.steps.get(player.stage - 1) is some(step) and not player.is_playing {
    <StepEditor
      key={step.id}
      procedure_id={procedure.id}
      step={step}
      stage={review.stages[player.stage]}
    />
  }
}

view StepRow(step: Step, stage: Int, after: Stage) {
  <Row stage={stage} title={wording.step_title(saved.plant, step)} faults={after.faults}>
    <LockOff step={step} after={after}/>
    if step.mark.permit != :no_draining {
      <small class="warning">"Meant to be {wording.permit(saved.plant, step.mark.permit)}"</small>
    }
    if not step.note.is_empty() { <small class="muted">{step.note}</small> }
  </Row>
}

pub view LockOff(step: Step, after: Stage) {
  if not step.is_work or not after.faults.is_empty() { return }

  <small class="lock-off">
    {wording.lock_off(saved.plant, to_lock_off(saved.plant, after.lineup, step.part))}
  </small>
}

view Row(stage: Int, title: Str, faults: [Fault], children: view()) {
  <button
    id="stage-{stage}"
    class="plain stage"
    class.failed={not faults.is_empty()}
    aria-current={if stage == player.stage { "step" } else { none }}
    on.click={player.go_to(stage)}
  >
    <span class="count">
      if stage == 0 { <Icon name={icons.flag}/> } else { "{stage}" }
    </span>
    <span class="words">
      <span class="instruction">{title}</span>
      children()
      for i, fault in faults key i { <small class="danger">{wording.fault_title(fault)}</small> }
    </span>
    <Icon class="result" name={if faults.is_empty() { icons.check } else { icons.triangle_alert }}/>
  </button>
}
