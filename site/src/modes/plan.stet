// Shows the plan for a repair, which can be saved as a procedure.
import icons { Icon }
import widgets/dialog
import ../navigation
import ../rules/isolation { Cut }
import ../rules/repair { plan_repair }
import ../saved
import ../wording
import ./player
import ./steps { LockOff }

// The search can take a moment, so it waits until it's asked for.
pub view PlanButton(cut: Cut, name: Str) {
  var is_open = false

  <button on.click={@is_open = true}><Icon name={icons.wrench}/>"Plan the repair"</button>
  if @is_open {
    <PlanDialog cut={cut} name={name} on.close={@is_open = false}/>
  }
}

view PlanDialog(cut: Cut, name: Str, on.close) {
  live plan = plan_repair(saved.plant, name, cut)

  fn save() {
    player.choose(saved.add_procedure(@plan.procedure))
    navigation.show(:procedures)
  }

  <dialog.Dialog class="plan" aria-label={name} on.close={on.close()}>
    <div class="stack">
      <div class="row">
        <h2>{name}</h2>
        <button class="end" on.click={on.close()}>"Close"</button>
      </div>
      if wording.plan_outcome(saved.plant, @plan) is some(outcome) {
        <p class="alert outcome {if @plan.keeps_running() { "success" } else { "warning" }}">
          {outcome}
        </p>
      }
      <p class="alert verdict {if @plan.review.passes { "success" } else { "danger" }}">
        {wording.verdict(saved.plant, @plan.review)}
      </p>
      <ol class="plan-steps">
        for i, step in @plan.procedure.steps {
          after = @plan.review.stages[i + 1]
          <li>
            <span class="instruction">{wording.step_title(saved.plant, step)}</span>
            <LockOff step={step} after={after}/>
            for position, fault in after.faults key position {
              <small class="danger">{wording.fault_title(fault)}</small>
            }
          </li>
        }
      </ol>
      <button class="primary" on.click={save()}>
        <Icon name={icons.list_checks}/>"Save the plan"
      </button>
    </div>
  </dialog.Dialog>
}
