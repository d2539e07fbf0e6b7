// A trainee does a procedure from memory, and sees what each wrong click would have done.
import icons { Icon }
import ../diagram/diagram { Diagram }
import ../diagram/scene { Scene }
import ../rules/drill { Drill }
import ../rules/faults { Fault, faults }
import ../rules/lineup { normal_running, switched }
import ../rules/marks { Mark }
import ../rules/plant { PartId }
import ../rules/shutdown { is_out_of_date }
import ../rules/work { find_hazard }
import ../saved
import ../wording
import ../workspace { Finding, Report, Workspace }
import ./player
import ./procedures { Picker }

type Slip = switch(PartId) | work(PartId) | force(PartId)

// `slip` is a wrong click that's still showing.
data Score { slips: Int = 0, hints: Int = 0, slip: Slip? = none, is_hinting: Bool = false }

var under_way: Drill? = none
var score = Score {}

live drill = if @under_way is none { fresh_drill() } else { @under_way }
live reached = @drill?.lineup(saved.plant) else normal_running(saved.plant)

live lineup = if @score.slip is some(:switch(id)) {
  switched(saved.plant, @reached, id, not @reached.has(id))
} else {
  @reached
}

live mark = @drill.map(it => it.procedure.mark_at(it.done)) else Mark {}

live slip_fault: Fault? = match @score.slip {
  some(:work(id)) => find_hazard(saved.plant, @lineup, id).map(hazard => Fault.not_isolated(hazard))
  some(:force(id)) => Fault.seized_valve(id)
  some(:switch(_)) | none => none
}

live found = faults(saved.plant, @lineup, @mark)
  + if @slip_fault is some(fault) { [fault] } else { [] }

live hint = if @score.is_hinting { @drill?.next_step() } else { none }

live scene = Scene {
  ..Scene.flowing(saved.plant, @lineup, @found),
  chosen: if @score.slip is some(:switch(id) | :work(id)) { id } else { none },
  marked: if @hint is some(step) { [step.part] } else { [] },
}

task follow_changes {
  restart on player.procedure, saved.plant

  start_over()
}

fn start_over() {
  @score = Score {}
  @under_way = none
}

// Nobody should learn a procedure that fails, or an isolation that no longer isolates.
fn fresh_drill() -> Drill? {
  procedure = try player.procedure
  if player.review?.passes != true or is_out_of_date(saved.plant, procedure) { return none }
  fresh = Drill(saved.plant, procedure)
  if fresh.next_step() is none { none } else { fresh }
}

// Any click takes back the slip that's showing, and a click on that same part does no more. But a
// seized valve hasn't moved, so each click on it is another slip.
fn attempt(id: PartId) {
  var tried = copy (@drill else return)
  if tried.next_step() is none or @score.slip.take() == Slip.switch(id) { return }
  if saved.plant.is_seized(id) {
    slip_up(:force(id))
  } else if tried.attempt(saved.plant, id) {
    go_on(tried)
  } else {
    slip_up(:switch(id))
  }
}

fn attempt_work(id: PartId) {
  var tried = copy (@drill else return)
  if tried.attempt_work(saved.plant) { go_on(tried) } else { slip_up(:work(id)) }
}

fn go_on(advanced: Drill) {
  @under_way = advanced
  @score = Score { ..@score, slip: none, is_hinting: false }
}

fn slip_up(slip: Slip) { @score = Score { ..@score, slip, slips: @score.slips + 1 } }

fn give_hint() {
  @score = Score { ..@score, slip: none, is_hinting: true, hints: @score.hints + 1 }
}

pub view Practice() {
  <Workspace>
    view banner() {
      if @score.slip is not none and @found.is_empty() {
        <Finding tone={:caution} title="Not that one.">
          "It causes no fault, but it isn't next."
        </Finding>
      } else {
        <Report plant={saved.plant} lineup={@lineup} faults={@found}/>
      }
    }
    view drawing() {
      <Diagram plant={saved.plant} scene={@scene} on.pick={attempt(value)}/>
    }
    view panel() {
      <div class="row toolbar"><Picker/></div>
      if @drill is some(drill) {
        <Progress drill={drill}/>
      } else {
        <p class="empty">
          "Choose a procedure that passes and has steps to do. They're recorded and mended in Procedures."
        </p>
      }
    }
  </Workspace>
}

view Progress(drill: Drill) {
  total = drill.procedure.steps.size

  <progress aria-label="Progress" max={total} value={drill.done}></progress>
  <dl class="score">
    <div><dt>"Steps"</dt><dd>"{drill.done} of {total}"</dd></div>
    <div><dt>"Slips"</dt><dd>"{@score.slips}"</dd></div>
    <div><dt>"Hints"</dt><dd>"{@score.hints}"</dd></div>
  </dl>
  <div class="prompt" role="status"><Prompt is_finished={drill.done == total}/></div>
  if drill.part_to_work_on() is some(id) {
    <button disabled={drill.done == total} on.click={attempt_work(id)}>
      <Icon name={icons.wrench}/>"Do the work"
    </button>
  }
  <div class="row toolbar">
    <button disabled={drill.done == total or @score.is_hinting} on.click={give_hint()}>
      <Icon name={icons.lightbulb}/>"Hint"
    </button>
    <button on.click={start_over()}>"Start over"</button>
    if @score.slip is not none {
      <button class="primary" on.click={@score.slip = none}>"Take it back"</button>
    }
  </div>
  <ol class="done" reversed>
    for step in drill.procedure.steps[..drill.done].reversed() {
      <li>
        <span>{wording.step_title(saved.plant, step)}</span>
        if not step.note.is_empty() { <small class="muted">{step.note}</small> }
      </li>
    }
  </ol>
}

view Prompt(is_finished: Bool) {
  if is_finished and @score.slips + @score.hints == 0 {
    <p class="alert success">"A clean run, with no slips and no hints."</p>
  } else if is_finished {
    <p class="alert success">"Finished. Now try for a run with no slips or hints."</p>
  } else if @score.slip is some(:work(id)) {
    <p class="alert danger">"Work on {wording.tag(saved.plant, id)} isn't next."</p>
  } else if @score.slip is some(:force(id)) {
    <p class="alert danger">{wording.seized(saved.plant, [id])}</p>
  } else if @score.slip is some(:switch(id)) {
    <p class="alert danger">
      "“{wording.instruction(saved.plant, id, @lineup.has(id))}” isn't next. The diagram shows what it would do."
    </p>
  } else if @hint is some(step) {
    <p class="alert warning">"{wording.step_title(saved.plant, step)}."</p>
  } else {
    <p class="alert">"What comes next? Click it on the diagram."</p>
  }
}
