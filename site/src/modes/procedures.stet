// Plays a procedure on the diagram, a step at a time.
import icons { Icon }
import widgets/menus
import ../diagram/diagram { Diagram }
import ../diagram/scene { Scene }
import ../rules/faults { faults_given }
import ../rules/flow { flow }
import ../rules/lineup { normal_running }
import ../rules/marks { Mark }
import ../rules/procedure { Procedure, Review, Stage }
import ../rules/shutdown { is_out_of_date }
import ../saved
import ../wording
import ../workspace { IconButton, Report, Workspace }
import ./player
import ./recorder
import ./steps { Steps }

live shown = player.review?.stages.get(player.stage) else normal_stage()

live scene = Scene {
  ..Scene.flowing(saved.plant, @shown.lineup, @shown.faults),
  marked: if player.procedure?.steps.get(player.stage - 1) is some(step) {
    [step.part]
  } else {
    []
  },
}

fn normal_stage() -> Stage {
  lineup = normal_running(saved.plant)
  moving = flow(saved.plant, lineup)
  Stage { faults: faults_given(saved.plant, lineup, Mark {}, moving), lineup, moving }
}

pub view Procedures() {
  <Workspace>
    view banner() {
      <Report plant={saved.plant} lineup={@shown.lineup} faults={@shown.faults}/>
    }
    view drawing() {
      <Diagram
        plant={saved.plant}
        scene={@scene}
        picks_any={recorder.is_picking_work}
        on.pick={recorder.record(value)}
      />
    }
    view panel() {
      <div class="row toolbar">
        <Picker/>
        <recorder.NewButton/>
        if player.procedure is some(procedure) { <recorder.ProcedureMenu procedure={procedure}/> }
      </div>
      if player.procedure is some(procedure) and player.review is some(review) {
        <h2 class="paper-only">{procedure.name}</h2>
        <Verdict procedure={procedure} review={review}/>
        <Transport/>
        <recorder.NextStep/>
        <Steps key={procedure.id} procedure={procedure} review={review}/>
      } else {
        <p class="empty">"There are no procedures yet. Press + to record one."</p>
      }
    }
  </Workspace>
}

// A recording has to pass through its draining steps, so it hasn't failed yet.
fn is_unfinished(procedure: Procedure, review: Review) -> Bool {
  review.stops_short() and recorder.is_recording and player.procedure?.id == procedure.id
}

view Verdict(procedure: Procedure, review: Review) {
  if procedure.isolates is some(target) and is_out_of_date(saved.plant, procedure) {
    <p class="alert verdict danger">{wording.out_of_date(saved.plant, target)}</p>
    if review.passes { return }
  }
  if is_unfinished(procedure, review) {
    <p class="alert verdict">{wording.unfinished(saved.plant, review)}</p>
    return
  }
  <p
    class="alert verdict"
    class.success={review.passes and not procedure.steps.is_empty()}
    class.danger={not review.passes}
  >
    {wording.verdict(saved.plant, review)}
  </p>
}

pub view Picker() {
  open = player.procedure else return

  <menus.Select class="picker" aria-label="Procedure">
    view label() { <span>{open.name}</span> }
    for procedure in saved.procedures {
      <menus.Option selected={procedure.id == open.id} on.click={player.choose(procedure.id)}>
        <span>{procedure.name}</span>
        <Badge procedure={procedure}/>
      </menus.Option>
    }
  </menus.Select>
}

view Badge(procedure: Procedure) {
  review = procedure.review(saved.plant)

  if is_unfinished(procedure, review) {
    <span class="badge">"unfinished"</span>
  } else if not review.passes {
    <span class="badge danger">"fails"</span>
  } else if is_out_of_date(saved.plant, procedure) {
    <span class="badge danger">"out of date"</span>
  } else if procedure.steps.is_empty() {
    <span class="badge">"empty"</span>
  } else {
    <span class="badge success">"passes"</span>
  }
}

view Transport() {
  <div class="row toolbar">
    <IconButton
      label="Previous step"
      icon={icons.chevron_left}
      disabled={player.stage == 0}
      on.click={player.go_to(player.stage - 1)}
    />
    <button
      class="primary play"
      disabled={player.last_stage == 0}
      on.click={if player.is_playing { player.pause() } else { player.play() }}
    >
      if player.is_playing {
        <Icon name={icons.pause}/>"Pause"
      } else {
        <Icon name={icons.play}/>"Play"
      }
    </button>
    <IconButton
      label="Next step"
      icon={icons.chevron_right}
      disabled={player.stage == player.last_stage}
      on.click={player.go_to(player.stage + 1)}
    />
    <button class.danger={recorder.is_recording} on.click={recorder.toggle()}>
      if recorder.is_recording {
        <Icon name={icons.square}/>"Finish"
      } else {
        <Icon name={icons.circle_dot}/>"Record"
      }
    </button>
  </div>
}
