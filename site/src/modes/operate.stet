// Free play, in which nothing is recorded.
import icons { Icon }
import widgets/toasts
import ../navigation
import ../rules/marks { Mark }
import ../rules/meant { replacement_for }
import ./player
import ../diagram/diagram { Diagram }
import ../diagram/scene { Scene }
import ../rules/faults { faults }
import ../rules/plant { PartId }
import ../rules/procedure { departures }
import ../rules/lineup { lineup_with, switched }
import ../saved
import ../wording
import ../workspace { Report, Workspace }

var changes = Map<PartId, Bool>()
var mark = Mark {}

// The drawing that those are about.
var drawing = saved.plant

pub live lineup = lineup_with(saved.plant, @changes)
live found = faults(saved.plant, @lineup, @mark)
live replacement = replacement_for(saved.plant, @lineup, @mark)
live moved = departures(saved.plant, @lineup)

// After an Undo, or in another room, an id can mean some other part. So a switch is kept only for
// as long as its part stays just as it was.
task follow_changes {
  restart on saved.plant

  (was, now) = (replace(edit @drawing, saved.plant), saved.plant)
  @changes.retain((id, _) => was.parts.get(id) == now.parts.get(id))
  @mark = Mark {}
}

fn switch(id: PartId) {
  if saved.plant.is_seized(id) {
    toasts.show(wording.seized(saved.plant, [id]), kind: :warning)
    return
  }

  next = switched(saved.plant, @lineup, id, not @lineup.has(id))
  if not @mark.carries_on(saved.plant, @lineup, next) { @mark = Mark {} }
  @changes = departures(saved.plant, next)
}

pub fn reset() {
  @changes = Map()
  @mark = Mark {}
}

pub view Operate() {
  live scene = Scene.flowing(saved.plant, @lineup, @found)

  <Workspace>
    view banner() {
      <Report plant={saved.plant} lineup={@lineup} faults={@found}/>
    }
    view drawing() {
      <Diagram plant={saved.plant} scene={@scene} on.pick={switch(value)}/>
    }
    view panel() {
      <hgroup>
        <h2>"Try anything"</h2>
        <p>
          "Click a valve, a pump or a doser, and see where the water goes. Nothing is recorded, and nothing can break."
        </p>
      </hgroup>
      if @found.any(fault => fault is :draining(_)) and @replacement is some(meant) {
        <button on.click={@mark = meant}>
          "It's meant: {wording.permit(saved.plant, meant.permit)}"
        </button>
      }
      <h3>"Changed from normal running"</h3>
      if @moved.is_empty() { <p class="muted">"Everything is in its normal position."</p> }
      <ul class="list moved">
        for id, is_on in @moved {
          part = saved.plant.parts.get(id) else continue
          <li>
            <div>{part.title()}</div>
            <span class="badge" class.success={is_on}>{wording.position(part.kind, is_on)}</span>
          </li>
        }
      </ul>
      <button disabled={@moved.is_empty()} on.click={reset()}>"Back to normal running"</button>
      <Invitation/>
    }
  </Workspace>
}

view Invitation() {
  first = saved.procedures.first_where(
    procedure => not procedure.steps.is_empty() and procedure.review(saved.plant).passes
  ) else return

  fn watch(id: Int) {
    player.choose(id)
    player.play()
    navigation.show(:procedures)
  }

  <section class="card stack invitation">
    <h3>"New to this plant room?"</h3>
    <p class="muted">"See “{first.name}” done on the diagram, one valve at a time."</p>
    <button class="primary" on.click={watch(first.id)}><Icon name={icons.play}/>"Watch it"</button>
  </section>
}
