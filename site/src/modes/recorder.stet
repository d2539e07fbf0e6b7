// Making, renaming and deleting procedures, and recording their steps.
import icons { Icon }
import widgets/dialog
import widgets/menus
import widgets/toasts
import ../navigation
import ../rules/plant { PartId }
import ../rules/procedure { Procedure, departures }
import ../saved
import ../wording
import ../workspace { IconButton }
import ./operate
import ./player

// The procedure that's being recorded.
var recording: Int? = none

pub live is_recording = @recording is not none and @recording == player.procedure?.id

// The next part that's clicked is to be worked on, and not switched.
pub var is_picking_work = false

pub fn toggle() {
  player.pause()
  @is_picking_work = false
  @recording = if @is_recording { none } else { player.procedure?.id }
}

// Nobody should come back to a procedure later, and change it by accident.
task stop_on_leaving {
  run while @recording is not none
    and (navigation.mode != :procedures or player.is_playing or not @is_recording)

  @recording = none
  @is_picking_work = false
}

// Changes the procedure that's open.
pub fn change(make_change: fn(edit Procedure), field: Str? = none) {
  id = player.procedure?.id else return
  saved.change(room => {
    if edit room.procedures.first_where(other => other.id == id) is some(open) {
      make_change(edit open)
    }
  }, field: field)
}

pub fn record(part: PartId) {
  if not @is_recording {
    toasts.show("To add a step, press Record first. To just try things, go to Operate.")
    return
  }

  if saved.plant.is_seized(part) and not @is_picking_work {
    toasts.show(wording.seized(saved.plant, [part]), kind: :warning)
    return
  }

  (plant, stage, is_work) = (saved.plant, player.stage, @is_picking_work)
  change(
    procedure => procedure.record(plant, min(stage, procedure.steps.size), part, is_work: is_work)
  )
  @is_picking_work = false
  player.go_to(stage + 1)
}

fn create(name: Str, start: Map<PartId, Bool>) {
  id = saved.add_procedure(Procedure { id: 0, name, start })
  player.choose(id)
  @recording = id
  @is_picking_work = false
}

fn duplicate(procedure: Procedure) {
  player.choose(saved.add_procedure(Procedure { ..procedure, name: "{procedure.name} (copy)" }))
}

fn delete(procedure: Procedure) {
  saved.change(room => room.procedures.retain(other => other.id != procedure.id))
  player.go_to(0)
  toasts.show("Deleted “{procedure.name}”. Undo brings it back.")
}

pub view NextStep() {
  if not @is_recording { return }

  <p class="muted">
    if @is_picking_work {
      "Click the part to work on at step {player.stage + 1}."
    } else {
      "Click a valve, a pump or a doser to add step {player.stage + 1}."
    }
  </p>
  <button
    class.primary={@is_picking_work}
    aria-pressed={@is_picking_work}
    on.click={@is_picking_work = not @is_picking_work}
  >
    <Icon name={icons.wrench}/>"Add a work step"
  </button>
}

pub view NewButton() {
  var is_asking = false
  var starts_as_operated = false
  live operated = departures(saved.plant, operate.lineup)

  fn ask() {
    player.pause()
    @is_asking = true
    @starts_as_operated = false
  }

  <IconButton label="New procedure" icon={icons.plus} on.click={ask()}/>
  if @is_asking {
    <NameDialog
      title="New procedure"
      accept="Start recording"
      on.name={create(value, if @starts_as_operated { @operated } else { Map() })}
      on.close={@is_asking = false}
    >
      if @operated.is_empty() {
        <p class="muted">
          "It begins from normal running. To begin some other way, set the plant up in Operate first."
        </p>
      } else {
        <label>
          <input type="checkbox" checked={edit @starts_as_operated}/>
          "Begin as I left it in Operate, with {wording.positions(saved.plant, @operated)}"
        </label>
      }
    </NameDialog>
  }
}

pub view ProcedureMenu(procedure: Procedure) {
  // Another tab may delete this procedure, and then some other one is open.
  var renaming: Int? = none

  <menus.Menu class="icon" aria-label="More for this procedure">
    view label() { <Icon name={icons.ellipsis}/> }
    <menus.MenuItem on.click={@renaming = procedure.id}>"Rename…"</menus.MenuItem>
    <menus.MenuItem on.click={duplicate(procedure)}>"Duplicate"</menus.MenuItem>
    <menus.MenuItem on.click={Window.print()}>"Print as a checklist"</menus.MenuItem>
    <menus.MenuItem on.click={delete(procedure)}>"Delete"</menus.MenuItem>
  </menus.Menu>
  if @renaming == procedure.id {
    <NameDialog
      title="Rename the procedure"
      accept="Rename"
      first_name={procedure.name}
      on.name={change(open => open.name = value)}
      on.close={@renaming = none}
    />
  }
}

view NameDialog(
  title: Str,
  accept: Str,
  first_name: Str = "",
  children: view(),
  on.name: Text,
  on.close,
) {
  var name: Text = first_name

  fn submit() {
    if @name.is_blank() { return }
    on.name(@name.trim())
    on.close()
  }

  <dialog.Dialog aria-label={title} on.close={on.close()}>
    <form on.submit={submit()}>
      <h2>{title}</h2>
      <label>"Name" <input autofocus maxlength="80" value={edit @name}/></label>
      children()
      <footer>
        <button type="button" on.click={on.close()}>"Cancel"</button>
        <button class="primary" disabled={@name.is_blank()}>{accept}</button>
      </footer>
    </form>
  </dialog.Dialog>
}
