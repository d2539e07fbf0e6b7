// Where a supervisor draws the pipework.
import icons { Icon }
import ../diagram/routing { unit }
import ../diagram/symbols { Symbol }
import ../rules/part { Kind, Part }
import ../rules/plant { PartId, Plant, Refusal }
import ../saved
import ../wording
import ../workspace { Finding, LiveField, Workspace }
import ./drafting
import ./drafting_sheet { DraftingSheet }

// The pipes that are drawn over a part.
live hemmed_in = drafting.routes.filter(route => not route.crossed.is_empty())

pub view Draw() {
  // Nothing is still in the hand from the last visit.
  task start_afresh { drafting.cancel() }

  <Workspace>
    view banner() { <Advice/> }
    view drawing() { <DraftingSheet/> }
    view panel() {
      <Palette/>
      if drafting.selected_part is some(id) {
        <Inspector key={id} id={id} part={saved.plant.parts[id]}/>
      } else if drafting.selected_pipe is some(pipe) {
        <h2>"Pipe from {wording.ends(saved.plant, pipe)}"</h2>
        <RemoveButton/>
      } else {
        <p class="muted">
          "Click a part or a pipe to change it. The diagram shows normal running, and every procedure is checked against the drawing as it stands."
        </p>
      }
      <Crossings/>
    }
  </Workspace>
}

view Palette() {
  // A press that comes from the keyboard has no clicks.
  fn choose(kind: Kind, event: PointerEvent) {
    if event.click_count == 0 { drafting.place_anywhere(kind) } else { drafting.pick_up(kind) }
  }

  <h2>"Add a part"</h2>
  <div class="kinds">
    for kind in Kind.all {
      half = max(kind.reach, 1) * unit + 4
      <button
        class="plain"
        aria-pressed={drafting.hand == :placing(kind)}
        on.click={choose(kind, event)}
      >
        <svg viewBox="{-half} {-half} {2 * half} {2 * half}" aria-hidden="true">
          <Symbol kind={kind}/>
        </svg>
        {kind.label}
      </button>
    }
  </div>
}

view Advice() {
  live loose = saved.plant.parts.keys()
    .filter(id => saved.plant.ports(id).any(port => not saved.plant.is_piped(port)))

  match drafting.hand {
    :placing(_) => <Finding tone={:hint} title="Click where it goes.">
      "Put it on a pipe to cut it in."
    </Finding>
    :piping(_) => <Finding tone={:hint} title="Click the dot where the pipe ends.">
      "Click the first again to give up."
    </Finding>
    else => <Finding tone={:hint} title="Drag a part to move it.">
      "To lay a pipe, click the colored dot at each end."
    </Finding>
  }
  if not @loose.is_empty() {
    <Finding tone={:caution} title="Not fully piped: {wording.tags(saved.plant, @loose)}.">
      "An end with no pipe counts as capped."
    </Finding>
  }
  if @hemmed_in.first() is some(route) {
    <Finding tone={:caution} title="No way round.">
      {wording.crossing(saved.plant, route.pipe, route.crossed)}
      if @hemmed_in.size > 1 { " The panel lists {@hemmed_in.size - 1} more." }
    </Finding>
  }
}

// The banner has room for only one of these.
view Crossings() {
  if @hemmed_in.is_empty() { return }

  <section class="crossings">
    <h3>"Pipes with no way round"</h3>
    <p class="muted">
      "A trainee would see water run through the part that's crossed. Move or turn a part to make room."
    </p>
    <ul class="list">
      for route in @hemmed_in {
        <li>{wording.crossing(saved.plant, route.pipe, route.crossed)}</li>
      }
    </ul>
  </section>
}

view Inspector(id: PartId, part: Part) {
  var problem = ""
  var tag_before: Text = part.tag

  fn set(field: Str?, make_change: fn(edit Plant) fails Refusal) {
    saved.change(room => make_change(edit room.plant), field: field) catch refusal {
      @problem = refusal.message
    }
  }

  // A tag that's refused leaves the one that the part had, and not whatever was typed on the way.
  fn retag(tag: Str) {
    fallback = copy @tag_before
    @problem = ""
    set("tag {id}", plant => plant.set_tag(id, tag))
    if not @problem.is_empty() { set("tag {id}", plant => plant.set_tag(id, fallback)) }
  }

  <h2>{part.kind.label}</h2>
  <div class="naming">
    <label>
      "Tag"
      <LiveField
        maxlength="16"
        text={part.tag}
        on.type={retag(value)}
        on.focusin={@tag_before = part.tag}
        on.focusout={@problem = ""}
      />
    </label>
    <label>
      "What it's for"
      <LiveField
        maxlength="24"
        text={part.name}
        on.type={set("name {id}", plant => plant.set_name(id, value))}
      />
    </label>
  </div>
  if not @problem.is_empty() { <p class="danger" role="alert">{@problem}</p> }
  if part.kind.is_operated() {
    <label>
      <input
        type="checkbox"
        role="switch"
        checked={part.is_normally_on}
        on.change={set(none, plant => plant.set_normally_on(id, checked))}
      />
      "Normally {wording.position(part.kind, true)}"
    </label>
  }
  if part.kind == :valve {
    <label>
      <input
        type="checkbox"
        role="switch"
        checked={part.is_seized}
        on.change={set(none, plant => plant.set_seized(id, checked))}
      />
      "Seized"
    </label>
  }
  <div class="row toolbar">
    if part.kind != :tee {
      <button on.click={drafting.turn()}><Icon name={icons.rotate_cw}/>"Turn"</button>
    }
    if part.kind.has_outlet() {
      <button on.click={drafting.flip()}><Icon name={icons.arrow_left_right}/>"Reverse"</button>
    }
    <RemoveButton/>
  </div>
}

view RemoveButton() {
  <button on.click={drafting.remove()}><Icon name={icons.trash_2}/>"Remove"</button>
}
