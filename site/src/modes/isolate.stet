// Lists the valves that isolate a chosen part for repair.
import icons { Icon }
import ../diagram/diagram { Diagram }
import ../diagram/scene { Scene }
import ../navigation
import ../rules/isolation { Cut, isolate }
import ../rules/lineup { normal_running }
import ../rules/part { Part }
import ../rules/plant { PartId, inlet }
import ../rules/shutdown { shutdown, to_stop_first }
import ../saved
import ../wording
import ../workspace { Finding, Workspace }
import ./plan { PlanButton }
import ./player

// An id alone won't do, since after an Undo, or in another room, it can mean some other part.
var picked: (PartId, Part)? = none

live target: PartId? = if @picked is some((id, part)) and saved.plant.parts.get(id) == part {
  id
} else {
  none
}

live answer = @target.map(id => isolate(saved.plant, id))
live title = @target.map(id => saved.plant.parts[id].title()) else ""

live scene = match @answer {
  some(:possible(cut)) => isolated(cut)
  some(:impossible(path)) => Scene { ..normal_scene(), danger_path: path, chosen: @target }
  none => normal_scene()
}

fn normal_scene() -> Scene { Scene.flowing(saved.plant, normal_running(saved.plant), []) }

fn isolated(cut: Cut) -> Scene {
  lineup = shutdown(saved.plant, "", cut).ending(saved.plant)
  Scene {
    ..Scene.flowing(saved.plant, lineup, []),
    marked: cut.valves,
    zone: cut.zone,
    chosen: @target,
  }
}

fn save_as_procedure(cut: Cut) {
  player.choose(saved.add_procedure(shutdown(saved.plant, "Isolate {@title}", cut)))
  navigation.show(:procedures)
}

pub view Isolate() {
  <Workspace>
    view banner() { <Answer/> }
    view drawing() {
      <Diagram
        plant={saved.plant}
        scene={@scene}
        picks_any
        on.pick={@picked = (value, saved.plant.parts[value])}
      />
    }
    view panel() {
      <h2>
        if @target is none { "Isolate a part for repair" } else { "Isolate {@title}" }
      </h2>
      match @answer {
        some(:possible(cut)) => <Instructions cut={cut}/>
        some(:impossible(_)) => <p>
          "There's no valve to close on the path that's outlined in red. It would take a new valve on that path, or draining down."
        </p>
        none => <p>
          "Click any part on the diagram to see which valves cut every drawn path to it."
        </p>
      }
      <p class="muted">
        "One-way valves and stopped pumps aren't trusted to hold, and a path from a drain has to be cut too. The list is only as good as the drawing."
      </p>
    }
  </Workspace>
}

view Answer() {
  match @answer {
    some(:possible(cut)) if cut.valves.is_empty() => <Finding title="Nothing to close.">
      "No drawn path joins it to a pool or a drain."
    </Finding>
    some(:possible(cut)) => <Finding title="Close {wording.tags(saved.plant, cut.valves)}.">
      "That cuts every drawn path to {@title}."
    </Finding>
    some(:impossible(path)) => <Finding tone={:fault} title="No valves can isolate {@title}.">
      {wording.uncut_path(saved.plant, path)}
    </Finding>
    none => <Finding tone={:hint} title="Which part needs repair?">"Click it."</Finding>
  }
}

view Instructions(cut: Cut) {
  live machines = to_stop_first(saved.plant, cut)
  live neighbors = saved.plant.parts.keys().filter(
    id => id != @target
      and cut.zone.has(inlet(id))
      and not cut.valves.has(id)
      and not saved.plant.is_a(id, :tee)
  )

  <PartList class="to-stop" heading="First stop" ids={@machines}/>
  <PartList class="to-close" heading="Close and lock off" ids={cut.valves}/>
  <PartList class="shut-in" heading="Shut in along with it" ids={@neighbors}/>
  if not cut.valves.is_empty() {
    <button class="primary" on.click={save_as_procedure(cut)}>
      <Icon name={icons.list_checks}/>"Save as a procedure"
    </button>
  }
  <PlanButton key={cut.target} cut={cut} name="Repair {@title}"/>
}

view PartList(heading: Str, ids: [PartId], ...section) {
  if ids.is_empty() { return }

  <section ...>
    <h3>{heading}</h3>
    <ul class="list">
      for id in ids {
        part = saved.plant.parts.get(id) else continue
        <li>
          <div>{part.title()}</div>
          if part.is_seized {
            <small>
              <strong class="warning">{wording.stuck_position(part.is_normally_on)}</strong>
            </small>
          } else if part.kind.is_operated() {
            <small class="muted">
              "normally {wording.position(part.kind, part.is_normally_on)}"
            </small>
          }
        </li>
      }
    </ul>
  </section>
}
