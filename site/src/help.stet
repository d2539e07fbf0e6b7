// Help, which explains the faults, repairs and seized valves, and then gives the keys.
import widgets/dialog

var is_helping = false

pub fn show() { @is_helping = true }

pub view Help(key_list: view()) {
  if not @is_helping { return }

  <dialog.Dialog class="help" aria-label="How it works" on.close={@is_helping = false}>
    <div class="stack">
      <div class="row">
        <h2>"What's checked after each click"</h2>
        <button class="end" on.click={@is_helping = false}>"Close"</button>
      </div>
      <p>
        <strong>"Blocked pump. "</strong>
        "A pump is running, and no water is getting through it from a pool to a pool or a drain."
      </p>
      <p><strong>"Dosing without flow. "</strong>"A doser is running in still water."</p>
      <p>
        <strong>"Unintended draining. "</strong>
        "A pool has an open path to a drain, even by way of another pool, and nobody has said that it's meant. Saying so covers only the pools that could drain then, and “draining the pool” covers only the valves that were open. Pools drain by gravity, even through a stopped pump."
      </p>
      <p>
        <strong>"Dirty water to the pool. "</strong>
        "A filter is being washed, and its water reaches a pool, or the pump that feeds it also sends unfiltered water to one. A filter is being washed while water goes backward through it, or forward when it's meant to be rinsing. Saying that it's meant never excuses this, so “It's meant” isn't offered where it would clear the warning. But the page knows of a rinse only by its mark. If that mark is replaced while there's no such warning, the rinse ends, and from then on the filter's water counts as clean."
      </p>
      <p>"A procedure passes if it has no fault at any step, and ends with no pool draining."</p>
      <h2>"Repairs"</h2>
      <p>
        <strong>"Work steps. "</strong>
        "While recording, press “Add a work step” and click any part. The step switches nothing. If it passes, it lists what to lock off. In Practice, press “Do the work” when it's next."
      </p>
      <p>
        <strong>"Not isolated. "</strong>
        "At a work step, the closed valves leave a drawn path between the part and another pool or a drain, or a pump or a doser that they shut in with it is running. A valve can't isolate itself, and saying that it's meant never excuses this."
      </p>
      <p>
        <strong>"Plans. "</strong>
        "In Isolate, “Plan the repair” lays out any changeover to a bypass or a standby, the isolation, the work and the way back to normal running. It uses the fewest switches, up to four, that keep the pools running: the plan passes, each normally filtered pool but the part stays filtered, and no pool's water reaches another unless it normally does. If it finds none, it names the pools that go unfiltered."
      </p>
      <h2>"Seized valves"</h2>
      <p>
        <strong>"The flag. "</strong>
        "In Draw, click a valve and turn on “Seized”. It's then stuck in its normal position, and marked with a cross in every tab. Clicking it switches nothing, and in Practice that's a slip. It can be worked on like any part, so turn the flag off yourself once it's mended."
      </p>
      <p>
        <strong>"Seized valve. "</strong>
        "A step, or a procedure's start, asks for a seized valve's other position. The valve stays put, and saying that it's meant never excuses this."
      </p>
      <p>
        <strong>"Isolating. "</strong>
        "Nobody can close a valve that's seized open, so the list goes on to the valves beyond it. One that's seized shut stays on the list, since it still needs a lock, and its step says that it's seized. A changeover never opens one."
      </p>
      <p class="muted">
        "The page shows where water goes, and not how fast or at what pressure. It knows only what's on the drawing."
      </p>
      <h2>"Keys"</h2>
      <p>"Tab reaches each part, and Enter clicks it. In Draw, the arrow keys move it."</p>
      key_list()
    </div>
  </dialog.Dialog>
}
