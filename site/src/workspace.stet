// The frame that each of the page's modes fills in, and the report that several of them give.
import icons { Icon }
import ./diagram/diagram { Legend }
import ./rules/faults { Fault }
import ./rules/lineup { Lineup }
import ./rules/plant { Plant }
import ./wording

pub view Workspace(banner: view(), drawing: view(), panel: view()) {
  <section class="board" aria-label="Diagram">
    <div class="banner dark">banner()</div>
    drawing()
    <Legend/>
  </section>
  <aside class="panel">panel()</aside>
}

// Says what's wrong with a lineup, or else what the water is doing.
pub view Report(plant: Plant, lineup: Lineup, faults: [Fault]) {
  <div class="report" role="status">
    for i, fault in faults key i {
      <p class="finding fault">
        <Icon name={icons.triangle_alert}/>
        <span>
          <strong>"{wording.fault_title(fault)}. "</strong>
          {wording.fault_detail(plant, lineup, fault)}
        </span>
      </p>
    }
    if faults.is_empty() {
      <p class="finding">
        <Icon name={icons.circle_check}/>
        <span><strong>"No faults. "</strong>{wording.flow_summary(plant, lineup)}</span>
      </p>
    }
  </div>
}

pub view IconButton(label: Str, icon: icons.Drawing, ...button) {
  <button type="button" class="icon" aria-label={label} data-tip={label} ...>
    <Icon name={icon}/>
  </button>
}

// A field that's saved at each keystroke, so nothing is lost if it's taken away half typed. Until
// it's left, it shows what was typed and not the tidied `text` that was saved.
pub view LiveField(text: Str, on.type: Text, ...input) {
  var draft: Text? = none

  fn hear(typed: Str) {
    @draft = typed
    on.type(typed)
  }

  <input value={@draft else text} on.input={hear(value)} on.blur={@draft = none} .../>
}
