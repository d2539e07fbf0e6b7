// The frame that each of the page's modes fills in, and the report that several of them give.
import icons { Icon }
import ./diagram/diagram { Legend }
import ./rules/faults { Fault }
import ./rules/lineup { Lineup }
import ./rules/plant { Plant }
import ./saved
import ./wording

pub view Workspace(banner: view(), drawing: view(), panel: view()) {
  <section class="board" aria-label="Diagram">
    <div class="banner dark"><div class="report" role="status">banner()</div></div>
    drawing()
    <Legend/>
  </section>
  <aside class="panel">panel()</aside>
}

pub type Tone = good | caution | fault | hint

// One message in the banner.
pub view Finding(title: Str, children: view(), tone: Tone = :good) {
  icon = match tone {
    :good => icons.circle_check
    :caution | :fault => icons.triangle_alert
    :hint => icons.mouse_pointer_click
  }

  <p class="finding {tone.name}">
    <Icon name={icon}/><span><strong>"{title} "</strong>children()</span>
  </p>
}

// Says what's wrong with a lineup, or else what the water is doing.
pub view Report(plant: Plant, lineup: Lineup, faults: [Fault]) {
  for i, warning in wording.warnings(plant, lineup, faults) key i {
    <Finding tone={:fault} title="{warning.title}.">{warning.detail}</Finding>
  }
  if faults.is_empty() {
    <Finding title="No faults.">{wording.flow_summary(plant, lineup)}</Finding>
  }
}

pub view IconButton(label: Str, icon: icons.Drawing, ...button) {
  <button type="button" class="icon" aria-label={label} data-tip={label} ...>
    <Icon name={icon}/>
  </button>
}

// A field that's saved at each keystroke, so nothing is lost if it's taken away half typed. Until
// it's left, it shows what was typed and not the tidied `text` that was saved. Each visit is
// one step for Undo.
pub view LiveField(text: Str, on.type: Text, ...input) {
  var draft: Text? = none

  fn hear(typed: Str) {
    if @draft is none { saved.start_typing() }
    @draft = typed
    on.type(typed)
  }

  <input value={@draft else text} on.input={hear(value)} on.blur={@draft = none} .../>
}
