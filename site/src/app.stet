import icons { Icon }
import widgets/tabs
import widgets/toasts
import widgets/tooltips
import ./modes/operate { Operate }
import ./modes/procedures { Procedures }
import ./navigation { Mode }

view Page() {
  <div class="app">
    <header class="top">
      <h1><Icon name={icons.waves_ladder}/>"Valve Lineup"</h1>
      <tabs.Tabs
        id="modes"
        aria-label="Modes"
        items={Mode.all}
        selected={navigation.mode}
        on.select={navigation.show(value)}
      >
        view label(mode) { {mode.label} }
      </tabs.Tabs>
    </header>
    <main>
      <tabs.Panel id="modes" class="workspace">
        match navigation.mode {
          :operate => <Operate/>
          :procedures => <Procedures/>
        }
      </tabs.Panel>
    </main>
    <toasts.ToastList/>
    <tooltips.Tooltips/>
  </div>
}
