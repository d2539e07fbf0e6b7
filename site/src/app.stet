import icons { Icon }
import widgets/dialog
import widgets/tabs
import widgets/toasts
import widgets/tooltips
import ./help
import ./keys
import ./modes/draw { Draw }
import ./modes/isolate { Isolate }
import ./modes/operate { Operate }
import ./modes/practice { Practice }
import ./modes/procedures { Procedures }
import ./navigation { Mode }
import ./room_menu { RoomMenu, UnreadableNotice }
import ./saved
import ./workspace { IconButton }

view Page() {
  <div class="app" on.keydown={keys.press(event)}>
    <Header/>
    <main>
      <tabs.Panel id="modes" class="workspace">
        match navigation.mode {
          :operate => <Operate/>
          :procedures => <Procedures/>
          :practice => <Practice/>
          :isolate => <Isolate/>
          :draw => <Draw/>
        }
      </tabs.Panel>
    </main>
    <help.Help>
      view key_list() { <keys.KeyList/> }
    </help.Help>
    <dialog.ConfirmDialog/>
    <toasts.ToastList/>
    <tooltips.Tooltips/>
  </div>
}

view Header() {
  <header class="top">
    <h1><Icon name={icons.waves_ladder}/>"Valve Lineup"</h1>
    <tabs.Tabs
      id="modes"
      aria-label="Modes"
      items={Mode.all}
      selected={navigation.mode}
      on.select={navigation.show(value)}
    >
      view label(mode) { {mode.label} }
    </tabs.Tabs>
    <div class="row toolbar tools">
      <IconButton
        class="ghost"
        label="Undo"
        icon={icons.undo_2}
        disabled={not saved.can_undo}
        on.click={saved.undo()}
      />
      <IconButton
        class="ghost"
        label="Redo"
        icon={icons.redo_2}
        disabled={not saved.can_redo}
        on.click={saved.redo()}
      />
      <RoomMenu/>
      <IconButton
        class="ghost"
        label="Help"
        icon={icons.circle_question_mark}
        on.click={help.show()}
      />
    </div>
    <UnreadableNotice/>
  </header>
}
