import icons { Icon }
import ./modes/operate { Operate }

view Page() {
  <div class="app">
    <header class="top">
      <h1><Icon name={icons.waves_ladder}/>"Valve Lineup"</h1>
    </header>
    <main><div class="workspace"><Operate/></div></main>
  </div>
}
