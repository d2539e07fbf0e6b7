import extra/zoomable { Zoomable }
import ../rules/part { columns, rows }
import ../rules/plant { PartId, Plant }
import ./parts { PartShape, spoken_name }
import ./pipes { Pipes }
import ./routing { route_pipes, unit }
import ./scene { Scene, Water }
import ./symbols { Symbol }

pub const cell_size = 2 * unit

// The plant, with a button for each valve, pump and doser, or for every part if it `picks_any`.
pub view Diagram(plant: Plant, scene: Scene, on.pick: PartId, picks_any: Bool = false) {
  live routes = route_pipes(plant)

  <Sheet>
    <Pipes plant={plant} routes={@routes} scene={scene}/>
    for id, part in plant.parts {
      if picks_any or part.kind.is_operated() {
        <PartShape
          id={id}
          part={part}
          scene={scene}
          role="button"
          tabindex="0"
          aria-label={spoken_name(part)}
          aria-pressed={if picks_any { scene.chosen == id } else { scene.lineup.has(id) }}
          // Two quick presses on a valve mustn't zoom the sheet.
          on.pointerdown={event.stop_propagation()}
          on.dblclick={event.stop_propagation()}
          on.click={on.pick(id)}
          on.keydown.enter={on.pick(id)}
          on.keydown.space.prevent={on.pick(id)}
        />
      } else {
        <PartShape id={id} part={part} scene={scene}/>
      }
    }
  </Sheet>
}

// The dotted paper that everything is drawn on.
pub view Sheet(children: view(), ...svg) {
  <div class="sheet dark">
    <Zoomable label="Plant room diagram" most={4.0} fills>
      <svg
        viewBox="0 0 {columns * cell_size} {rows * cell_size}"
        role="group"
        aria-label="Pipework"
        ...
      >
        <pattern
          id="dots"
          x={unit}
          y={unit}
          width={cell_size}
          height={cell_size}
          patternUnits="userSpaceOnUse"
        >
          <circle class="dot" cx={unit} cy={unit} r="1.2"/>
        </pattern>
        <rect
          class="paper"
          x={unit}
          y={unit}
          width={(columns - 1) * cell_size}
          height={(rows - 1) * cell_size}
          fill="url(#dots)"
        />
        children()
      </svg>
    </Zoomable>
  </div>
}

pub view Legend() {
  <ul class="legend" aria-label="Key">
    for water in Water.all {
      <li><span class="swatch water-{water.name}"></span>{water.label}</li>
    }
    <li><span class="swatch"></span>"Still"</li>
    for is_on in [true, false] {
      <li>
        <svg viewBox="-22 -22 44 44" aria-hidden="true"><Symbol kind={:valve} is_on={is_on}/></svg>
        if is_on { "Open" } else { "Closed" }
      </li>
    }
  </ul>
}
