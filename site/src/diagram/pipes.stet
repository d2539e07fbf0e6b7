import ../rules/plant { Link, Plant }
import ../wording { ends }
import ./routing { Route, svg_points }
import ./scene { Scene }

pub view Pipes(plant: Plant, routes: [Route], scene: Scene) {
  for route in routes {
    if scene.is_in_danger(route.pipe) {
      <polyline class="glow danger-path" points={svg_points(route.corners)}/>
    } else if scene.zone.has(route.pipe.from) {
      <polyline class="glow zone" points={svg_points(route.corners)}/>
    }
  }
  for route in routes {
    <Pipe plant={plant} route={route} scene={scene}/>
  }
}

view Pipe(plant: Plant, route: Route, scene: Scene) {
  // The line is drawn the way that the water goes, so that its bubbles move that way.
  link = scene.downstream(route.pipe)
  points = svg_points(if link == route.pipe { route.corners } else { route.corners.reversed() })

  <g class="pipe">
    <polyline class="gap" points={points}/>
    <polyline class="wall" points={points}/>
    if scene.water.get(link) is some(water) {
      <polyline class="water water-{water.name}" points={points}>
        <title>"{water.label}: {ends(plant, link)}"</title>
      </polyline>
      <polyline class="bubbles" points={points}/>
    }
  </g>
}
