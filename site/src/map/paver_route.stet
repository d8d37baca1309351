// Shows how the paver gets to the selected pass.
import ../rules/network { panels }
import ../state/desk
import ../state/selection
import ./geometry { Point, panel_center, svg_points }

pub view PaverRoute() {
  at = selection.pass else return
  move = desk.day.runs[at].move else return

  <Trail points={move.route.reversed().map(place => panel_center(panels[place]).point())}/>
}

pub view Trail(points: List<Point>) {
  <g class="paver-route">
    <polyline class="halo" points={svg_points(points)}/>
    <polyline class="dots" points={svg_points(points)}/>
  </g>
}
