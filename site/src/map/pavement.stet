// The streets' surfaces at the clock's minute, and the dots where they're walled in.
import ../rules/network { panels }
import ../state/clock
import ../state/desk
import ./geometry { Point, outline, panel_center, svg_points }

pub view Pavement() {
  <defs>
    <pattern
      id="milling"
      width="7"
      height="7"
      patternUnits="userSpaceOnUse"
      patternTransform="rotate(45)"
    >
      <rect width="7" height="7"/>
      <path d="M1 0v7"/>
    </pattern>
  </defs>
  <g class="pavement">
    for place in 0..panels.size { <PanelSurface place={place}/> }
  </g>
}

view PanelSurface(place: Int) {
  live points = svg_points(outline(panels[place]))

  <polygon
    class="surface-{clock.snapshot.surfaces[place].name}"
    style.--heat={heat(place)}
    points={@points}
  />
}

// The share of a panel's hot spell that's still to come, which fades its color as it cools.
fn heat(place: Int) -> F64 {
  hot = desk.day.closures[place] else return 0.0
  if hot.has(clock.minute) { F64(hot.to - clock.minute) / F64(hot.minutes()) } else { 0.0 }
}

// Dots show the pavement that's walled in, which explains a flag on a street that isn't hot.
pub view StrandedMarks() {
  for place, panel in panels key place {
    if clock.snapshot.is_stranded(place) {
      <StrandedDot at={panel_center(panel).point()}/>
    }
  }
}

pub view StrandedDot(at: Point) {
  <circle class="stranded" r="6.5" transform={at.transform()}/>
}
