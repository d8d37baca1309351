// The streets' surfaces at the clock's minute, and the passes that are planned over them.
import ../rules/network { panels }
import ../rules/pass { Pass }
import ../state/clock
import ../state/desk
import ../state/selection
import ./geometry { Point, Pose, lane_center, outline, panel_center, sheet_width, svg_points }

pub view Pavement() {
  <defs>
    <pattern
      id="milling"
      width="7"
      height="7"
      patternUnits="userSpaceOnUse"
      patternTransform="rotate(45)"
    >
      <rect width="7" height="7"/>
      <path d="M1 0v7"/>
    </pattern>
  </defs>
  <g class="pavement">
    for place in 0..panels.size { <PanelSurface place={place}/> }
  </g>
}

view PanelSurface(place: Int) {
  live points = svg_points(outline(panels[place]))

  <polygon
    class="surface-{clock.snapshot.surfaces[place].name}"
    style.--heat={heat(place)}
    points={@points}
  />
}

// The share of a panel's hot spell that's still to come, which fades its color as it cools.
fn heat(place: Int) -> F64 {
  hot = desk.day.closures[place] else return 0.0
  if hot.has(clock.minute) { F64(hot.to - clock.minute) / F64(hot.minutes()) } else { 0.0 }
}

// Dots show the pavement that's walled in, which explains a flag on a street that isn't hot.
pub view StrandedMarks() {
  for place, panel in panels key place {
    if clock.snapshot.is_stranded(place) {
      <StrandedDot at={panel_center(panel).point()}/>
    }
  }
}

pub view StrandedDot(at: Point) {
  <circle class="stranded" r="6.5" transform={at.transform()}/>
}

// The point this many panels into a pass, facing the way that the paver goes.
fn along(pass: Pass, count: F64) -> Pose {
  if pass.from < pass.to { return lane_center(pass.lane, F64(pass.from) + count) }
  lane_center(pass.lane, F64(pass.from) - count).turned(180.0)
}

// The children are drawn over the arrows' shafts, and under their numbers and heads.
pub view PassArrows(children: view()) {
  for at, run in desk.day.runs key run.pass.id() {
    <Shaft pass={run.pass} is_selected={selection.pass == at}/>
  }
  children()
  for at, run in desk.day.runs key run.pass.id() {
    <Ends pass={run.pass} number={at + 1} is_selected={selection.pass == at}/>
  }
}

pub view Arrow(pass: Pass, number: Int, is_selected: Bool) {
  <Shaft pass={pass} is_selected={is_selected}/>
  <Ends pass={pass} number={number} is_selected={is_selected}/>
}

view Shaft(pass: Pass, is_selected: Bool) {
  live shaft =
    svg_points(List.filled_by(pass.panel_count(), count => along(pass, F64(count) + 0.5).point()))

  <g class="arrow" class.selected={is_selected}>
    <polyline class="halo" points={@shaft}/>
    <polyline points={@shaft}/>
  </g>
}

view Ends(pass: Pass, number: Int, is_selected: Bool) {
  <g class="arrow" class.selected={is_selected}>
    <path d="M-23 -9 L-1 0 L-23 9 Z" transform={along(pass, F64(pass.panel_count())).transform()}/>
    <g class="order" transform={along(pass, 0.5).point().transform()}>
      <circle r="15"/>
      <text>"{number}"</text>
    </g>
  </g>
}

pub view Paver() {
  if desk.holds.first_where(it => it.span.has(clock.minute)) is some(hold) {
    pose = along(hold.pass, F64(hold.count))
    <Machine pose={pose} is_held={true}/>
    <HeldTag at={tag_point(pose)}/>
  } else if desk.day.runs.first_where(it => it.start() <= clock.minute < it.end()) is some(run) {
    <Machine pose={along(run.pass, F64(run.panels_entered(clock.minute)))} is_held={false}/>
  }
}

view Machine(pose: Pose, is_held: Bool) {
  <g class="paver" class.held={is_held} transform={pose.transform()}>
    if is_held { <circle cx="7" r="30"/> }
    <path d="M-8 -10 h18 l4 -3 h14 v26 h-14 l-4 -3 h-18 z"/>
    <path class="screed" d="M-14 -16 h7 v32 h-7 z M15 -8 h9 v16 h-9 z"/>
  </g>
}

// The tag goes above the paver, or below it at the top of the sheet, and never off the side.
fn tag_point(paver: Pose) -> Point {
  middle = paver.ahead(7.0)
  Point {
    x: middle.x.clamp(36.0, sheet_width - 36.0),
    y: if middle.y > 60.0 { middle.y - 42.0 } else { middle.y + 42.0 },
  }
}

pub view HeldTag(at: Point) {
  <g class="held-tag" transform={at.transform()}>
    <rect x="-30" y="-13" width="60" height="26" rx="4"/>
    <text>"Held"</text>
  </g>
}
