// The paver at the clock's minute, and the tag that it has while the crew is held.
import ../state/clock
import ../state/desk
import ./geometry { Point, Pose, along_pass, sheet_width }

pub view Paver() {
  if desk.holds.first_where(it => it.span.has(clock.minute)) is some(hold) {
    pose = along_pass(hold.pass, F64(hold.count))
    <Machine pose={pose} is_held={true}/>
    <HeldTag at={tag_point(pose)}/>
  } else if desk.day.runs.first_where(it => it.start() <= clock.minute < it.end()) is some(run) {
    <Machine pose={along_pass(run.pass, F64(run.panels_entered(clock.minute)))} is_held={false}/>
  }
}

view Machine(pose: Pose, is_held: Bool) {
  <g class="paver" class.held={is_held} transform={pose.transform()}>
    if is_held { <circle cx="7" r="30"/> }
    <path d="M-8 -10 h18 l4 -3 h14 v26 h-14 l-4 -3 h-18 z"/>
    <path class="screed" d="M-14 -16 h7 v32 h-7 z M15 -8 h9 v16 h-9 z"/>
  </g>
}

// The tag goes above the paver, or below it at the top of the sheet, and never off the side.
fn tag_point(paver: Pose) -> Point {
  middle = paver.ahead(7.0)
  Point {
    x: middle.x.clamp(36.0, sheet_width - 36.0),
    y: if middle.y > 60.0 { middle.y - 42.0 } else { middle.y + 42.0 },
  }
}

pub view HeldTag(at: Point) {
  <g class="held-tag" transform={at.transform()}>
    <rect x="-30" y="-13" width="60" height="26" rx="4"/>
    <text>"Held"</text>
  </g>
}
