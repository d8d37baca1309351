// What the pointer does on the map. A stroke changes nothing until it's finished.
import ../map/geometry { Point, panel_center }
import ../map/picking { nearest_panel, nearest_station, panel_at }
import ../rules/pass { Pass }
import ../rules/streets { Lane, Panel, Station }
import ./desk
import ./selection

// A hand that slips by less than this many feet is still clicking.
const click_slop = 15.0

pub type Tool = lay | split
pub data Cut { at: Size, lane: Lane, station: Station }
data Stroke { start: Panel, pressed_at: Point, is_dragged: Bool = false }

pub var tool = Tool.lay
var pointer: Point? = none
var stroke: Stroke? = none

pub live hovered = if @pointer is some(point) { panel_at(point) } else { none }
pub live is_stroking = @stroke is not none

// The pass that letting go, or a click, would lay.
pub live draft = find_draft()

// Where a click would split a pass.
pub live cut = find_cut()

fn find_draft() -> Pass? {
  if @tool != :lay { return none }
  current = @stroke else return desk.plan.sequence.gap_around(try @hovered)
  if not current.is_dragged { return desk.plan.sequence.gap_around(current.start) }
  point = try @pointer
  goal = nearest_panel(current.start.lane, point)
  pass = try desk.plan.sequence.free_stretch(current.start, goal.station)
  if goal != current.start { return pass }

  // Inside one panel, the stations can't tell which way the drag went.
  middle = panel_center(goal)
  if middle.offset_of(point).x < middle.offset_of(current.pressed_at).x {
    pass.reversed()
  } else {
    pass
  }
}

fn find_cut() -> Cut? {
  if @tool != :split { return none }
  at = try desk.plan.sequence.position_of(try @hovered)
  pass = desk.plan.sequence.passes[at]
  station = nearest_station(pass.lane, try @pointer)
  if pass.can_split_at(station) { Cut { at, lane: pass.lane, station } } else { none }
}

pub fn choose(next: Tool) {
  @tool = next
  @stroke = none
}

pub fn press(point: Point) {
  // This is another pointer, such as a hand that rests beside a pen.
  if @is_stroking { return cancel() }
  @pointer = point
  panel = copy (@hovered else return)
  if @draft is none and @cut is none {
    select_after_entry(panel)
  } else {
    @stroke = Stroke { start: panel, pressed_at: point }
  }
}

// The press may have finished an entry in the editor, which would be lost if that closed at once.
action select_after_entry(panel: Panel) {
  restart if running

  await next_draw()
  selection.select_pass(panel)
}

pub fn move_to(point: Point) {
  @pointer = point
  if edit @stroke is some(current) and current.pressed_at.distance_to(point) > click_slop {
    current.is_dragged = true
  }
}

pub fn release() {
  if not @is_stroking { return }
  if copy @draft is some(pass) { lay(pass) }
  if copy @cut is some(chosen) { selection.split(chosen.at, chosen.station) }
  @stroke = none
}

pub fn cancel() {
  @stroke = none
  @pointer = none
}

pub fn lay(pass: Pass) {
  desk.change(plan => _ = plan.sequence.add(pass))
  selection.select_pass(pass.id())
}
