// What's picked out on the map.
import ../rules/streets { Panel, Station }
import ./desk

// A pass is remembered by one of its panels, which still finds it after a move, a split or an Undo.
var panel: Panel? = none

// This is a position in `addresses`.
pub var address: Size? = none

pub live pass = if @panel is some(panel) { desk.plan.sequence.position_of(panel) } else { none }

pub fn select_pass(at: Panel?) { @panel = at }
pub fn select_address(at: Size?) { @address = at }

pub fn clear() { (@panel, @address) = (none, none) }

// Leaves the part that's laid first selected.
pub fn split(at: Size, station: Station) {
  @panel = desk.plan.sequence.passes[at].panel_after(0)
  desk.change(plan => plan.sequence.split(at, station))
}
