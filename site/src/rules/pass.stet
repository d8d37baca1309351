// A pass is one pull of the paver along one lane.
import json { Json }
import ./streets { Lane, Panel, Station, panel_feet }

pub const pounds_per_ton = 2000

// Compacted mix weighs 144 pounds a cubic foot, so a square foot weighs this for each quarter inch.
// Weights are whole pounds, which leaves nothing to round when a pass is split.
const pounds_per_quarter_inch = 3

pub type Width = Int where 8 <= it <= 16, "The screed runs from 8 to 16 feet wide."
pub type Quarters = Int where 4 <= it <= 16
pub type Wait = Int where 0 <= it <= 240, "Wait from 0 to 240 minutes."

pub const narrowest_mat: Width = 8

// The paver travels from `from` to `to`, so their order is its direction. The width is in feet, and
// the thickness in quarter inches. The crew stands by for `wait` minutes before it begins.
pub data Pass {
  lane: Lane,
  from: Station,
  to: Station,
  width: Width,
  thickness: Quarters = 8,
  wait: Wait = 0,
} where from != to and from <= lane.street.length and to <= lane.street.length

pub Pass is Json

// A pass that's as wide as its lane, and two inches thick.
pub fn Pass.new(lane: Lane, from: Station, to: Station) -> Pass {
  claim result.leaves_room()

  Pass { lane, from, to, width: lane.street.lane_feet }
}

pub fn Pass.low(self) -> Station { min(@from, @to) }
pub fn Pass.high(self) -> Station { max(@from, @to) }
pub fn Pass.panel_count(self) -> Station { @high() - @low() }
pub fn Pass.feet(self) -> Int { @panel_count() * panel_feet }

// Passes never overlap, so this tells one from the others however they're reordered or reversed.
pub fn Pass.id(self) -> Panel { Panel { lane: @lane, station: @low() } }

// The panel that the paver enters once it has laid `count` others.
pub fn Pass.panel_after(self, count: Int) -> Panel {
  Panel { lane: @lane, station: if @from < @to { @from + count } else { @from - count - 1 } }
}

pub fn Pass.last_panel(self) -> Panel { @panel_after(@panel_count() - 1) }

// How many panels the paver lays before this one.
pub fn Pass.count_before(self, panel: Panel) -> Int {
  claim if @covers(panel) {
    0 <= result < @panel_count() and @panel_after(result) == panel
  }

  // They're the ones between `from` and the nearer end of this one.
  claim if @covers(panel) {
    result == min((panel.station - @from).abs(), (panel.station + 1 - @from).abs())
  }

  if @from < @to { panel.station - @from } else { @from - panel.station - 1 }
}

pub fn Pass.covers(self, panel: Panel) -> Bool {
  panel.lane == @lane and @low() <= panel.station < @high()
}

pub fn Pass.overlaps(self, other: Pass) -> Bool {
  @lane == other.lane and @low() < other.high() and other.low() < @high()
}

// Whether cars can use the other lane while this one is hot.
pub fn Pass.leaves_room(self) -> Bool { @width <= @lane.street.widest_mat() }

pub fn Pass.narrowed(self) -> Pass {
  claim result == Pass { ..self, width: result.width }
  claim if @leaves_room() { result == self } else { @lane.street.width() - result.width == 10 }

  Pass { ..self, width: min(@width, @lane.street.widest_mat()) }
}

pub fn Pass.panel_pounds(self) -> Int { panel_feet * @width * @thickness * pounds_per_quarter_inch }

pub fn Pass.pounds(self) -> Int {
  // It's the mat's volume at 144 pounds a cubic foot, and a foot has 48 quarter inches.
  claim result * 48 == (@to - @from).abs() * 25 * @width * @thickness * 144

  @panel_count() * @panel_pounds()
}

pub fn Pass.reversed(self) -> Pass { Pass { ..self, from: @to, to: @from } }

pub fn Pass.can_split_at(self, station: Int) -> Bool { @low() < station < @high() }

// The two parts, in the order that the paver reaches them.
pub fn Pass.split_at(self, station: Station) -> (Pass, Pass) {
  require @can_split_at(station)
  claim result.0.pounds() + result.1.pounds() == @pounds()
  claim every panel: Panel {
    @covers(panel) == (result.0.covers(panel) or result.1.covers(panel))
  }

  // The paver carries straight on with the same mat, and only waits before the first part.
  claim (result.0.from, result.0.to, result.1.from, result.1.to) == (@from, station, station, @to)
  claim result.0.wait == @wait and result.1.wait == 0
  claim result.1.is_rest_of(result.0)
  claim every part in [result.0, result.1] { part.width == @width and part.thickness == @thickness }

  (Pass { ..self, to: station }, Pass { ..self, from: station, wait: 0 })
}

// Whether it carries straight on with the same mat and no wait, as a split pass's later part does.
pub fn Pass.is_rest_of(self, first: Pass) -> Bool {
  (@lane, @from, @width, @thickness, @wait)
    == (first.lane, first.to, first.width, first.thickness, 0)
}

test "250 feet, 12 wide and 2 inches thick, is 500 cubic feet" {
  expect Pass(Lane { street: :alder, side: :left }, 14, 4).pounds() == 500 * 144
}
