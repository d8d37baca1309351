// Where a car can go from each panel. It can cross the centerline, since flaggers run both
// directions of traffic along a lane that's open.
import ./routes { Network }
import ./streets { End, Panel, ends, lanes }

type DistinctPanels = List<Panel> where has_no_repeats(it)

fn has_no_repeats(all: [Panel]) -> Bool {
  every later in 0..all.size {
    every earlier in 0..later { all[earlier] != all[later] }
  }
}

// A panel's position in this list is its place in the network.
pub const panels: DistinctPanels =
  lanes.flat_map(lane => List.filled_by(lane.street.length, station => Panel { lane, station }))

pub const network = Network {
  links: panels.map(panel => places_where(other => are_adjacent(panel, other))),
  starts: places_where(panel => end_at(panel) == :map_edge),
}

pub fn place_of(panel: Panel) -> Int { panels.find(panel) else panic("that panel is off the map") }

// Whether a side street opens onto this panel, so that it has no curb.
pub fn is_at_a_mouth(panel: Panel) -> Bool {
  network.links[place_of(panel)].any(next => opens_onto(panels[next]) == panel)
}

fn places_where(is_wanted: fn(Panel) -> Bool) -> List<Int> {
  panels.filter(is_wanted).map(place_of)
}

fn are_adjacent(a: Panel, b: Panel) -> Bool {
  if a.lane == b.lane { return (a.station - b.station).abs() == 1 }
  if a.lane.street == b.lane.street { return a.station == b.station }
  opens_onto(a) == b or opens_onto(b) == a
}

fn end_at(panel: Panel) -> End? {
  street = panel.lane.street
  if panel.station == 0 { return ends(street).0 }
  if panel.station == street.length - 1 { ends(street).1 } else { none }
}

// The through street's panel that lies straight ahead of this one, at the mouth of a side street.
fn opens_onto(panel: Panel) -> Panel? {
  :joins(lower) = (try end_at(panel)) else return none
  is_leaving = panel.station == 0
  is_on_same_side = panel.lane.side == lower.lane.side
  if is_leaving == is_on_same_side { lower } else { Panel { ..lower, station: lower.station + 1 } }
}
