// Finds what the pointer is over.
import ../rules/network { panels }
import ../rules/streets { Lane, Panel, Station }
import ./buildings { address_at }
import ./geometry { Point, lane_center, panel_center }

// This many feet from a panel's middle takes in a turnaround's bulge.
const reach = 30.0

fn distance(panel: Panel, point: Point) -> F64 { panel_center(panel).point().distance_to(point) }

pub fn panel_at(point: Point) -> Panel? {
  if address_at(point) is not none { return none }
  panels.filter(panel => distance(panel, point) <= reach).min_by(panel => distance(panel, point))
}

pub fn nearest_panel(lane: Lane, point: Point) -> Panel {
  in_lane = panels.filter(panel => panel.lane == lane)
  in_lane.min_by(panel => distance(panel, point)) else panic("every lane has panels")
}

pub fn nearest_station(lane: Lane, point: Point) -> Station {
  low = nearest_panel(lane, point).station
  to_low = lane_center(lane, F64(low)).point().distance_to(point)
  to_high = lane_center(lane, F64(low + 1)).point().distance_to(point)
  if to_low <= to_high { low } else { low + 1 }
}
