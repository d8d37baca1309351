// Where things lie on the sheet, in feet from its top left corner. Lengths along a street are to
// scale, but lanes are drawn twice as wide as they are, so that they're easy to see and to hit.
import ../rules/pass { Pass }
import ../rules/streets { Lane, Panel, Side, Street, ends, panel_feet }

pub const sheet_width = 1600.0
pub const sheet_height = 950.0

const panel_size = F64(panel_feet)
const turnaround_radius = 1.7 * panel_size

pub data Point { x: F64, y: F64 }

pub fn Point.distance_to(self, other: Point) -> F64 { (@x - other.x).hypot(@y - other.y) }

// The heading is in degrees clockwise from east.
pub data Pose { x: F64, y: F64, heading: F64 }

pub fn Pose.point(self) -> Point { Point { x: @x, y: @y } }
pub fn Pose.turned(self, degrees: F64) -> Pose { Pose { ..self, heading: @heading + degrees } }

pub fn Pose.ahead(self, feet: F64) -> Pose {
  angle = @heading.to_radians()
  Pose { ..self, x: @x + feet * angle.cos(), y: @y + feet * angle.sin() }
}

pub fn Pose.aside(self, side: Side, feet: F64) -> Pose {
  quarter = quarter_turn(side)
  @turned(quarter).ahead(feet).turned(-quarter)
}

// How far the point is ahead, and how far to the right.
pub fn Pose.offset_of(self, point: Point) -> Point {
  (east, south, angle) = (point.x - @x, point.y - @y, @heading.to_radians())
  Point { x: east * angle.cos() + south * angle.sin(), y: south * angle.cos() - east * angle.sin() }
}

fn quarter_turn(side: Side) -> F64 {
  if side == :right { 90.0 } else { -90.0 }
}

// A straight or curved piece of a centerline. A curve's arc is within 5% of its panels' length.
data Leg { panels: F64, degrees: F64 = 0.0, radius: F64 = 0.0 }

fn straight(panels: F64) -> Leg { Leg { panels } }
fn curve(panels: F64, degrees: F64, radius: F64) -> Leg { Leg { panels, degrees, radius } }

table origin(street: Street) -> Pose {
  :mill        => Pose { x: 0.0, y: 475.0, heading: 0.0 }
  :depot       => Pose { x: 350.0, y: 0.0, heading: 90.0 }
  :alder       => Pose { x: 375.0, y: 175.0, heading: 0.0 }
  :schoolhouse => Pose { x: 200.0, y: 500.0, heading: 90.0 }
  :birch       => Pose { x: 700.0, y: 200.0, heading: 90.0 }
  :wren        => Pose { x: 325.0, y: 175.0, heading: 180.0 }
  :quarry      => Pose { x: 1075.0, y: 325.0, heading: 0.0 }
  :heron       => Pose { x: 925.0, y: 625.0, heading: 0.0 }
}

table legs(street: Street) -> List<Leg> {
  :mill           => [straight(46), curve(5, -30, 250), curve(5, 30, 250), straight(8)]
  :depot          => [straight(18)]
  :alder          => [straight(22), curve(8, 90, 125), straight(6)]
  :schoolhouse    => [straight(6), curve(8, -90, 125), straight(18), curve(8, -90, 125), straight(6)]
  :birch or :wren => [straight(10)]
  :quarry         => [straight(3), curve(6, -57, 150), straight(6)]
  :heron          => [straight(18)]
}

fn Pose.along(self, leg: Leg, panels: F64) -> Pose {
  if leg.degrees == 0.0 { return @ahead(panels * panel_size) }
  inward: Side = if leg.degrees > 0.0 { :right } else { :left }
  @aside(inward, leg.radius).turned(leg.degrees * panels / leg.panels).aside(inward, -leg.radius)
}

pub fn centerline(street: Street, station: F64) -> Pose {
  var pose = origin(street), remaining = station
  for leg in legs(street) {
    panels = min(remaining, leg.panels)
    pose = pose.along(leg, panels)
    remaining -= panels
  }

  pose
}

pub fn lane_center(lane: Lane, station: F64) -> Pose {
  centerline(lane.street, station).aside(lane.side, panel_size / 2.0)
}

pub fn panel_center(panel: Panel) -> Pose { lane_center(panel.lane, F64(panel.station) + 0.5) }

// The point this many panels into a pass, facing the way that the paver goes.
pub fn along_pass(pass: Pass, count: F64) -> Pose {
  if pass.from < pass.to { return lane_center(pass.lane, F64(pass.from) + count) }
  lane_center(pass.lane, F64(pass.from) - count).turned(180.0)
}

// It faces away from the street.
pub fn curb(lane: Lane, station: F64) -> Pose {
  centerline(lane.street, station)
    .turned(quarter_turn(lane.side))
    .ahead(half_width(lane.street, station))
}

fn half_width(street: Street, station: F64) -> F64 {
  if ends(street).1 != :turnaround { return panel_size }
  past_center = (station - F64(street.length)) * panel_size + turnaround_radius
  bulge = max(turnaround_radius * turnaround_radius - past_center * past_center, 0.0).sqrt()
  if past_center > 0.0 { bulge } else { max(bulge, panel_size) }
}

// Stations along a panel. They bunch up toward its far end, where a turnaround's curb bends most.
fn stations_along(panel: Panel) -> List<F64> {
  [0.0, 0.2, 0.4, 0.6, 0.75, 0.88, 0.97, 1.0].map(share => F64(panel.station) + share)
}

pub fn curb_points(panel: Panel) -> List<Point> {
  stations_along(panel).map(station => curb(panel.lane, station).point())
}

pub fn outline(panel: Panel) -> List<Point> {
  inner =
    [panel.station + 1, panel.station].map(it => centerline(panel.lane.street, F64(it)).point())
  curb_points(panel) + inner
}

pub fn center_points(street: Street) -> List<Point> {
  List.filled_by(street.length + 1, station => centerline(street, F64(station)).point())
}

// These two are for an SVG element's `transform`.
pub fn Point.transform(self) -> Text { "translate({@x.to_fixed(1)} {@y.to_fixed(1)})" }
pub fn Pose.transform(self) -> Text { "{@point().transform()} rotate({@heading.to_fixed(0)})" }

// For the `points` of a polygon or a polyline.
pub fn svg_points(points: [Point]) -> Text {
  points.map(point => "{point.x.to_fixed(1)},{point.y.to_fixed(1)}").join(" ")
}
