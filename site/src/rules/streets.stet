// The streets of Millbrook, which is made up. Each has two lanes, and each lane is a row of panels.
// A panel is the smallest piece that can be paved or closed.
import json { Json }

pub const panel_feet = 25

// A mat has to leave this much of its street for cars to get past.
pub const traffic_feet = 10

// A distance along a street from its beginning, in panels. Mill Road, the longest, has 64.
pub type Station = Int where 0 <= it <= 64

// A lane or a curb, as it's seen by someone who walks toward the higher stations.
pub type Side = left | right
pub Side is Json

pub table Street | title: Str         | length: Station | lane_feet: Int | left: Str | right: Str {
  mill           | "Mill Road"        | 64              | 13             | "north"   | "south"
  depot          | "Depot Street"     | 18              | 12             | "east"    | "west"
  alder          | "Alder Avenue"     | 36              | 12             | "outer"   | "inner"
  schoolhouse    | "Schoolhouse Loop" | 46              | 12             | "inner"   | "outer"
  birch          | "Birch Street"     | 10              | 11             | "east"    | "west"
  wren           | "Wren Court"       | 10              | 11             | "south"   | "north"
  quarry         | "Quarry Court"     | 15              | 11             | "north"   | "south"
  heron          | "Heron Way"        | 18              | 11             | "north"   | "south"
}

pub Street is Json

// In feet, from curb to curb.
pub fn Street.width(self) -> Int { 2 * @lane_feet }

pub fn Street.widest_mat(self) -> Int { @width() - traffic_feet }

expect Street.all.map(street => street.widest_mat()) == [16, 14, 14, 14, 12, 12, 12, 12]

pub data Lane { street: Street, side: Side }
pub Lane is Json

pub const lanes: List<Lane> =
  Street.all.flat_map(street => Side.all.map(side => Lane { street, side }))

pub fn Lane.side_name(self) -> Str {
  if @side == :left { @street.left } else { @street.right }
}

pub fn Lane.title(self) -> Text { "{@street.title}, {@side_name()} lane" }

// The piece of a lane from this station to the next.
pub data Panel { lane: Lane, station: Int }

pub fn Panel.new(street: Street, side: Side, station: Int) -> Panel {
  Panel { lane: Lane { street, side }, station }
}

// The panel that lies beside this one, in the street's other lane.
pub fn Panel.across(self) -> Panel {
  claim result.lane.street == @lane.street and result.station == @station and result != self

  Panel(@lane.street, if @lane.side == :left { :right } else { :left }, @station)
}

// A street that ends at another opens onto two of its panels, and `joins` has the lower one. The
// intersection belongs to the through street, so paving that can wall off the side street.
pub type End = map_edge | turnaround | joins(Panel)

pub table ends(street: Street) -> (End, End) {
  :mill        => (:map_edge, :map_edge)
  :depot       => (:map_edge, :joins(Panel(:mill, :left, 13)))
  :alder       => (:joins(Panel(:depot, :left, 6)), :joins(Panel(:mill, :left, 41)))
  :schoolhouse => (:joins(Panel(:mill, :right, 7)), :joins(Panel(:mill, :right, 35)))
  :birch       => (:joins(Panel(:alder, :right, 12)), :joins(Panel(:mill, :left, 27)))
  :wren        => (:joins(Panel(:depot, :right, 6)), :turnaround)
  :quarry      => (:joins(Panel(:alder, :left, 30)), :turnaround)
  :heron       => (:joins(Panel(:schoolhouse, :right, 40)), :turnaround)
}
