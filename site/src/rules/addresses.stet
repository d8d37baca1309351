// Who lives where, and which panel each driveway opens onto.
import ./network { place_of }
import ./streets { Panel, Side, Street, lanes }

pub type Building = home | fire_station | school

// `front` is the panel that the building faces, and `driveways` are places in the network.
pub data Address { building: Building, front: Panel, driveways: List<Int> }

// It's on a corner, with an apron on Mill Road and a back drive on Depot Street.
pub const fire_station = Address {
  building: :fire_station,
  front: Panel(:mill, :left, 19),
  driveways: [place_of(Panel(:mill, :left, 19)), place_of(Panel(:depot, :left, 14))],
}

// Its bus loop has two ends.
pub const school = Address {
  building: :school,
  front: Panel(:schoolhouse, :left, 22),
  driveways: [place_of(Panel(:schoolhouse, :left, 18)), place_of(Panel(:schoolhouse, :left, 26))],
}

pub const addresses: List<Address> = list_addresses()

pub fn index_of(address: Address) -> Size { addresses.find(address) else panic("no such address") }

pub fn Address.street(self) -> Street { @front.lane.street }

// Numbers rise with the stations, and the odd ones are on the left.
pub fn Address.number(self) -> Int {
  2 * @front.station + if @front.lane.side == :left { 1 } else { 2 }
}

pub fn Address.title(self) -> Text {
  postal = "{@number()} {@street().title}"
  match @building {
    :home => postal
    :fire_station => "{postal} (fire station)"
    :school => "{postal} (school)"
  }
}

table home_stations(street: Street, side: Side) -> List<Int> {
  :mill        | :left  => [1, 4, 7, 10, 24, 31, 34, 38, 45, 52, 57, 61]
  :mill        | :right => [1, 4, 11, 14, 17, 20, 23, 26, 29, 32, 39, 42, 45, 57, 61]
  :depot       | :left  => [10]
  :depot       | :right => [1, 12]
  :alder       | :left  => [5, 8, 11, 14, 17, 20, 23, 26]
  :alder       | :right => [5, 8]
  :schoolhouse | :left  => [5, 13, 32, 40]
  :schoolhouse | :right => [5, 8, 11, 14, 17, 20, 23, 26, 29, 32, 35]
  :birch       | :left  => [3]
  :birch       | :right => [4]
  :wren        | :left  => [8]
  :wren        | :right => [2, 5, 8]
  :quarry      | :left  => [2, 9, 13]
  :quarry      | :right => [9, 13]
  :heron       | :left  => [12, 16]
  :heron       | :right => [3, 6, 9, 12, 16]
}

fn list_addresses() -> List<Address> {
  var all: List<Address> = [fire_station, school]
  for lane in lanes {
    for station in home_stations(lane.street, lane.side) {
      front = Panel { lane, station }
      all.push(Address { building: :home, front, driveways: [place_of(front)] })
    }
  }

  all.sorted_by(address => (Int(address.street()), address.number()))
}

test "no two addresses are written alike" {
  expect Set.of(addresses.map(address => address.title())).size == addresses.size
  expect fire_station.title() == "39 Mill Road (fire station)"
}
