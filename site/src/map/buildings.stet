import ../rules/addresses { Address, Building, addresses }
import ../rules/network { panels }
import ../state/clock
import ../state/selection
import ./geometry { Point, Pose, curb }

pub const setback = 28.0
const flag_radius = 11.0

// The width along the street, and the depth.
table footprint(building: Building) -> (F64, F64) {
  :home         => (46.0, 38.0)
  :fire_station => (130.0, 76.0)
  :school       => (270.0, 76.0)
}

fn center_of(address: Address) -> Pose {
  curb(address.front.lane, F64(address.front.station) + 0.5)
    .ahead(setback + footprint(address.building).1 / 2.0)
}

pub fn address_at(point: Point) -> Size? {
  addresses.find_where(
    address => is_on_building(address, point)
      or address.driveways.any(place => is_on_driveway(place, point))
  )
}

// A building is a little larger to the pointer than it's drawn.
fn is_on_building(address: Address, point: Point) -> Bool {
  (width, depth) = footprint(address.building)
  offset = center_of(address).offset_of(point)
  offset.x.abs() <= depth / 2.0 + 8.0 and offset.y.abs() <= width / 2.0 + 8.0
}

// To the pointer, a driveway is as wide as its flag.
fn is_on_driveway(driveway: Int, point: Point) -> Bool {
  offset = mouth_of(driveway).offset_of(point)
  0.0 <= offset.x <= setback and offset.y.abs() <= flag_radius
}

pub view Buildings() {
  for i, address in addresses key i {
    <g
      class="address {address.building.name}"
      class.cut-off={not clock.snapshot.is_reachable[i]}
      class.selected={selection.address == i}
    >
      for place in address.driveways {
        <rect
          class="driveway"
          y="-7"
          width="50"
          height="14"
          transform={mouth_of(place).transform()}
        />
      }
      <Walls address={address}/>
      for place in address.driveways {
        if not clock.snapshot.search.is_reached[place] {
          <Flag at={mouth_of(place).ahead(setback / 2.0).point()}/>
        }
      }
    </g>
  }
}

pub fn mouth_of(driveway: Int) -> Pose {
  curb(panels[driveway].lane, F64(panels[driveway].station) + 0.5)
}

// A no-entry sign, so that the flag doesn't rest on color alone.
pub view Flag(at: Point) {
  <g class="flag" transform={at.transform()}><circle r={flag_radius}/><path d="M-6 0h12"/></g>
}

view Walls(address: Address) {
  live pose = center_of(address)

  (width, depth) = footprint(address.building)

  <g transform="translate({@pose.x} {@pose.y})">
    <rect
      class="walls"
      x={-depth / 2.0}
      y={-width / 2.0}
      width={depth}
      height={width}
      transform="rotate({@pose.heading})"
    />
    <text>
      match address.building {
        :home => "{address.number()}"
        :fire_station => "Fire station"
        :school => "Millbrook School"
      }
    </text>
  </g>
}
