import ../rules/addresses { Address, Building, addresses }
import ../rules/network { panels }
import ./geometry { Pose, curb }

const setback = 28.0

// The width along the street, and the depth.
table footprint(building: Building) -> (F64, F64) {
  :home         => (46.0, 38.0)
  :fire_station => (130.0, 76.0)
  :school       => (270.0, 76.0)
}

pub fn center_of(address: Address) -> Pose {
  curb(address.front.lane, F64(address.front.station) + 0.5)
    .ahead(setback + footprint(address.building).1 / 2.0)
}

pub view Buildings() {
  for i, address in addresses key i {
    <g class="address {address.building.name}" data-address={address.title()}>
      for place in address.driveways { <Driveway place={place}/> }
      <Walls address={address}/>
    </g>
  }
}

// It runs on under the building, which is drawn over it.
view Driveway(place: Int) {
  live pose = curb(panels[place].lane, F64(panels[place].station) + 0.5)

  <rect
    class="driveway"
    y="-7"
    width="50"
    height="14"
    transform="translate({@pose.x} {@pose.y}) rotate({@pose.heading})"
  />
}

view Walls(address: Address) {
  live pose = center_of(address)

  (width, depth) = footprint(address.building)

  <g transform="translate({@pose.x} {@pose.y})">
    <rect
      class="walls"
      x={-depth / 2.0}
      y={-width / 2.0}
      width={depth}
      height={width}
      transform="rotate({@pose.heading})"
    />
    <text>
      match address.building {
        :home => "{address.number()}"
        :fire_station => "Fire station"
        :school => "Millbrook School"
      }
    </text>
  </g>
}
