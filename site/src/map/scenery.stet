// The parts of the sheet that no plan changes.
import ../rules/network { is_at_a_mouth, panels }
import ../rules/streets { Side, Street, lanes, panel_feet }
import ./geometry { center_points, centerline, curb_points, svg_points }

const trees: List<(Int, Int)> = [
  (40, 40), (35, 318), (150, 322), (505, 305), (830, 322), (880, 330), (975, 285), (1130, 60),
  (1165, 95), (1400, 262), (1540, 272), (1575, 262), (45, 690), (70, 745), (40, 790), (350, 622),
  (745, 622), (1010, 765), (1060, 760), (1450, 560), (1500, 590), (1555, 555), (1470, 660),
  (1540, 690),
]

pub view Grounds() {
  <g class="grounds">
    for step in 0..5 {
      <path
        class="contour"
        transform="translate({step * 330 - 260} {step * -25})"
        d="M330 -20 c-60 170 90 260 20 430 s-190 210 -150 380 s60 190 -20 300"
      />
    }
    <path class="water" d="M1450 160 c10 -40 70 -52 110 -30 s35 70 -5 88 s-115 10 -105 -58 z"/>
    <path class="ripple" d="M1465 162 c8 -29 55 -38 87 -21 s26 51 -4 64 s-91 8 -83 -43 z"/>
    <text class="water-name" x="1517" y="178">"Mill Pond"</text>
    for i, (x, y) in trees key i {
      <g class="tree" transform="translate({x} {y}) rotate({i * 40})">
        <circle r={13 + i % 3 * 2}/>
        <path d="M-4 0h8M0 -4v8"/>
      </g>
    }
  </g>
}

// Each name goes where there are few driveways to cross.
table name_place(street: Street) -> (Side, F64) {
  :mill        => (:right, 51.0)
  :depot       => (:left, 2.9)
  :alder       => (:right, 19.0)
  :schoolhouse => (:left, 22.5)
  :birch       => (:left, 7.0)
  :wren        => (:left, 4.0)
  :quarry      => (:right, 3.0)
  :heron       => (:left, 5.0)
}

pub view StreetLines() {
  for panel in panels.filter(it => not is_at_a_mouth(it)) key panel {
    <polyline class="curb" points={svg_points(curb_points(panel))}/>
  }
  for street in Street.all key street {
    (side, station) = name_place(street)
    pose = centerline(street, station).aside(side, 39.0)
    upright = if pose.heading.abs() > 90.0 { pose.heading + 180.0 } else { pose.heading }
    <polyline class="centerline" points={svg_points(center_points(street))}/>
    <text class="street-name" transform="translate({pose.x} {pose.y}) rotate({upright})">
      {street.title}
    </text>
  }
}

pub view NorthArrow() {
  <g class="compass" transform="translate(1555 58)">
    <circle r="24"/>
    <path d="M0 -36 L9 14 L0 6 L-9 14 Z"/>
    <text x="-36" y="-22">"N"</text>
  </g>
}

pub view ScaleBar() {
  <g class="scale" transform="translate(30 905)">
    <rect width="200" height="8"/>
    <path d="M0 0h50v8h-50z M100 0h100v8h-100z"/>
    <text x="0" y="-12">"0"</text>
    <text x="100" y="-12">"100"</text>
    <text x="200" y="-12">"200 ft"</text>
    <text x="100" y="25">"Lane widths not to scale"</text>
  </g>
}
