import ../rules/addresses { addresses }
import ./buildings { address_at, mouth_of }
import ./geometry { outline }

test "every address is picked from the curb to its door, and no lane is" {
  // Feet from the curb and to one side. They take in the driveway's edges and the flag's.
  spots: List<(F64, F64)> = [(4, -6), (4, 6), (14, -10), (14, 0), (14, 10), (24, 0), (45, 0)]
  for i, address in addresses {
    for place in address.driveways {
      for (ahead, aside) in spots {
        point = mouth_of(place).ahead(ahead).aside(:right, aside).point()
        expect address_at(point) == i and panel_at(point) is none
      }
    }
  }
}

test "every panel is picked at its middle, and pavement is picked right up to the curb" {
  for panel in panels {
    middle = panel_center(panel).point()
    expect panel_at(middle) == panel
    for edge in outline(panel) {
      point = Point { x: 0.9 * edge.x + 0.1 * middle.x, y: 0.9 * edge.y + 0.1 * middle.y }
      expect panel_at(point) is not none and address_at(point) is none
    }
  }
}
