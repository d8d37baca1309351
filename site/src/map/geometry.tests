import ../rules/network { network, panels }

fn corners(panel: Panel) -> List<Point> {
  [F64(panel.station), F64(panel.station + 1)].flat_map(station => [
    curb(panel.lane, station).point(),
    centerline(panel.lane.street, station).point(),
  ])
}

// The network and the drawing are written separately, so this is what holds them together.
test "two panels are linked exactly when they're drawn with a side in common" {
  drawn = panels.map(corners)
  for place, own in drawn {
    for other in 0..place {
      shared = own.count(corner => drawn[other].any(it => it.distance_to(corner) < 0.5))
      expect network.links[place].has(other) == (shared >= 2)
    }
  }
}

test "the ways out are exactly the panels that touch the edge of the sheet" {
  for place, panel in panels {
    is_inside =
      corners(panel).all(it => 0.5 < it.x < sheet_width - 0.5 and 0.5 < it.y < sheet_height - 0.5)
    expect network.starts.has(place) == not is_inside
  }
}
