import ./routes

fn is_reached(panel: Panel, closed: [Panel]) -> Bool {
  routes.search(network, panels.map(each_panel => not closed.has(each_panel))).is_reached[place_of(
    panel
  )]
}

test "every link can be driven both ways" {
  for place, links in network.links { expect links.all(next => network.links[next].has(place)) }
}

test "the map has three ways out, with two lanes each, and they reach every panel" {
  expect network.starts.size == 6
  expect not routes.search(network, panels.map(_ => true)).is_reached.has(false)
}

test "one lane of a through street walls off a cul-de-sac, but only across its whole mouth" {
  far_end = Panel(:wren, :left, 9)
  mouth = [Panel(:depot, :right, 6), Panel(:depot, :right, 7)]
  expect not is_reached(far_end, mouth)
  expect is_reached(far_end, mouth[..1]) and is_reached(far_end, mouth[1..])
}

test "a car can weave between closed panels, but can't squeeze between their corners" {
  far_end = Panel(:heron, :left, 17)
  expect is_reached(far_end, [Panel(:heron, :left, 4), Panel(:heron, :right, 6)])
  expect not is_reached(far_end, [Panel(:heron, :left, 4), Panel(:heron, :right, 5)])
}
