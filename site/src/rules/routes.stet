// Finds the places that an unbroken open route joins to a starting point. Places are numbered, and
// nothing here knows about streets or asphalt.

// `links[place]` lists the places that are one step away. Every route begins at one of `starts`.
pub data Network { links: List<List<Int>>, starts: List<Int> }

spec fn is_open_route(network: Network, open: [Bool], route: [Int]) -> Bool {
  route.size > 0
    and network.starts.has(route[0])
    and (every place in route { 0 <= place < open.size and open[place] })
    and every i in 1..route.size { is_linked(network, route[i - 1], route[i]) }
}

pub spec fn is_linked(network: Network, from: Int, to: Int) -> Bool {
  0 <= from < network.links.size and network.links[from].has(to)
}

spec data Route { places: [Int] }

// This is what "reachable" means everywhere in the program.
pub spec fn is_joined(network: Network, open: [Bool], place: Int) -> Bool {
  claim if result { 0 <= place < open.size and open[place] }

  any route: Route {
    is_open_route(network, open, route.places) and route.places.last() == place
  }
}

// `found` lists the places that have been reached, nearest first.
pub type Search { pub readonly is_reached: List<Bool>, came_from: List<Int?>, found: List<Int> }
  claim every place in 0..@is_reached.size { @is_reached[place] == @found.has(place) }
  claim every place in @found { 0 <= place < @is_reached.size }

// Whether each place that's been reached is a start, or was reached in one step from another.
pub spec fn Search.leads_back(self, network: Network) -> Bool {
  @came_from.size == @is_reached.size and every place in @found {
    match @came_from[place] {
      some(previous) => @found.has(previous) and is_linked(network, previous, place)
      none => network.starts.has(place)
    }
  }
}

fn Search.reach(edit self, place: Int, from: Int?) {
  if @is_reached[place] { return }
  @is_reached[place] = true
  @came_from[place] = from
  @found.push(place)
}

// The search is breadth first, so it finds a shortest route to each place.
pub fn search(network: Network, open: [Bool]) -> Search {
  claim result.is_reached.size == open.size
  claim every place in 0..open.size { result.is_reached[place] == is_joined(network, open, place) }
  claim result.leads_back(network)

  var state = Search {
    is_reached: List.filled(open.size, false),
    came_from: List<Int?>.filled(open.size, none),
    found: [],
  }

  for at, start in network.starts {
    invariant has_open_ones(state.found, open, network.starts[..at])

    if open[start] {
      proof start_is_joined(network, open, start)
      state.reach(start, none)
    }
  }

  var done = 0
  while done < state.found.size {
    // Nothing is found without a route, and no open neighbor of a finished place is missed.
    invariant every place in state.found { is_joined(network, open, place) }
    invariant every i in 0..done { is_explored(network, open, state.found, state.found[i]) }

    state.explore(network, open, copy state.found[done])
    done += 1
  }

  // Every place that was found has now been explored, so an open route can only stay among them.
  prove every route: Route {
    if is_open_route(network, open, route.places) {
      state.found.has(route.places[route.places.size - 1])
    }
  }

  state
}

fn Search.explore(edit self, network: Network, open: [Bool], here: Int) {
  proved require @is_reached.size == open.size and is_joined(network, open, here)
  proved require every place in @found { is_joined(network, open, place) }
  proved require @leads_back(network) and @found.has(here)
  claim @leads_back(network)
  claim @is_reached.size == open.size and (old @found).is_prefix_of(@found)
  claim every place in @found { is_joined(network, open, place) }
  claim is_explored(network, open, @found, here)

  for next in network.links[here] {
    if open[next] {
      proof next_is_joined(network, open, here, next)
      @reach(next, here)
    }
  }
}

// Whether the way is unbroken, keeps to the places that were reached, and ends at a start.
pub spec fn Search.is_way_back(self, network: Network, way: [Int]) -> Bool {
  way.size > 0
    and network.starts.has(way[way.size - 1])
    and (every place in way { @found.has(place) })
    and every i in 1..way.size { is_linked(network, way[i], way[i - 1]) }
}

// The places from this one back to a start, or no places if it wasn't reached.
pub fn Search.way_back(self, place: Int) -> List<Int> {
  claim result.first() == if @is_reached[place] { some(place) } else { none }
  claim every network: Network {
    if @leads_back(network) and @is_reached[place] { @is_way_back(network, result) }
  }

  if not @is_reached[place] { return [] }
  var way: List<Int> = [place]
  while @came_from[way[way.size - 1]] is some(previous) { way.push(previous) }
  way
}

spec fn has_open_ones(found: [Int], open: [Bool], places: [Int]) -> Bool {
  every place in places {
    if 0 <= place < open.size and open[place] { found.has(place) }
  }
}

spec fn is_explored(network: Network, open: [Bool], found: [Int], place: Int) -> Bool {
  0 <= place < network.links.size and has_open_ones(found, open, network.links[place])
}

proof fn start_is_joined(network: Network, open: [Bool], start: Int) {
  require network.starts.has(start) and 0 <= start < open.size and open[start]
  claim is_joined(network, open, start)

  route = Route { places: [start] }
  prove is_open_route(network, open, route.places)
}

proof fn next_is_joined(network: Network, open: [Bool], here: Int, next: Int) {
  require is_joined(network, open, here) and is_linked(network, here, next)
  require 0 <= next < open.size and open[next]
  claim is_joined(network, open, next)

  prove every route: Route {
    if is_open_route(network, open, route.places) and route.places.last() == here {
      is_joined(network, open, next)
    }
  } by {
    longer = Route { places: route.places + [next] }
    prove is_open_route(network, open, longer.places)
  }
}
