// Works out when a set of driveways has no way out, and when the crew has a way in.
// `closures[place]` is when that place is hot.
import ./routes { Network, is_joined, is_linked }
import ./span { Hours, Span }
import ./surface { surface }

pub const forever = Int.max_value()

pub fn open_at(closures: [Span?], minute: Int) -> List<Bool> {
  claim result == open_places(closures, minute)

  closures.map(closed => surface(closed, minute) != :hot)
}

pub spec fn open_places(closures: [Span?], minute: Int) -> [Bool] {
  closures.map(closed => not (closed is some(span) and span.from <= minute < span.to))
}

// Whether an unbroken open route joins any of these driveways to the map's edge.
pub spec fn has_way_out(
  network: Network,
  closures: [Span?],
  driveways: [Int],
  minute: Int,
) -> Bool {
  any driveway in driveways { is_joined(network, open_places(closures, minute), driveway) }
}

// For each set of driveways, the spans in which none of them has a way out.
pub fn find_outages(network: Network, closures: [Span?], driveways: [List<Int>]) -> List<Hours> {
  claim result.size == driveways.size
  claim every i in 0..result.size {
    is_exact(result[i], network, closures, driveways[i], forever)
  }

  var outages = List.filled(driveways.size, Hours()), minute = 0
  while minute < forever {
    invariant outages.size == driveways.size and minute >= 0
    invariant every i in 0..outages.size {
      is_exact(outages[i], network, closures, driveways[i], minute)
    }

    // Nothing opens or closes in this span, so one search does for all of it.
    span = Span { from: minute, to: next_change(closures, minute) }
    search = routes.search(network, open_at(closures, minute))
    for at in 0..driveways.size {
      invariant every i in 0..at {
        is_exact(outages[i], network, closures, driveways[i], span.to)
      }

      invariant every i in at..outages.size {
        is_exact(outages[i], network, closures, driveways[i], span.from)
      }

      if not driveways[at].any(place => search.is_reached[place]) { outages[at].add(span) }
    }

    minute = span.to
  }

  outages
}

// Whether these hours are exactly the minutes before `end` in which there's no way out.
pub spec fn is_exact(
  hours: Hours,
  network: Network,
  closures: [Span?],
  driveways: [Int],
  end: Int,
) -> Bool {
  every minute: Int {
    hours.has(minute)
      == (0 <= minute < end and not has_way_out(network, closures, driveways, minute))
  }
}

// Whether `minute` is the first, from `ready` on, when an open route joins the place to a start.
pub spec fn is_first_chance(
  network: Network,
  closures: [Span?],
  place: Int,
  ready: Int,
  minute: Int,
) -> Bool {
  ready <= minute
    and is_joined(network, open_places(closures, minute), place)
    and every sooner in ready..minute {
      not is_joined(network, open_places(closures, sooner), place)
    }
}

// Whether the way leads from the place back to a start, with no break and over nothing hot.
pub spec fn is_open_way(
  network: Network,
  closures: [Span?],
  place: Int,
  minute: Int,
  way: [Int],
) -> Bool {
  way.first() == place
    and network.starts.has(way[way.size - 1])
    and (every i in 1..way.size { is_linked(network, way[i], way[i - 1]) })
    and every step in way { open_places(closures, minute).get(step) == true }
}

// The first minute from `ready` on when the place can be reached, and its shortest way back then.
pub fn first_way(network: Network, closures: [Span?], place: Int, ready: Int) -> (Int, List<Int>) {
  claim is_first_chance(network, closures, place, ready, result.0)
  claim is_open_way(network, closures, place, result.0, result.1)
  claim if every closed in closures { closed is none } { result.0 == ready }

  var minute = ready
  loop {
    search = routes.search(network, open_at(closures, minute))
    if search.is_reached[place] { return (minute, search.way_back(place)) }
    minute = next_change(closures, minute)
    if minute == forever { panic("no street leads to that place") }
  }
}

fn next_change(closures: [Span?], now: Int) -> Int {
  require now < forever
  claim result > now
  claim every minute in now..result { open_places(closures, minute) == open_places(closures, now) }

  var next = forever
  for closed in closures {
    span = closed else continue
    if span.from > now { next = min(next, span.from) }
    if span.to > now { next = min(next, span.to) }
  }

  next
}
