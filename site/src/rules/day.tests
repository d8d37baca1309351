import ./helpers { Stroke, apron, at, back_drive, depot_west_lane, drawn_plan, pass_on, plan_of }
import ./pass { Pass }

fn outages_of(title: Str, passes: [Pass]) -> List<(Int, Int)> {
  address = addresses.find_where(it => it.title() == title) else panic("no such address")
  Day(plan_of(passes)).outages[address].spans.map(span => (span.from, span.to))
}

test "with no passes, nobody is ever cut off" {
  expect Day(Plan {}).outages.all(hours => hours.is_empty())
}

// A panel of these streets takes 1.2 minutes to lay, and 80 to cool.
test "a home is cut off while its own panel is hot, and the one across the street isn't" {
  passes = [pass_on(:alder, :left, 0, 10)]
  expect outages_of("11 Alder Avenue", passes) == [(at(7, 6), at(8, 28))]
  expect outages_of("12 Alder Avenue", passes).is_empty()
}

test "a cul-de-sac is trapped from when its mouth's second panel closes until its first opens" {
  expect outages_of("17 Wren Court", [depot_west_lane]) == [(at(7, 9), at(8, 29))]
}

test "the fire station is only cut off while both of its driveways are" {
  station = "39 Mill Road (fire station)"
  expect outages_of(station, [apron]).is_empty() and outages_of(station, [back_drive]).is_empty()

  // The apron is down at 7:02, and the move of 225 feet takes 6 minutes.
  expect outages_of(station, [apron, back_drive]) == [(at(7, 8), at(8, 22))]
  expect outages_of(station, [apron, Pass { ..back_drive, wait: 74 }]).is_empty()
}

test "the longest outage is one stretch, and not an address's total" {
  day = Day(plan_of([depot_west_lane, Pass { ..pass_on(:wren, :right, 2, 3), wait: 120 }]))
  expect day.longest_outage() == 81
}

// Lets "can get out" spread from the map's edge until it stops, using only the surfaces that are
// drawn.
fn flood(surfaces: [Surface]) -> List<Bool> {
  var is_out = List.filled(panels.size, false), has_spread = true
  while has_spread {
    has_spread = false
    for place in 0..panels.size {
      if is_out[place] or surfaces[place] == :hot { continue }
      if network.starts.has(place) or network.links[place].any(next => is_out[next]) {
        is_out[place] = true
        has_spread = true
      }
    }
  }

  is_out
}

test "the hours match a plain flood over the surfaces" (strokes: List<Stroke>, elapsed: u8) {
  day = Day(drawn_plan(strokes))
  minute = at(7, 0) + 2 * Int(elapsed)
  is_out = flood(day.at(minute).surfaces)
  for i, address in addresses {
    expect day.outages[i].has(minute) == not address.driveways.any(place => is_out[place])
  }
}

// The fewest panels by which each place can get out, or none if it can't.
fn panels_to_edge(surfaces: [Surface]) -> List<Int?> {
  var fewest = List<Int?>.filled(panels.size, none), ring = network.starts, count = 1
  while not ring.is_empty() {
    fresh = Set.of(ring.filter(place => surfaces[place] != :hot and fewest[place] is none)).keys()
    for place in fresh { fewest[place] = count }
    ring = fresh.flat_map(place => network.links[place])
    count += 1
  }

  fewest
}

test "the way out that's traced is as short as any" (strokes: List<Stroke>, elapsed: u8) {
  snapshot = Day(drawn_plan(strokes)).at(at(7, 0) + 2 * Int(elapsed))
  fewest = panels_to_edge(snapshot.surfaces)
  for address in addresses {
    shortest = address.driveways.filter_map(place => fewest[place]).min() else 0
    expect snapshot.way_out(address).size == shortest
  }
}
