// Everything that follows from a plan. The map draws a Snapshot, and the notices list `outages`.
import ./access { find_outages, forever, has_way_out, is_exact, open_at }
import ./addresses { Address, addresses }
import ./hold { Hold, holds_of, minutes_held }
import ./network { network, panels }
import ./plan { Plan }
import ./routes { Search, is_joined, is_linked }
import ./run { Run, closure, is_closure_of }
import ./schedule { time_passes }
import ./span { Hours, Span }
import ./streets { Panel }
import ./surface { Surface, surface }

// `closures` has an item for each of `panels`, and `outages` has one for each of `addresses`.
pub type Day {
  pub readonly runs: List<Run>,
  pub readonly closures: List<Span?>,
  pub readonly outages: List<Hours>,
}
  claim every run in @runs { run.pass.leaves_room() }
  claim @closures.size == panels.size
  claim every place in 0..panels.size { @closures[place] == closure(@runs, panels[place]) }
  claim @outages.size == addresses.size
  claim every i in 0..addresses.size {
    is_exact(@outages[i], network, @closures, addresses[i].driveways, forever)
  }

pub fn Day.new(plan: Plan) -> Day {
  claim result.runs.map(run => run.pass) == plan.sequence.passes

  // A panel is closed for a time exactly when some pass paves it.
  claim every place in 0..panels.size {
    (result.closures[place] is none)
      == every run in result.runs { not run.pass.covers(panels[place]) }
  }

  // It closes as the paver enters it, and opens when it has cooled by the plan's rule.
  claim result.runs == time_passes(plan)
  claim every place in 0..panels.size {
    is_closure_of(result.closures[place], panels[place], result.runs)
  }

  runs = time_passes(plan)
  closures = panels.map(panel => closure(runs, panel))
  outages = find_outages(network, closures, addresses.map(address => address.driveways))
  Day { runs, closures, outages }
}

// The neighborhood at one minute. `is_reachable` has an item for each of `addresses`.
pub type Snapshot {
  pub readonly surfaces: List<Surface>,
  pub readonly search: Search,
  pub readonly is_reachable: List<Bool>,
}
  // The search, which places the flags, is stopped by the panels that are drawn hot and no others.
  claim @search.is_reached.size == @surfaces.size
  claim every place in 0..@surfaces.size {
    @search.is_reached[place] == is_joined(network, not_hot(@surfaces), place)
  }
  claim @search.leads_back(network)

spec fn not_hot(surfaces: [Surface]) -> [Bool] { surfaces.map(drawn => drawn != :hot) }

// The width of the hot mat that's been laid along this panel, or 0 if there's none at this minute.
spec fn Day.hot_feet(self, panel: Panel, minute: Size) -> Int {
  run = @runs.first_where(it => it.pass.covers(panel)) else return 0
  if closure(@runs, panel) is some(hot) and hot.has(minute) { run.pass.width } else { 0 }
}

pub fn Day.at(self, minute: Size) -> Snapshot {
  claim result.is_reachable.size == addresses.size

  // A panel is milled until it closes, hot while it's closed, and open from then on.
  claim result.surfaces.size == @closures.size
  claim every place, closed in @closures {
    match result.surfaces[place] {
      :untouched => closed is none
      :milled => closed is some(span) and minute < span.from
      :hot => closed is some(span) and span.from <= minute < span.to
      :open => closed is some(span) and span.to <= minute
    }
  }

  // An address is reachable exactly when an unbroken open route joins it to the map's edge.
  claim every i in 0..addresses.size {
    result.is_reachable[i] == has_way_out(network, @closures, addresses[i].driveways, minute)
  }

  // Its no-access hours agree with the map, at every minute.
  claim every i in 0..addresses.size { result.is_reachable[i] != @outages[i].has(minute) }

  // Nobody is told that they can get out when all of their driveways are drawn on hot asphalt.
  claim every i in 0..addresses.size {
    if result.is_reachable[i] {
      any place in addresses[i].driveways {
        result.surfaces.get(place) is some(:untouched | :milled | :open)
      }
    }
  }

  // Wherever a lane shows as open, at least 10 feet of the street are clear of hot asphalt.
  claim every place, panel in panels {
    if result.surfaces[place] != :hot {
      panel.lane.street.width() - @hot_feet(panel, minute) - @hot_feet(panel.across(), minute) >= 10
    }
  }

  surfaces = @closures.map(closed => surface(closed, minute))
  search = routes.search(network, open_at(@closures, minute))
  is_reachable = addresses.map(address => address.driveways.any(place => search.is_reached[place]))
  Snapshot { surfaces, search, is_reachable }
}

// The shortest open route from one of its driveways to the map's edge, or no places if there's
// none.
pub fn Snapshot.way_out(self, address: Address) -> List<Int> {
  claim result.is_empty()
    == not any place in address.driveways { is_joined(network, not_hot(@surfaces), place) }

  // It leads from a driveway to the edge without a break, and nobody is sent over hot asphalt.
  claim if result.first() is some(first) { address.driveways.has(first) }
  claim if result.last() is some(last) { network.starts.has(last) }
  claim every i in 1..result.size { is_linked(network, result[i], result[i - 1]) }
  claim every place in result { @surfaces.get(place) is some(:untouched | :milled | :open) }

  ways = address.driveways.map(place => @search.way_back(place))
  ways.filter(way => not way.is_empty()).min_by(way => way.size) else []
}

// Whether this place could be driven on, but has no way out.
pub fn Snapshot.is_stranded(self, place: Int) -> Bool {
  claim result == (@surfaces[place] != :hot and not is_joined(network, not_hot(@surfaces), place))

  @surfaces[place] != :hot and not @search.is_reached[place]
}

pub fn Day.paving_ends(self) -> Int? { @runs.last()?.end() }

// This needn't be the last pass's time, since an earlier one may be thicker.
pub fn Day.all_open(self) -> Int? { @runs.map(run => run.opens()).max() }

pub fn Day.lunch(self) -> Span? {
  claim (result is none) == every run in @runs { run.lunch is none }
  claim if result is not none {
    any run in @runs { run.lunch == result }
  }

  @runs.first_where(run => run.lunch is not none)?.lunch
}

pub fn Day.holds(self) -> List<Hold> { @runs.flat_map(holds_of) }
pub fn Day.held_minutes(self) -> Int { minutes_held(@holds()) }

pub fn Day.affected_count(self) -> Int { @outages.count(hours => not hours.is_empty()) }

// The time without a way out, added up over all the addresses.
pub fn Day.cut_off_minutes(self) -> Int { @outages.sum(hours => hours.minutes()) }

// The longest that any address is cut off at a stretch.
pub fn Day.longest_outage(self) -> Int {
  @outages.flat_map(hours => hours.spans.map(span => span.minutes())).max() else 0
}

pub data Step { minute: Int, count: Int }

// How many addresses are cut off, at each minute when that may change.
pub fn Day.cut_off_counts(self) -> List<Step> {
  changes = Set.of(@outages.flat_map(hours => hours.spans.flat_map(span => [span.from, span.to])))
  changes.keys()
    .sorted()
    .map(minute => Step { minute, count: @outages.count(hours => hours.has(minute)) })
}
