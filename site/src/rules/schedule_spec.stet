// What it means for a day to be timed by the rules, which `follows` sums up. Nothing here runs.
// schedule.stet is proved to meet it, and shares no numbers with it, so that a slip there shows.
import ./access { is_first_chance, is_open_way }
import ./lunch { is_lunch_before }
import ./network { network, panels, place_of }
import ./pass { Pass }
import ./plan { Plan, TonsPerHour }
import ./routes { Network }
import ./run { Move, Run, Slab, closure }
import ./span { Span }

pub spec fn minutes_to_deliver(pounds: Int, tons_per_hour: TonsPerHour) -> Int {
  opaque
  (pounds * 60).ceil_div(tons_per_hour * 2000)
}

// Whether the pass's next panel, after `count` others, takes as long as the plant needs to deliver
// its mix, and then cools by the plan's rule. That's in minutes for each inch, or four quarters.
pub spec fn is_paced(plan: Plan, pass: Pass, pounds_before: Int, count: Int, slab: Slab) -> Bool {
  slab.laid - slab.entered
      == minutes_to_deliver(pounds_before + (count + 1) * pass.panel_pounds(), plan.delivery)
        - minutes_to_deliver(pounds_before + count * pass.panel_pounds(), plan.delivery)
    and slab.opens == slab.laid + (plan.cooling * pass.thickness).ceil_div(4)
}

pub spec fn carries_straight_on(done: Pass, next: Pass) -> Bool {
  next.lane == done.lane and next.from == done.to
}

// When each place is hot, as far as these runs go.
pub spec fn closures_of(runs: [Run]) -> [Span?] { panels.map(panel => closure(runs, panel)) }

// The same, once these first slabs of another pass are down too.
pub spec fn closures_with(closures: [Span?], pass: Pass, slabs: [Slab]) -> [Span?] {
  require closures.size == panels.size

  range_list(0, panels.size).map(place => {
    count = pass.count_before(panels[place])
    is_new = pass.covers(panels[place]) and count < slabs.size
    if is_new { some(slabs[count].hot_span()) } else { closures[place] }
  })
}

// The paver may step off the panel that it last laid, so to the paver that one isn't hot.
pub spec fn leaving(closures: [Span?], here: Int) -> [Span?] {
  range_list(0, closures.size).map(place => if place == here { none } else { closures[place] })
}

// Whether the paver leaves at its first chance, by a route that's open, and takes the time for it.
pub spec fn is_move_to(next: Pass, closures: [Span?], ready: Int, move: Move) -> Bool {
  (here, goal) = (place_of(move.after.last_panel()), place_of(next.panel_after(0)))
  streets = Network { ..network, starts: [here] }
  ahead = leaving(closures, here)
  is_first_chance(streets, ahead, goal, ready, move.span.from)
    and is_open_way(streets, ahead, goal, move.span.from, move.route)
    and move.span.to == move.span.from + 4 + ((move.route.size - 1) * 25).ceil_div(200)
}

// Whether the paver enters each panel at the trucks' first chance, and lays it at the plant's pace.
pub spec fn is_laid(
  plan: Plan,
  pass: Pass,
  closures: [Span?],
  pounds_before: Int,
  arrives: Int,
  slabs: [Slab],
) -> Bool {
  require closures.size == panels.size

  every count, slab in slabs {
    slab.ready == (if count == 0 { arrives } else { slabs[count - 1].laid })
      and is_first_chance(
        network,
        closures_with(closures, pass, slabs[..count]),
        place_of(pass.panel_after(count)),
        slab.ready,
        slab.entered,
      )
      and is_paced(plan, pass, pounds_before, count, slab)
  }
}

// Whether the run is timed by the plan's rules, given all the runs before it.
pub spec fn follows(plan: Plan, earlier: [Run], run: Run) -> Bool {
  arrives = run.move?.span.to else run.wait.to
  run.pounds_before == earlier.sum(it => it.pass.pounds())
    and is_lunch_before(run.pass, plan, earlier, run.lunch)
    and run.wait.from == (run.lunch?.to else earlier.last()?.end() else plan.start)
    and run.wait.to == run.wait.from + run.pass.wait
    and match (earlier.last(), run.move) {
      (some(done), some(move)) => not carries_straight_on(done.pass, run.pass)
        and move.after == done.pass
        and is_move_to(run.pass, closures_of(earlier), run.wait.to, move)
      (some(done), none) => carries_straight_on(done.pass, run.pass)
      (none, move) => move is none
    }
    and is_laid(plan, run.pass, closures_of(earlier), run.pounds_before, arrives, run.slabs)
}
