// A pass with its place in the day. The list, the timeline and the map all read their times here.
import ./pass { Pass }
import ./span { Span }
import ./streets { Panel, panel_feet }

// When the paver is ready for a panel, when trucks can get there and it enters, when it has laid
// it, and when all of it has cooled.
pub data Slab { ready: Int, entered: Int, laid: Int, opens: Int }

pub fn Slab.hot_span(self) -> Span { Span { from: @entered, to: @opens } }

// The paver's trip from the end of the pass `after`, with its setup. `route` has the places from
// the next pass's first panel back to the one that it last laid.
pub data Move { after: Pass, route: List<Int>, span: Span }

pub fn Move.feet(self) -> Int { (@route.size - 1) * panel_feet }

// Once the pass before ends, any `lunch` comes first, and then `wait`. `slabs` are in the order
// that they're laid.
pub data Run {
  pass: Pass,
  pounds_before: Size,
  lunch: Span?,
  wait: Span,
  move: Move?,
  slabs: List<Slab>,
} where slabs.size == pass.panel_count()

pub fn Run.start(self) -> Int { @slabs[0].entered }
pub fn Run.end(self) -> Int { @slabs[@slabs.size - 1].laid }
pub fn Run.opens(self) -> Int { @slabs[@slabs.size - 1].opens }

pub fn Run.panels_entered(self, minute: Int) -> Int { @slabs.count(slab => slab.entered <= minute) }

// When the paver is laying this pass. A hold ends one stretch, and the next begins after it.
pub fn Run.stretches(self) -> List<Span> {
  var spans = List<Span>()
  for slab in @slabs {
    if spans.last()?.to == slab.entered {
      spans[spans.size - 1].to = slab.laid
    } else {
      spans.push(Span { from: slab.entered, to: slab.laid })
    }
  }

  spans
}

// Whether `closed` lasts from when the paver enters this panel until all of it has cooled, and is
// none if no pass paves it.
pub spec fn is_closure_of(closed: Span?, panel: Panel, runs: [Run]) -> Bool {
  span = closed else return every run in runs { not run.pass.covers(panel) }
  any run in runs {
    run.pass.covers(panel)
      and span.from == run.slabs[run.pass.count_before(panel)].entered
      and span.to == run.slabs[run.pass.count_before(panel)].opens
  }
}

// When this panel is closed, or none if it isn't paved today.
pub fn closure(runs: [Run], panel: Panel) -> Span? {
  claim is_closure_of(result, panel, runs)

  run = try runs.first_where(run => run.pass.covers(panel))
  run.slabs[run.pass.count_before(panel)].hot_span()
}
