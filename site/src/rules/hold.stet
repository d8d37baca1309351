// The times when the crew is forced to stand, and why.
import ./pass { Pass }
import ./run { Run }
import ./span { Span }

// Who has no way to the panel ahead.
pub type Cause = paver | trucks

// The paver stands `count` panels along `pass`. If it's yet to move, that's the pass before.
pub data Hold { cause: Cause, span: Span, pass: Pass, count: Int }

pub fn Hold.station(self) -> Int {
  if @pass.from < @pass.to { @pass.from + @count } else { @pass.from - @count }
}

// Whether this minute comes after the pass's wait, and before the paver leaves for it.
pub spec fn is_paver_held(run: Run, minute: Int) -> Bool {
  run.move is some(move) and run.wait.to <= minute < move.span.from
}

// Whether the paver is ready for one of the pass's panels, and hasn't entered it.
pub spec fn is_held_for_trucks(run: Run, minute: Int) -> Bool {
  any slab in run.slabs { slab.ready <= minute < slab.entered }
}

// A pass's holds, in the order that they come.
pub fn holds_of(run: Run) -> List<Hold> {
  claim every hold in result { hold.span.from < hold.span.to }
  claim every minute: Int {
    result.any(hold => hold.cause == :paver and hold.span.has(minute)) == is_paver_held(run, minute)
  }

  claim every minute: Int {
    result.any(hold => hold.cause == :trucks and hold.span.has(minute))
      == is_held_for_trucks(run, minute)
  }

  var holds = List<Hold>()
  if run.move is some(move) and run.wait.to < move.span.from {
    span = Span { from: run.wait.to, to: move.span.from }
    holds.push(Hold { cause: :paver, span, pass: move.after, count: move.after.panel_count() })
  }

  for count, slab in run.slabs {
    span = Span { from: slab.ready, to: slab.entered }
    if span.from < span.to {
      holds.push(Hold { cause: :trucks, span, pass: run.pass, count })
    }
  }

  holds
}

pub fn minutes_held(holds: [Hold]) -> Int { holds.sum(hold => hold.span.minutes()) }
