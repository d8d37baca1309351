// How a mat meets the one across the street. This only gives warnings, and changes no tons or
// times.
import ./pass { Pass }
import ./sequence { Sequence }
import ./streets { Panel }

// A pass's widest overlap and widest bare strip, in feet. Each is 0 if it has none.
pub data Fit { overlap: Int = 0, bare_strip: Int = 0 }

pub fn Fit.needs_warning(self) -> Bool { @overlap > 0 or @bare_strip > 0 }

// Whether `other` paves the panel across the street from this pass, at this station.
spec fn is_across(other: Pass, pass: Pass, station: Int) -> Bool {
  other.lane.street == pass.lane.street
    and other.lane.side != pass.lane.side
    and other.low() <= station < other.high()
}

spec fn has_overlap(passes: [Pass], pass: Pass, station: Int, wider_than: Int) -> Bool {
  any other in passes {
    is_across(other, pass, station)
      and pass.width + other.width > pass.lane.street.width() + wider_than
  }
}

spec fn has_bare_strip(passes: [Pass], pass: Pass, station: Int, wider_than: Int) -> Bool {
  if every other in passes { not is_across(other, pass, station) } {
    return pass.width + wider_than < pass.lane.street.lane_feet
  }

  any other in passes {
    is_across(other, pass, station)
      and pass.width + other.width + wider_than < pass.lane.street.width()
  }
}

pub fn Fit.new(sequence: Sequence, pass: Pass) -> Fit {
  // There's a warning exactly when some panel overlaps another pass or leaves a bare strip.
  claim result.needs_warning() == any station in pass.low()..pass.high() {
    has_overlap(sequence.passes, pass, station, 0)
      or has_bare_strip(sequence.passes, pass, station, 0)
  }

  // It gives the widest of each.
  claim every feet: Size {
    (result.overlap > feet) == any station in pass.low()..pass.high() {
      has_overlap(sequence.passes, pass, station, feet)
    }
  }

  claim every feet: Size {
    (result.bare_strip > feet) == any station in pass.low()..pass.high() {
      has_bare_strip(sequence.passes, pass, station, feet)
    }
  }

  var fit = Fit {}
  for station in pass.low()..pass.high() {
    invariant every feet: Size {
      (fit.bare_strip > feet)
        == any done in pass.low()..station { has_bare_strip(sequence.passes, pass, done, feet) }
    }

    excess = excess_feet(sequence, pass, station)
    fit.overlap = max(fit.overlap, excess)
    fit.bare_strip = max(fit.bare_strip, -excess)
  }

  fit
}

// It's positive for an overlap, and negative for a bare strip.
fn excess_feet(sequence: Sequence, pass: Pass, station: Int) -> Int {
  claim every feet: Size {
    (result > feet) == has_overlap(sequence.passes, pass, station, feet)
  }

  claim every feet: Size {
    (-result > feet) == has_bare_strip(sequence.passes, pass, station, feet)
  }

  street = pass.lane.street
  other = sequence.position_of(Panel { lane: pass.lane, station }.across())
    else return min(pass.width - street.lane_feet, 0)
  pass.width + sequence.passes[other].width - street.width()
}
