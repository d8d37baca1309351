// The places that have to stay reachable, and whether a day keeps them so.
import ./access { forever, has_way_out }
import ./addresses { addresses, fire_station, index_of, school }
import ./day { Day }
import ./network { network }
import ./plan { Plan }
import ./span { Hours, Span, minutes_per_day }

// `address` is a position in `addresses`. Work can run past midnight, so `span` comes round again
// each day.
pub data Protection { address: Size, span: Span } where address < addresses.size

pub const all_day_for_fire = Protection {
  address: index_of(fire_station),
  span: Span { from: 0, to: minutes_per_day },
}

pub fn dismissal(plan: Plan) -> Protection {
  span = Span { from: plan.dismissal, to: plan.dismissal + plan.dismissal_minutes }
  Protection { address: index_of(school), span }
}

pub fn protections(plan: Plan) -> List<Protection> {
  claim every protected: Protection {
    result.has(protected)
      == ((plan.protects_fire_station and protected == all_day_for_fire)
        or (plan.protects_school and protected == dismissal(plan)))
  }

  var chosen = List<Protection>()
  if plan.protects_fire_station { chosen.push(all_day_for_fire) }
  if plan.protects_school { chosen.push(dismissal(plan)) }
  chosen
}

fn Protection.covers(self, minute: Int) -> Bool {
  (minute - @span.from).floor_mod(minutes_per_day) < @span.minutes()
}

// The protected minutes of this window.
pub fn Protection.within(self, window: Span) -> Hours {
  claim every minute: Int {
    result.has(minute) == (window.has(minute) and @covers(minute))
  }

  var hours = Hours()
  for now in window.from..window.to {
    invariant every minute: Int {
      hours.has(minute) == (window.from <= minute < now and @covers(minute))
    }

    if @covers(now) { hours.add(Span { from: now, to: now + 1 }) }
  }

  hours
}

// The protected minutes in which the address is cut off.
pub fn Protection.breaches(self, day: Day) -> List<Span> {
  claim every minute in 0..forever {
    result.any(span => span.has(minute))
      == (@covers(minute)
        and not has_way_out(network, day.closures, addresses[@address].driveways, minute))
  }

  claim every span in result { 0 <= span.from < span.to }

  outages = day.outages[@address].spans
  var found = List<Span>()
  for at, outage in outages {
    invariant every minute: Int {
      found.any(span => span.has(minute))
        == (@covers(minute) and outages[..at].any(span => span.has(minute)))
    }

    found.extend(@within(outage).spans)
  }

  prove every span in found { day.outages[@address].has(span.from) }
  found
}

pub fn Protection.is_kept(self, day: Day) -> Bool {
  claim result == every minute in 0..forever {
    if @covers(minute) {
      has_way_out(network, day.closures, addresses[@address].driveways, minute)
    }
  }

  found = @breaches(day)

  // A breach's first minute is one with no way out.
  prove if found.first() is some(first) {
    @covers(first.from) and day.outages[@address].has(first.from)
  }

  found.is_empty()
}

spec fn traps_fire_station(plan: Plan, day: Day, minute: Size) -> Bool {
  plan.protects_fire_station
    and not has_way_out(network, day.closures, fire_station.driveways, minute)
}

// School lets out at the same time on every day that the work runs into.
spec fn traps_school(plan: Plan, day: Day, minute: Size) -> Bool {
  plan.protects_school
    and (minute - plan.dismissal).floor_mod(24 * 60) < plan.dismissal_minutes
    and not has_way_out(network, day.closures, school.driveways, minute)
}

pub fn breaches(plan: Plan, day: Day) -> List<Span> {
  claim every minute: Size {
    result.any(span => span.has(minute))
      == (traps_fire_station(plan, day, minute) or traps_school(plan, day, minute))
  }

  // So that there's no warning without cause, each has at least one of the day's minutes.
  claim every span in result { 0 <= span.from < span.to }

  protections(plan).flat_map(protected => protected.breaches(day))
}
