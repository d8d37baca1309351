// The places that have to stay reachable, and whether a day keeps them so.
import ./access { forever, has_way_out }
import ./addresses { addresses, fire_station, index_of, school }
import ./day { Day }
import ./network { network }
import ./plan { Plan }
import ./span { Span }

// `address` is a position in `addresses`.
pub data Protection { address: Size, span: Span } where address < addresses.size

pub const all_day_for_fire = Protection {
  address: index_of(fire_station),
  span: Span { from: 0, to: forever },
}

pub fn dismissal(plan: Plan) -> Protection {
  span = Span { from: plan.dismissal, to: plan.dismissal + plan.dismissal_minutes }
  Protection { address: index_of(school), span }
}

pub fn protections(plan: Plan) -> List<Protection> {
  claim every protected: Protection {
    result.has(protected)
      == ((plan.protects_fire_station and protected == all_day_for_fire)
        or (plan.protects_school and protected == dismissal(plan)))
  }

  var chosen = List<Protection>()
  if plan.protects_fire_station { chosen.push(all_day_for_fire) }
  if plan.protects_school { chosen.push(dismissal(plan)) }
  chosen
}

// The protected minutes in which the address is cut off.
pub fn Protection.breaches(self, day: Day) -> List<Span> {
  claim every minute: Size {
    result.any(span => span.has(minute))
      == (@span.has(minute)
        and not has_way_out(network, day.closures, addresses[@address].driveways, minute))
  }

  day.outages[@address].within(@span)
}

pub fn Protection.is_kept(self, day: Day) -> Bool {
  claim result == every minute in max(@span.from, 0)..@span.to {
    has_way_out(network, day.closures, addresses[@address].driveways, minute)
  }

  found = @breaches(day)

  // A breach's first minute is one with no way out.
  prove if found.first() is some(first) {
    @span.has(first.from) and day.outages[@address].has(first.from)
  }

  found.is_empty()
}

spec fn traps_fire_station(plan: Plan, day: Day, minute: Size) -> Bool {
  plan.protects_fire_station
    and not has_way_out(network, day.closures, fire_station.driveways, minute)
}

// School lets out at the same time on every day that the work runs into.
spec fn traps_school(plan: Plan, day: Day, minute: Size) -> Bool {
  plan.protects_school
    and (minute - plan.dismissal).floor_mod(24 * 60) < plan.dismissal_minutes
    and not has_way_out(network, day.closures, school.driveways, minute)
}

pub fn breaches(plan: Plan, day: Day) -> List<Span> {
  claim every minute: Size {
    result.any(span => span.has(minute))
      == (traps_fire_station(plan, day, minute) or traps_school(plan, day, minute))
  }

  // So that there's no warning without cause, each has at least one of the day's minutes.
  claim every span in result { 0 <= span.from < span.to }

  protections(plan).flat_map(protected => protected.breaches(day))
}
