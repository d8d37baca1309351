// The places that have to stay reachable, and whether a day keeps them so.
import ./access { forever, has_way_out }
import ./addresses { addresses, fire_station, index_of, school }
import ./day { Day }
import ./network { network }
import ./plan { Plan }
import ./span { Span }

// `address` is a position in `addresses`.
pub data Protection { address: Size, span: Span }

pub const all_day_for_fire = Protection {
  address: index_of(fire_station),
  span: Span { from: 0, to: forever },
}

pub fn dismissal(plan: Plan) -> Protection {
  span = Span { from: plan.dismissal, to: plan.dismissal + plan.dismissal_minutes }
  Protection { address: index_of(school), span }
}

pub fn protections(plan: Plan) -> List<Protection> {
  var chosen = List<Protection>()
  if plan.protects_fire_station { chosen.push(all_day_for_fire) }
  if plan.protects_school { chosen.push(dismissal(plan)) }
  chosen
}

// The protected minutes in which the address is cut off.
pub fn Protection.breaches(self, day: Day) -> List<Span> {
  require @address < addresses.size
  claim every minute: Size {
    result.any(span => span.has(minute))
      == (@span.has(minute)
        and not has_way_out(network, day.closures, addresses[@address].driveways, minute))
  }

  day.outages[@address].within(@span)
}

pub fn breaches(plan: Plan, day: Day) -> List<Span> {
  protections(plan).flat_map(protected => protected.breaches(day))
}
