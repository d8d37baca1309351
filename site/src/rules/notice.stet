// What a street's door notice says.
import ./access { has_way_out }
import ./addresses { Address, addresses }
import ./day { Day }
import ./network { network }
import ./span { Hours, union }
import ./streets { Street }

pub data Entry { address: Address, hours: Hours }

// `hours` is when anyone on the street is cut off.
pub data Notice { street: Street, entries: List<Entry>, hours: Hours }

pub fn notice_for(street: Street, day: Day) -> Notice {
  claim result.street == street

  // It lists all of the street's addresses, and no others.
  claim every address in addresses {
    (address.street() == street) == result.entries.any(entry => entry.address == address)
  }

  // Each one's hours are exactly the minutes in which it has no way out.
  claim every entry in result.entries {
    every minute: Size {
      entry.hours.has(minute) != has_way_out(network, day.closures, entry.address.driveways, minute)
    }
  }

  claim every minute: Int {
    result.hours.has(minute) == result.entries.any(entry => entry.hours.has(minute))
  }

  everyone =
    List.filled_by(addresses.size, i => Entry { address: addresses[i], hours: day.outages[i] })
  entries = everyone.filter(entry => entry.address.street() == street)
  Notice { street, entries, hours: union(entries.map(entry => entry.hours)) }
}

// Whether its street's notice gives this address every minute in which it has no way out.
spec fn is_warned(address: Address, notices: [Notice], day: Day) -> Bool {
  every minute: Size {
    has_way_out(network, day.closures, address.driveways, minute) or any notice in notices {
      notice.street == address.street()
        and any entry in notice.entries { entry.address == address and entry.hours.has(minute) }
    }
  }
}

// A street needs a notice if anyone on it is cut off, whether or not it's being paved itself.
pub fn needed_notices(day: Day) -> List<Notice> {
  // Nobody is cut off without notice.
  claim every address in addresses { is_warned(address, result, day) }

  // Each is a street's whole notice. No street gets two, or one that it doesn't need.
  claim every notice in result {
    notice == notice_for(notice.street, day) and not notice.hours.is_empty()
  }

  claim every later in 0..result.size {
    every earlier in 0..later { result[earlier].street != result[later].street }
  }

  var needed = List<Notice>()
  for at, street in Street.all {
    invariant every notice in needed { Street.all[..at].has(notice.street) }
    invariant every address in addresses {
      if Street.all[..at].has(address.street()) { is_warned(address, needed, day) }
    }

    notice = notice_for(street, day)
    if not notice.hours.is_empty() { needed.push(notice) }
  }

  needed
}
