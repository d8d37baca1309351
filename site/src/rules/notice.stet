// What a street's door notice says.
import ./access { has_way_out }
import ./addresses { Address, addresses }
import ./day { Day }
import ./network { network }
import ./span { Hours, union }
import ./streets { Street }

pub data Entry { address: Address, hours: Hours }

// `hours` is when anyone on the street is cut off.
pub data Notice { street: Street, entries: List<Entry>, hours: Hours }

pub fn notice_for(street: Street, day: Day) -> Notice {
  // It lists all of the street's addresses, and no others.
  claim every address in addresses {
    (address.street() == street) == result.entries.any(entry => entry.address == address)
  }

  // Each one's hours are exactly the minutes in which it has no way out.
  claim every entry in result.entries {
    every minute: Size {
      entry.hours.has(minute) != has_way_out(network, day.closures, entry.address.driveways, minute)
    }
  }

  claim every minute: Int {
    result.hours.has(minute) == result.entries.any(entry => entry.hours.has(minute))
  }

  everyone =
    List.filled_by(addresses.size, i => Entry { address: addresses[i], hours: day.outages[i] })
  entries = everyone.filter(entry => entry.address.street() == street)
  Notice { street, entries, hours: union(entries.map(entry => entry.hours)) }
}

// A street needs a notice if anyone on it is cut off, whether or not it's being paved itself.
pub fn needed_notices(day: Day) -> List<Notice> {
  Street.all.map(street => notice_for(street, day)).filter(notice => not notice.hours.is_empty())
}
