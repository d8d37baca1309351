// Shows how the selected address gets out, or how long it has to wait.
import icons { Icon }
import ../rules/addresses { addresses }
import ../rules/network { panels }
import ../state/clock
import ../state/desk
import ../state/selection
import ../wording
import ./buildings { mouth_of, setback }
import ./geometry { panel_center, svg_points }

pub view WayOut() {
  address = selection.address else return
  way = clock.snapshot.way_out(addresses[address])
  driveway = way.first() else return
  points = svg_points(
    [mouth_of(driveway).ahead(setback).point()]
      + way.map(place => panel_center(panels[place]).point())
  )

  <g class="way-out">
    <polyline class="halo" points={points}/>
    <polyline class="route" points={points}/>
  </g>
}

pub view AddressStatus() {
  address = selection.address else return

  <div class="verdict address-status" class.broken={not clock.snapshot.is_reachable[address]}>
    <p><b>{addresses[address].title()}</b> <span>{status(address)}</span></p>
    <button
      class="ghost icon small"
      aria-label="Close address"
      on.click={selection.select_address(none)}
    >
      <Icon name={icons.x}/>
    </button>
  </div>
}

fn status(address: Size) -> Text {
  outage = desk.day.outages[address].spans.first_where(span => span.to > clock.minute)
    else return "Can get out from now on"
  if outage.has(clock.minute) { return "No way out until {wording.time(outage.to)}" }
  "Can get out until {wording.time(outage.from)}"
}
