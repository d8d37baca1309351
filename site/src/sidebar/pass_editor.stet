import icons { Icon }
import widgets/toasts
import ../rules/hold { holds_of }
import ../rules/pass { Pass, Wait, narrowest_mat }
import ../rules/run { Run }
import ../rules/streets { Station, Street, traffic_feet }
import ../state/desk
import ../state/selection
import ../wording
import ./fields { Measure }
import ./width_warning { WidthWarning }

pub view PassEditor() {
  at = selection.pass else return
  run = desk.day.runs[at]

  // The key starts the fields over when another pass is chosen, or this one is split.
  <section class="pass-editor" aria-label="Selected pass" key={(run.pass.id(), run.pass.high())}>
    <header>
      <h2>"Pass {at + 1}: {run.pass.lane.title()}"</h2>
      <button
        class="ghost icon small"
        aria-label="Close pass"
        on.click={selection.select_pass(none)}
      >
        <Icon name={icons.x}/>
      </button>
    </header>
    <Facts run={run}/>
    <MatFields at={at} pass={run.pass}/>
    if run.pass.panel_count() > 1 { <Splitter at={at} pass={run.pass}/> }
  </section>
}

view Facts(run: Run) {
  live holds = holds_of(run)

  <div class="summary">
    <p class="facts">{wording.extent(run.pass)}</p>
    <p class="move">
      if run.move is some(move) {
        "Move: {move.feet().with_commas()} ft, {move.span.minutes()} min with setup"
      } else {
        "No move"
      }
    </p>
    <ul class="holds">
      for hold in @holds key hold.span {
        <li class="time-held">"Held {wording.span(hold.span)}: {wording.cause(hold.cause)}"</li>
      }
      if @holds.is_empty() { <li>"No holds"</li> }
    </ul>
  </div>
}

fn set_width(at: Size, street: Street, feet: Int) {
  if feet < narrowest_mat {
    toasts.show("The screed can't lay a mat narrower than {narrowest_mat} feet.")
  } else if feet > street.widest_mat() {
    toasts.show(
      "{street.title} is {street.width()} feet wide, and a mat must leave {traffic_feet} feet for "
        + "traffic. The widest is {street.widest_mat()} feet."
    )
  } else {
    desk.change(plan => plan.sequence.set_width(at, feet))
  }
}

view MatFields(at: Size, pass: Pass) {
  street = pass.lane.street

  <div class="fields">
    <Measure label="Width" unit="ft" planned={pass.width}>
      view field(planned) {
        // It takes any Int, so that a refusal gives this street's limit and not the screed's.
        <input
          type="number"
          min={narrowest_mat}
          max={street.widest_mat()}
          aria-label="Width, in feet"
          aria-describedby="widths"
          value={planned}
          on.change={set_width(at, street, value)}
        />
      }
    </Measure>
    <label>
      "Thickness"
      <select
        value={pass.thickness}
        on.change={desk.change(plan => plan.sequence.set_thickness(at, value))}
      >
        for quarters in 4..=16 {
          <option value="{quarters}">{wording.inches(quarters)}</option>
        }
      </select>
    </label>
    <Measure label="Wait first" unit="min" planned={pass.wait}>
      view field(planned) {
        <input
          type="number"
          min="0"
          max="240"
          aria-label="Wait first, in minutes"
          value={Wait(planned)}
          on.change={desk.change(plan => plan.sequence.set_wait(at, value))}
        />
      }
    </Measure>
  </div>
  <p id="widths">
    "The street is {street.width()} feet wide. A mat may be {narrowest_mat} to {street.widest_mat()} feet."
    <WidthWarning pass={pass}/>
  </p>
}

view Splitter(at: Size, pass: Pass) {
  var cut: Station = (pass.low() + pass.high()) / 2

  <div class="fields">
    <label>
      "Split at station"
      <select value={edit @cut}>
        for station in pass.low() + 1..pass.high() {
          <option value="{station}">{wording.station(station)}</option>
        }
      </select>
    </label>
    <button on.click={selection.split(at, @cut)}>
      <Icon name={icons.scissors}/>"Split pass"
    </button>
  </div>
}
