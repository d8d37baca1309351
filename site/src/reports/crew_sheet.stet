// The day as the crew and the plant need it, which prints by itself.
import icons { Icon }
import ../rules/addresses { addresses }
import ../rules/hold { Hold, holds_of }
import ../rules/protection { protections }
import ../rules/run { Run }
import ../rules/span { Span }
import ../state/desk
import ../wording

pub view CrewSheet() {
  <div class="report">
    if desk.day.runs.is_empty() {
      <p class="empty">"This plan has no passes, so there's no crew sheet to print."</p>
    } else {
      <div class="print-bar">
        <button class="primary" on.click={Window.print()}>
          <Icon name={icons.printer}/>"Print the crew sheet"
        </button>
      </div>
      <article class="crew-sheet">
        <header><h2>"Crew sheet"</h2><span>"Town of Millbrook · Public Works"</span></header>
        <Totals/>
        <Breaches/>
        if desk.lacks_lunch { <p class="no-lunch">{wording.no_lunch}</p> }
        <Lines/>
      </article>
    }
  </div>
}

view Totals() {
  <dl>
    <div><dt>"Delivery"</dt><dd>"{desk.plan.delivery} tons an hour"</dd></div>
    <div><dt>"Cooling"</dt><dd>"{desk.plan.cooling} minutes an inch"</dd></div>
    <div><dt>"Asphalt"</dt><dd>{wording.tons(desk.plan.sequence.pounds())}</dd></div>
    <div><dt>"Time held"</dt><dd>{wording.duration(desk.day.held_minutes())}</dd></div>
  </dl>
}

view Breaches() {
  for protected in protections(desk.plan) key protected.address {
    breaches = protected.breaches(desk.day)
    if breaches.is_empty() { continue }
    <p class="verdict broken">
      <Icon name={icons.triangle_alert}/>
      "Protection broken: {addresses[protected.address].title()} is cut off {wording.spans(breaches)}"
    </p>
  }
}

view Lines() {
  <div class="lines" role="region" aria-label="Passes and stops" tabindex="0">
    <table>
      <thead>
        <tr>
          for title in ["Pass", "Lane", "Stations", "Width", "Thickness"] {
            <th scope="col">{title}</th>
          }
          for title in ["Tons", "Tons so far"] {
            <th scope="col" class="number"><span>{title}</span></th>
          }
          for title in ["Start", "End", "Open"] { <th scope="col"><span>{title}</span></th> }
        </tr>
      </thead>
      <tbody>
        for at, run in desk.day.runs key run.pass.id() { <PassLines number={at + 1} run={run}/> }
      </tbody>
    </table>
  </div>
}

// The lines are in the order that they begin, so a hold in mid-pass comes below its pass.
view PassLines(number: Int, run: Run) {
  live holds = holds_of(run)

  if run.lunch is some(lunch) {
    <Pause class="lunch-line" span={lunch}>
      "Lunch before pass {number}, {lunch.minutes()} min"
    </Pause>
  }
  if run.wait.minutes() > 0 {
    <Pause span={run.wait}>"Wait before pass {number}, {run.wait.minutes()} min"</Pause>
  }
  for hold in @holds.filter(it => it.span.from < run.start()) key hold.span {
    <HoldLine hold={hold} when="before pass {number}"/>
  }
  <tr class="pass-line">
    <th scope="row">"{number}"</th>
    <td>{run.pass.lane.title()}</td>
    <td class="unbroken">"{wording.station(run.pass.from)} to {wording.station(run.pass.to)}"</td>
    <td class="unbroken">"{run.pass.width} ft"</td>
    <td class="unbroken">{wording.inches(run.pass.thickness)}</td>
    <td class="number">{wording.ton_figure(run.pass.pounds())}</td>
    <td class="number">{wording.ton_figure(run.pounds_before + run.pass.pounds())}</td>
    <td class="clock">{wording.time(run.start())}</td>
    <td class="clock">{wording.time(run.end())}</td>
    <td class="clock">{wording.time(run.opens())}</td>
  </tr>
  for hold in @holds.filter(it => it.span.from >= run.start()) key hold.span {
    <HoldLine hold={hold} when="during pass {number}"/>
  }
}

view HoldLine(hold: Hold, when: Str) {
  <Pause class="hold-line" span={hold.span}>
    "Hold {when}, {hold.span.minutes()} min: {wording.cause(hold.cause)}. "
    "The paver stands on {hold.pass.lane.street.title} at {wording.station(hold.station())}."
  </Pause>
}

view Pause(span: Span, children: view(), ...tr) {
  <tr ...>
    <td></td>
    <td colspan="6">children()</td>
    <td class="clock">{wording.time(span.from)}</td>
    <td class="clock">{wording.time(span.to)}</td>
    <td></td>
  </tr>
}
