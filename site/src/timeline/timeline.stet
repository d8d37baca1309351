// The day from left to right. A slider lies over all of its tracks, so it can be dragged anywhere.
import icons { Icon }
import ../rules/addresses { fire_station, index_of, school }
import ../rules/protection { protections }
import ../rules/span { Span }
import ../state/clock
import ../state/desk
import ../state/selection
import ../wording

const most_hour_marks = 14

pub view Timeline() {
  <section class="timeline" aria-label="The day">
    <Readout/>
    <div class="tracks">
      <HourMarks/>
      <Track label="Paver"><PassBars/></Track>
      <Track label="Cut off"><CutOffChart/></Track>
      <Track label="Fire station"><OutageBars address={index_of(fire_station)}/></Track>
      <Track label="School"><OutageBars address={index_of(school)}/></Track>
      <Track label="Address">
        if selection.address is some(address) {
          <OutageBars address={address}/>
        } else {
          <i class="muted">"Click a house to see its hours and its way out."</i>
        }
      </Track>
      <div class="needle" style.left="{percent(clock.minute)}%"></div>
      <input
        type="range"
        aria-label="Time of day"
        aria-valuetext={wording.time(clock.minute)}
        min={clock.range.from}
        max={clock.range.to}
        value={clock.minute}
        on.input={clock.set(value)}
      />
    </div>
  </section>
}

fn percent(minute: Int) -> F64 {
  100.0 * F64(minute - clock.range.from) / F64(clock.range.minutes())
}

view Readout() {
  live cut_off = clock.snapshot.is_reachable.count(it => not it)
  live held = desk.day.held_minutes()

  <div class="readout">
    <output class="time" aria-live="off">{wording.time(clock.minute)}</output>
    <p class="count" class.has-some={@cut_off > 0}>
      if @cut_off == 0 { "Everyone can get out" } else { "{wording.addresses(@cut_off)} cut off" }
    </p>
    <p class.time-held={@held > 0}>"Held {wording.duration(@held)} in all"</p>
    <button class="small" on.click={clock.toggle_play()}>
      if clock.is_playing {
        <Icon name={icons.pause}/>"Pause"
      } else {
        <Icon name={icons.play}/>"Play the day"
      }
    </button>
  </div>
}

view HourMarks() {
  live step = 60 * clock.range.minutes().ceil_div(60 * most_hour_marks)

  <div class="hour-marks">
    for mark in 0..clock.range.minutes().ceil_div(@step) {
      minute = clock.range.from + mark * @step
      <span style.left="{percent(minute)}%">{wording.hour(minute)}</span>
    }
  </div>
}

view Track(label: Str, children: view()) {
  <div class="track" role="group" aria-label={label}>
    <span class="track-label">{label}</span>children()
  </div>
}

view Bar(span: Span, children: view(), ...div) {
  <div style.left="{percent(span.from)}%" style.right="{100.0 - percent(span.to)}%" ...>
    children()
  </div>
}

view PassBars() {
  for run in desk.day.runs key run.pass.id() {
    <Bar class="bar cooling" span={Span { from: run.start(), to: run.opens() }}/>
  }
  for at, run in desk.day.runs key run.pass.id() {
    for i, span in run.stretches() key i { <Bar class="bar laying" span={span}>"{at + 1}"</Bar> }
  }
  for hold in desk.holds key hold.span {
    <Bar class="bar hold" span={hold.span}><span>"Held"</span></Bar>
  }
  if desk.day.lunch() is some(lunch) {
    <Bar class="bar lunch" span={lunch} role="img" aria-label="Lunch, {wording.span(lunch)}">
      <Icon name={icons.utensils}/>
    </Bar>
  }
}

pub view OutageBars(address: Size) {
  if protections(desk.plan).first_where(it => it.address == address) is some(protected) {
    for span in protected.within(clock.range).spans key span {
      <Bar class="bar protected" span={span}/>
    }
  }
  for outage in desk.day.outages[address].spans key outage {
    <Bar class="bar outage" span={outage}/>
  }
}

view CutOffChart() {
  live steps = desk.day.cut_off_counts()
  live peak = @steps.map(step => step.count).max() else 0

  if @peak == 0 { return }
  <svg
    class="chart"
    viewBox="{clock.range.from} {-@peak} {clock.range.minutes()} {@peak}"
    preserveAspectRatio="none"
    aria-hidden="true"
  >
    <path d="M{clock.range.from} 0 {@steps.map(step => "H{step.minute} V{-step.count}").join(" ")}"/>
  </svg>
  <span class="peak">"peak {@peak}"</span>
}
