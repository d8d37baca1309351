// The drawing tools, the line that says what they'll do, and their previews on the sheet.
import icons { Icon }
import ../state/desk
import ../state/drawing
import ../wording
import ./geometry { lane_center }
import ./pass_arrows { Arrow }
import ./way_out { AddressStatus }

pub view Toolbar() {
  <div class="toolbar">
    <div class="segmented" role="group" aria-label="Tool">
      <button class="small" aria-pressed={drawing.tool == :lay} on.click={drawing.choose(:lay)}>
        <Icon name={icons.pencil}/>"Lay"
      </button>
      <button class="small" aria-pressed={drawing.tool == :split} on.click={drawing.choose(:split)}>
        <Icon name={icons.scissors}/>"Split"
      </button>
    </div>
    <p class="hint">{hint()}</p>
    <AddressStatus/>
  </div>
}

fn hint() -> Text {
  if drawing.draft is some(pass) {
    if drawing.is_stroking { return "{pass.lane.title()}: {wording.extent(pass)}" }
    return "{pass.lane.title()}: click to pave all of this, or drag along part of it."
  }

  if drawing.cut is some(cut) {
    return "Split pass {cut.at + 1} at station {wording.station(cut.station)}."
  }

  match drawing.tool {
    :lay => "Drag along a free lane to lay a pass. Click a pass to edit it."
    :split => "Click a pass where you want to cut it in two."
  }
}

pub view Preview() {
  if drawing.draft is some(pass) {
    <g class="draft" class.stroking={drawing.is_stroking}>
      <Arrow pass={pass} number={desk.day.runs.size + 1} is_selected={true}/>
    </g>
  }
  if drawing.cut is some(cut) {
    <rect
      class="cut"
      x="-3"
      y="-20"
      width="6"
      height="40"
      transform={lane_center(cut.lane, F64(cut.station)).transform()}
    />
  }
}
