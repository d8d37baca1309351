// Each pass's arrow, which gives its direction and its number in the order.
import ../rules/pass { Pass }
import ../state/desk
import ../state/selection
import ./geometry { along_pass, svg_points }

// The children are drawn over the arrows' shafts, and under their numbers and heads.
pub view PassArrows(children: view()) {
  for at, run in desk.day.runs key run.pass.id() {
    <Shaft pass={run.pass} is_selected={selection.pass == at}/>
  }
  children()
  for at, run in desk.day.runs key run.pass.id() {
    <Ends pass={run.pass} number={at + 1} is_selected={selection.pass == at}/>
  }
}

pub view Arrow(pass: Pass, number: Int, is_selected: Bool) {
  <Shaft pass={pass} is_selected={is_selected}/>
  <Ends pass={pass} number={number} is_selected={is_selected}/>
}

view Shaft(pass: Pass, is_selected: Bool) {
  live shaft = svg_points(
    List.filled_by(pass.panel_count(), count => along_pass(pass, F64(count) + 0.5).point())
  )

  <g class="arrow" class.selected={is_selected}>
    <polyline class="halo" points={@shaft}/>
    <polyline points={@shaft}/>
  </g>
}

view Ends(pass: Pass, number: Int, is_selected: Bool) {
  <g class="arrow" class.selected={is_selected}>
    <path
      d="M-23 -9 L-1 0 L-23 9 Z"
      transform={along_pass(pass, F64(pass.panel_count())).transform()}
    />
    <g class="order" transform={along_pass(pass, 0.5).point().transform()}>
      <circle r="15"/>
      <text>"{number}"</text>
    </g>
  </g>
}
