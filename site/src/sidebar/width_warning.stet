import icons { Icon }
import ../rules/fit { Fit }
import ../rules/pass { Pass }
import ../state/desk

pub view WidthWarning(pass: Pass) {
  live fit = Fit(desk.plan.sequence, pass)

  if @fit.needs_warning() {
    <span class="width-warning"><Icon name={icons.triangle_alert}/>{describe(@fit)}</span>
  }
}

fn describe(fit: Fit) -> Text {
  var faults = List<Text>()
  if fit.overlap > 0 { faults.push("{fit.overlap}-foot overlap") }
  if fit.bare_strip > 0 { faults.push("{fit.bare_strip}-foot bare strip") }
  faults.join(" · ")
}
