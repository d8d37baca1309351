// The plan that a first visit shows. It's a natural first try, so it leaves room to do better, and
// leaves some streets for the visitor to draw on.
import ./pass { Pass }
import ./plan { Plan }
import ./streets { Lane, Side, Station, Street }

const passes: List<(Street, Side, Station, Station)> = [
  (:mill, :left, 46, 0),
  (:depot, :left, 18, 0),
  (:wren, :right, 10, 0),
  (:wren, :left, 10, 0),
  (:depot, :right, 0, 18),
  (:mill, :right, 0, 46),
  (:schoolhouse, :right, 46, 0),
  (:schoolhouse, :left, 0, 46),
  (:heron, :left, 18, 0),
  (:heron, :right, 18, 0),
]

pub fn example_plan() -> Plan {
  var plan = Plan { delivery: 120 }
  for (street, side, from, to) in passes {
    if not plan.sequence.add(Pass(Lane { street, side }, from, to)) {
      panic("the example's passes overlap")
    }
  }

  plan
}
