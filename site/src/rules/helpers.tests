import ./pass { Pass, Quarters, Wait, Width }
import ./plan { MinutesPerInch, Plan, TimeOfDay, TonsPerHour }
import ./streets { Lane, Panel, Side, Station, Street }

pub fn at(hour: Int, minute: Int) -> Int { hour * 60 + minute }

pub fn pass_on(street: Street, side: Side, from: Station, to: Station) -> Pass {
  Pass(Lane { street, side }, from, to)
}

pub fn plan_of(passes: [Pass]) -> Plan {
  var plan = Plan {}
  for pass in passes { expect plan.sequence.add(pass) }
  plan
}

// A generated drag on the map, and the mat that's chosen for it.
pub data Stroke {
  lane: Lane,
  start: Station,
  goal: Station,
  width: Width,
  thickness: Quarters,
  wait: Wait,
}

pub fn drawn_plan(strokes: [Stroke]) -> Plan {
  var plan = Plan {}
  for stroke in strokes {
    start = Panel { lane: stroke.lane, station: stroke.start % stroke.lane.street.length }
    pass = plan.sequence.free_stretch(start, stroke.goal) else continue
    expect plan.sequence.add(Pass {
      ..pass,
      width: stroke.width,
      thickness: stroke.thickness,
      wait: stroke.wait,
    })
  }

  plan
}

// A generated plan, whose settings vary too.
pub data Sketch {
  strokes: List<Stroke>,
  start: TimeOfDay,
  delivery: TonsPerHour,
  cooling: MinutesPerInch,
}

pub fn Sketch.plan(self) -> Plan {
  Plan { ..drawn_plan(@strokes), start: @start, delivery: @delivery, cooling: @cooling }
}
