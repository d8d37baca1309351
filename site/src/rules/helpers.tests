import random
import ./pass { Pass, Quarters, Wait, Width }
import ./plan { MinutesPerInch, Plan, TimeOfDay, TonsPerHour }
import ./streets { Lane, Panel, Side, Station, Street, lanes }

pub fn at(hour: Int, minute: Int) -> Int { hour * 60 + minute }

pub fn pass_on(street: Street, side: Side, from: Station, to: Station) -> Pass {
  Pass(Lane { street, side }, from, to)
}

pub fn plan_of(passes: [Pass]) -> Plan {
  var plan = Plan {}
  for pass in passes { expect plan.sequence.add(pass) }
  plan
}

// A generated drag on the map, and the mat that's chosen for it.
pub data Stroke {
  lane: Lane,
  start: Station,
  goal: Station,
  width: Width,
  thickness: Quarters,
  wait: Wait,
}

pub fn drawn_plan(strokes: [Stroke]) -> Plan {
  var plan = Plan {}
  for stroke in strokes {
    start = Panel { lane: stroke.lane, station: stroke.start % stroke.lane.street.length }
    pass = plan.sequence.free_stretch(start, stroke.goal) else continue
    expect plan.sequence.add(
      Pass {
        ..pass,
        width: stroke.width,
        thickness: stroke.thickness,
        wait: stroke.wait,
      }.narrowed()
    )
  }

  plan
}

// A generated plan, whose settings vary too.
pub data Sketch {
  strokes: List<Stroke>,
  start: TimeOfDay,
  delivery: TonsPerHour,
  cooling: MinutesPerInch,
}

pub fn Sketch.plan(self) -> Plan {
  Plan { ..drawn_plan(@strokes), start: @start, delivery: @delivery, cooling: @cooling }
}

// Twenty strokes at random, with settings that the page offers. Most follow on without a wait, so
// that several lanes are hot at once.
pub fn busy_plan(seed: u64) -> Plan {
  var dice = random.new(seed), strokes = List<Stroke>()
  for _ in 0..20 {
    lane = lanes[dice.below(lanes.size)]
    strokes.push(Stroke {
      lane,
      start: dice.below(lane.street.length),
      goal: dice.below(lane.street.length),
      width: 8 + dice.below(9),
      thickness: 4 + dice.below(13),
      wait: if dice.below(8) == 0 { dice.below(241) } else { 0 },
    })
  }

  start = 5 * 60 + 15 * dice.below(61)
  Sketch { strokes, start, delivery: 50 + dice.below(351), cooling: 10 + dice.below(111) }.plan()
}
