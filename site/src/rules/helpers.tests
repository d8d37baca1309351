import random
import ./pass { Pass, Quarters, Wait, Width }
import ./plan { LunchHours, MinutesPerInch, Plan, TimeOfDay, TonsPerHour }
import ./streets { Lane, Panel, Side, Station, Street, lanes }

pub fn at(hour: Int, minute: Int) -> Int { hour * 60 + minute }

pub fn pass_on(street: Street, side: Side, from: Station, to: Station) -> Pass {
  Pass(Lane { street, side }, from, to)
}

pub fn plan_of(passes: [Pass]) -> Plan {
  var plan = Plan {}
  for pass in passes { expect plan.sequence.add(pass) }
  plan
}

// Each of these paves the one panel at a driveway of the fire station.
pub const apron = pass_on(:mill, :left, 19, 20)
pub const back_drive = pass_on(:depot, :left, 14, 15)

// The paver goes south along all of this lane, across the mouth of Wren Court.
pub const depot_west_lane = pass_on(:depot, :right, 0, 18)

// The first lane is still hot when the second walls off the trucks, a panel into Heron Way.
pub const down_and_back: List<Pass> = [
  pass_on(:heron, :left, 18, 0), pass_on(:heron, :right, 0, 18),
]

// The first pass runs across the mouth of Wren Court, and leaves the paver outside.
pub const walled_off_court: List<Pass> = [depot_west_lane, pass_on(:wren, :right, 10, 0)]

// The first pass ends at that mouth, so the paver can step into the court.
pub const trucks_shut_out: List<Pass> = [
  pass_on(:depot, :right, 0, 8), pass_on(:wren, :left, 0, 10),
]

// The paver ends up at the far end of Birch Street, with both of its lanes hot.
pub const detour: List<Pass> = [
  pass_on(:birch, :left, 0, 10),
  pass_on(:birch, :right, 10, 0),
  pass_on(:mill, :left, 27, 20),
]

// These take 20 minutes and 11, with a move of 11 between them.
pub fn heron_then_wren(wait: Wait) -> Plan {
  passes = [Pass { ..pass_on(:heron, :left, 18, 0), wait }, pass_on(:wren, :right, 10, 0)]
  Plan { ..plan_of(passes), lunch_after: 3 }
}

// After the wait, Depot Street walls off Wren Court. Lunch is due at 10:00.
pub fn wait_then_court(wait: Wait = 180) -> Plan {
  passes = [Pass { ..depot_west_lane, wait }, pass_on(:wren, :left, 10, 0)]
  Plan { ..plan_of(passes), lunch_after: 3 }
}

// This has a lunch, but would all be laid before then if Depot Street came last.
pub fn short_day(wait: Wait = 100) -> Plan {
  var plan = wait_then_court(wait: wait)
  expect plan.sequence.add(pass_on(:wren, :right, 10, 0))
  plan
}

// A generated drag on the map, and the mat that's chosen for it.
pub data Stroke {
  lane: Lane,
  start: Station,
  goal: Station,
  width: Width,
  thickness: Quarters,
  wait: Wait,
}

pub fn drawn_plan(strokes: [Stroke]) -> Plan {
  var plan = Plan {}
  for stroke in strokes {
    start = Panel { lane: stroke.lane, station: stroke.start % stroke.lane.street.length }
    pass = plan.sequence.free_stretch(start, stroke.goal) else continue
    expect plan.sequence.add(
      Pass {
        ..pass,
        width: stroke.width,
        thickness: stroke.thickness,
        wait: stroke.wait,
      }.narrowed()
    )
  }

  plan
}

// A generated plan, whose settings vary too.
pub data Sketch {
  strokes: List<Stroke>,
  start: TimeOfDay,
  lunch_after: LunchHours? = none,
  delivery: TonsPerHour,
  cooling: MinutesPerInch,
}

pub fn Sketch.plan(self) -> Plan {
  Plan {
    ..drawn_plan(@strokes),
    start: @start,
    lunch_after: @lunch_after,
    delivery: @delivery,
    cooling: @cooling,
  }
}

// Twenty strokes at random, with settings that the page offers. Most follow on without a wait, so
// that several lanes are hot at once.
pub fn busy_plan(seed: u64) -> Plan {
  var dice = random.new(seed), strokes = List<Stroke>()
  for _ in 0..20 {
    lane = lanes[dice.below(lanes.size)]
    strokes.push(Stroke {
      lane,
      start: dice.below(lane.street.length),
      goal: dice.below(lane.street.length),
      width: 8 + dice.below(9),
      thickness: 4 + dice.below(13),
      wait: if dice.below(8) == 0 { dice.below(241) } else { 0 },
    })
  }

  start = 5 * 60 + 15 * dice.below(61)
  Sketch { strokes, start, delivery: 50 + dice.below(351), cooling: 10 + dice.below(111) }.plan()
}

// The same, with each of the settings for lunch in turn.
pub fn busy_plan_with_lunch(seed: u64) -> Plan {
  Plan { ..busy_plan(seed), lunch_after: 3 + Int(seed % 4) }
}
