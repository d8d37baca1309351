// The day's passes, in the order that they're laid.
import ./pass { Pass, Quarters, Wait, Width }
import ./streets { Lane, Panel, Station, lanes }

pub type Sequence { pub readonly passes: List<Pass> }
  claim are_apart(@passes)
  claim every pass in @passes { pass.leaves_room() }

// Whether no panel is paved twice.
pub fn are_apart(passes: [Pass]) -> Bool {
  every i in 0..passes.size {
    every j in 0..passes.size { i == j or not passes[i].overlaps(passes[j]) }
  }
}

pub fn Sequence.new() -> Sequence { Sequence { passes: [] } }

// These passes, with any that are too wide narrowed to their streets' limits.
pub fn Sequence.narrowing(passes: [Pass]) -> Sequence {
  proved require are_apart(passes)

  Sequence { passes: passes.map(pass => pass.narrowed()) }
}

// The claims use this in place of `pounds`, since its sum can't overflow.
pub spec fn Sequence.weight(self) -> Int { @passes.sum(pass => pass.pounds()) }

// Whether it has the same passes as the other, in any order and either direction.
pub spec fn Sequence.is_reordering_of(self, other: Sequence) -> Bool {
  is_permutation(@passes.map(undirected), other.passes.map(undirected))
}

spec fn undirected(pass: Pass) -> Pass { Pass { ..pass, from: pass.low(), to: pass.high() } }

pub fn Sequence.pounds(self) -> Int {
  claim result == @weight()

  @passes.sum(pass => pass.pounds())
}

// The position of the pass that paves this panel.
pub fn Sequence.position_of(self, panel: Panel) -> Size? {
  @passes.find_where(pass => pass.covers(panel))
}

// Returns false, and changes nothing, if some of the pass is already in the plan.
pub fn Sequence.add(edit self, pass: Pass) -> Bool {
  require pass.leaves_room()
  claim result == every other in old @passes { not other.overlaps(pass) }
  claim @passes == if result { old @passes + [pass] } else { old @passes }

  if @passes.any(other => other.overlaps(pass)) { return false }
  @passes.push(pass)
  true
}

pub fn Sequence.remove(edit self, at: Size) {
  claim @weight() == old @weight() - (old @passes[at]).pounds()
  claim @passes == (old @passes).without(at)

  _ = @passes.remove(at)
}

// A station that isn't inside the pass leaves it whole.
pub fn Sequence.split(edit self, at: Size, station: Station) {
  claim @weight() == old @weight()
  claim if (old @passes[at]).can_split_at(station) { @passes.size == old @passes.size + 1 }

  // The parts take the pass's place in the order, and nothing else changes.
  claim if (old @passes[at]).can_split_at(station) {
    (@passes[at], @passes[at + 1]) == (old @passes[at]).split_at(station)
      and @passes[..at] == (old @passes)[..at]
      and @passes[at + 2..] == (old @passes)[at + 1..]
  } else {
    @passes == old @passes
  }

  if not @passes[at].can_split_at(station) { return }
  (first, second) = @passes[at].split_at(station)
  @passes[at] = first
  @passes.insert(at + 1, second)
}

pub fn Sequence.move(edit self, from: Size, to: Size) {
  claim @weight() == old @weight()
  claim @passes[to] == old @passes[from] and @passes.without(to) == (old @passes).without(from)
  claim @is_reordering_of(old self)

  pass = @passes.remove(from)
  @passes.insert(to, pass)
}

spec fn Sequence.differs_only_at(self, at: Int, other: Sequence) -> Bool {
  @passes.size == other.passes.size
    and every i, pass in @passes { i == at or pass == other.passes[i] }
}

pub fn Sequence.reverse(edit self, at: Size) {
  claim @weight() == old @weight()
  claim @is_reordering_of(old self)
  claim @passes[at].from == old @passes[at].to and @differs_only_at(at, old self)

  @passes[at] = @passes[at].reversed()
}

pub fn Sequence.set_width(edit self, at: Size, width: Width) {
  require width <= @passes[at].lane.street.widest_mat()
  claim @passes[at] == Pass { ..old @passes[at], width } and @differs_only_at(at, old self)

  @passes[at].width = width
}

pub fn Sequence.set_thickness(edit self, at: Size, thickness: Quarters) {
  claim @passes[at] == Pass { ..old @passes[at], thickness } and @differs_only_at(at, old self)

  @passes[at].thickness = thickness
}

pub fn Sequence.set_wait(edit self, at: Size, wait: Wait) {
  claim @passes[at] == Pass { ..old @passes[at], wait } and @differs_only_at(at, old self)

  @passes[at].wait = wait
}

// The pass that begins with `start` and runs through the panel at station `goal`. It stops short at
// the end of the lane or at another pass, and there's none if `start` is taken.
pub fn Sequence.free_stretch(self, start: Panel, goal: Int) -> Pass? {
  if not @is_free(start) { return none }
  step = if goal < start.station { -1 } else { 1 }
  var last = start.station
  while last != goal and @is_free(Panel { ..start, station: last + step }) { last += step }
  if step > 0 {
    Pass(start.lane, start.station, last + 1)
  } else {
    Pass(start.lane, start.station + 1, last)
  }
}

// The longest free pass that includes this panel. It runs with the traffic, which keeps right.
pub fn Sequence.gap_around(self, panel: Panel) -> Pass? {
  low = (try @free_stretch(panel, 0)).id()
  upward = try @free_stretch(low, panel.lane.street.length)
  if panel.lane.side == :right { upward } else { upward.reversed() }
}

// A pass for each lane that has room for one.
pub fn Sequence.first_gaps(self) -> List<Pass> { lanes.filter_map(lane => @first_gap(lane)) }

fn Sequence.first_gap(self, lane: Lane) -> Pass? {
  for station in 0..lane.street.length {
    if @gap_around(Panel { lane, station }) is some(gap) { return gap }
  }

  none
}

fn Sequence.is_free(self, panel: Panel) -> Bool {
  0 <= panel.station < panel.lane.street.length and @position_of(panel) is none
}
