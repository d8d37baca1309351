const north = Lane { street: :mill, side: :left }

fn along_mill(ends: [(Station, Station)]) -> Sequence {
  var sequence = Sequence()
  for (from, to) in ends { expect sequence.add(Pass(north, from, to)) }
  sequence
}

fn ends_of(sequence: Sequence) -> List<(Int, Int)> {
  sequence.passes.map(pass => (Int(pass.from), Int(pass.to)))
}

test "a pass may touch another, but not overlap it" {
  var sequence = along_mill([(10, 20), (30, 20)])
  expect not sequence.add(Pass(north, 0, 11))
  expect sequence.add(Pass(Lane { ..north, side: :right }, 0, 11))
}

test "a split keeps the direction and the place in the order, and waits only once" {
  var sequence = along_mill([(30, 20), (0, 5)])
  sequence.set_wait(0, 15)
  sequence.split(0, 23)
  sequence.split(0, 30)
  expect ends_of(sequence) == [(30, 23), (23, 20), (0, 5)]
  expect sequence.passes.map(pass => pass.wait) == [15, 0, 0]
}

test "a drawn pass stops at another pass, or at the end of its lane" {
  sequence = along_mill([(10, 20)])
  expect sequence.free_stretch(Panel(:mill, :left, 3), 6) == Pass(north, 3, 7)
  expect sequence.free_stretch(Panel(:mill, :left, 3), 40) == Pass(north, 3, 10)
  expect sequence.free_stretch(Panel(:mill, :left, 30), 0) == Pass(north, 31, 20)
  expect sequence.free_stretch(Panel(:mill, :left, 30), 99) == Pass(north, 30, 64)
  expect sequence.free_stretch(Panel(:mill, :left, 19), 30) is none
}

test "a gap is filled from end to end, with the traffic" {
  sequence = along_mill([(10, 20), (21, 30)])
  expect sequence.gap_around(Panel(:mill, :left, 4)) == Pass(north, 10, 0)
  expect sequence.gap_around(Panel(:mill, :left, 20)) == Pass(north, 21, 20)
  expect sequence.gap_around(Panel(:mill, :right, 15))
    == Pass(Lane { ..north, side: :right }, 0, 64)
}
