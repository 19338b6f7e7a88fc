import ./ewe { Plan }
import ./probe { beams }

fn single() -> Exam { Exam(Ewe(Plan { seed: 1, level: :easy, lamb_count: 1 })) }

fn after(moves: [Move]) -> Exam {
  var exam = single()
  for move in moves { exam.apply(move) }
  exam
}

fn tag(step: Int) -> Move { :tag(Spot { beam: beams / 2, step }) }

test "only a frozen image can be tagged, and moving the probe unfreezes it" {
  expect after([tag(50)]).tags.is_empty()
  expect after([:freeze, :unfreeze, tag(50)]).tags.is_empty()
  expect after([:freeze, :place(Probe { y: 9 }), tag(50)]).tags.is_empty()
  expect after([:place(Probe { y: 9 }), :freeze, tag(50)]).tags
    == [Tag { probe: Probe { y: 9 }, spot: Spot { beam: 96, step: 50 } }]
}

test "a double click makes one tag, but the same spot of another image is a new one" {
  expect after([:freeze, tag(50), tag(51)]).tags.size == 1
  expect after([:freeze, tag(50), tag(53)]).tags.size == 2
  expect after([:freeze, tag(50), :place(Probe { y: 1 }), :freeze, tag(50)]).tags.size == 2
}

test "a seventh tag is refused until one is removed" {
  var exam = after([:freeze, tag(10), tag(20), tag(30), tag(40), tag(50), tag(60), tag(70)])
  expect exam.tags.map(it => it.spot.step) == [10, 20, 30, 40, 50, 60]
  second = exam.tags[1]
  exam.apply(:untag(second))
  exam.apply(tag(70))
  expect exam.tags.map(it => it.spot.step) == [10, 30, 40, 50, 60, 70]
}

test "finding the lamb, tagging it and calling it at once earns all but the sweep's 20" {
  center = single().ewe.fetuses[0].center
  over = Probe {
    x: center.x.to_int_clamped(-90, 90),
    y: center.y.to_int_clamped(0, 210),
    depth: 208,
  }

  exam = after([:place(over), :freeze, tag(center.z.to_int_clamped(0, 207)), :call(:single)])
  expect exam.debrief()?.findings == [:first(0)]
  expect exam.debrief()?.marks.total() == 80
}

test "nothing after the call changes the debrief" (
  before: List<Move>,
  call: Call,
  later: List<Move>,
) {
  var exam = after(before)
  exam.apply(:call(call))
  debrief = exam.debrief()
  for move in later { exam.apply(move) }
  expect debrief is not none and exam.debrief() == debrief
}

test "the probe can't be put on a hill ewe's wool, before the call or after it" {
  var exam = Exam(Ewe(Plan { seed: 1, level: :easy, lamb_count: 1, kind: :hill }))
  if each(false, true) { exam.apply(:call(:single)) }
  exam.apply(:place(Probe { x: 30, y: 180 }))
  expect exam.probe == Probe { x: 30, y: 90 }
  expect exam.sweep.share_under(6, 12) == 0.0
}

expect after([:place(Probe { y: 180, tilt: 70 })]).probe == Probe { y: 180, tilt: 30 }
