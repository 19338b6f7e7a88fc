import ./ewe { Plan }
import ./flock { demonstration_plan }
import ./gas { Pocket }
import ./kind { Kind }
import ./probe { beams }

fn single() -> Exam { Exam(Ewe(Plan { seed: 1, level: :easy, lamb_count: 1 })) }

fn after(moves: [Move]) -> Exam {
  var exam = single()
  for move in moves { exam.apply(move) }
  exam
}

fn tag(step: Int) -> Move { :tag(Spot { beam: beams / 2, step }) }

test "only a frozen image can be tagged, and moving the probe unfreezes it" {
  expect after([tag(50)]).tags.is_empty()
  expect after([:freeze, :unfreeze, tag(50)]).tags.is_empty()
  expect after([:freeze, :place(Probe { y: 9 }), tag(50)]).tags.is_empty()
  expect after([:place(Probe { y: 9 }), :freeze, tag(50)]).tags
    == [Tag { probe: Probe { y: 9 }, spot: Spot { beam: 96, step: 50 } }]
}

test "a double click makes one tag, but the same spot of another image is a new one" {
  expect after([:freeze, tag(50), tag(51)]).tags.size == 1
  expect after([:freeze, tag(50), tag(53)]).tags.size == 2
  expect after([:freeze, tag(50), :place(Probe { y: 1 }), :freeze, tag(50)]).tags.size == 2
}

test "a seventh tag is refused until one is removed" {
  var exam = after([:freeze, tag(10), tag(20), tag(30), tag(40), tag(50), tag(60), tag(70)])
  expect exam.tags.map(it => it.spot.step) == [10, 20, 30, 40, 50, 60]
  second = exam.tags[1]
  exam.apply(:untag(second))
  exam.apply(tag(70))
  expect exam.tags.map(it => it.spot.step) == [10, 30, 40, 50, 60, 70]
}

test "finding the lamb, tagging it and calling it at once earns all but the sweep's 20" {
  center = single().ewe.fetuses[0].center
  over = Probe {
    x: center.x.to_int_clamped(-90, 90),
    y: center.y.to_int_clamped(0, 210),
    depth: 208,
  }

  exam = after([:place(over), :freeze, tag(center.z.to_int_clamped(0, 207)), :call(:single)])
  expect exam.debrief()?.findings == [:first(0)]
  expect exam.debrief()?.marks.total() == 80
}

test "nothing after the call changes the debrief" (
  before: List<Move>,
  call: Call,
  later: List<Move>,
) {
  var exam = after(before)
  exam.apply(:call(call))
  debrief = exam.debrief()
  for move in later { exam.apply(move) }
  expect debrief is not none and exam.debrief() == debrief
}

test "the probe can't be put on a hill ewe's wool, before the call or after it" {
  var exam = Exam(Ewe(Plan { seed: 1, level: :easy, lamb_count: 1, kind: :hill }))
  if each(false, true) { exam.apply(:call(:single)) }
  exam.apply(:place(Probe { x: 30, y: 180 }))
  expect exam.probe == Probe { x: 30, y: 90 }
  expect exam.sweep.share_under(6, 12) == 0.0
}

expect after([:place(Probe { y: 180, tilt: 70 })]).probe == Probe { y: 180, tilt: 30 }

pub fn empty_ewe(kind: Kind, pockets: List<Pocket> = []) -> Ewe {
  Ewe(Plan { seed: 1, level: :easy, lamb_count: 0, kind, pockets })
}

pub fn cells_swept(exam: Exam) -> Int { 1344 - exam.sweep.missed().size }

pub fn hill_exam(
  pockets: List<Pocket>,
  lambs: Plan = Plan { seed: 1, level: :easy, lamb_count: 0 },
) -> Exam {
  Exam(Ewe(Plan { ..lambs, kind: :hill, pockets }))
}

// Takes the probe somewhere a frame at a time, as the page does.
pub fn glide(edit exam: Exam, goal: Probe) {
  while exam.probe != goal {
    next = exam.probe.step_toward(goal)
    exam.apply(:place(next))
    expect exam.probe == next
  }
}

// Sets the depth to 20 cm, and goes to each place and tilt in turn.
pub fn follow(edit exam: Exam, route: [(Int, Int, Int)]) {
  glide(edit exam, Probe { ..exam.probe, depth: 200 })
  for (x, y, tilt) in route { glide(edit exam, Probe { x, y, tilt, depth: 200 }) }
}

pub const tilting_route: List<(Int, Int, Int)> = [
  (-45, 0, 0), (-45, 90, 0), (-45, 90, 70), (45, 90, 70), (45, 90, 0), (45, 0, 0),
]

pub const left_pocket = Pocket { x: -45, y: 45, width: 40 }

test "without tilting, about half of a hill ewe is swept, less what's behind her gas" {
  var gassy = hill_exam([left_pocket]), clear = hill_exam([])
  route = [(-45, 0, 0), (-45, 90, 0), (45, 90, 0), (45, 0, 0)]
  follow(edit gassy, route)
  follow(edit clear, route)
  expect cells_swept(gassy) == 657 and gassy.sweep.percent() == 48
  expect cells_swept(clear) == 672
}

test "tilting at the wool leaves only what's behind the gas, however often it's repeated" {
  var exam = hill_exam([left_pocket]), clear = hill_exam([])
  for _ in 0..2 {
    follow(edit exam, tilting_route)
    expect exam.sweep.missed().size == 15 and exam.sweep.percent() == 98
  }

  follow(edit clear, tilting_route)
  expect clear.sweep.is_complete()
  exam.apply(:call(:empty))
  expect exam.debrief()?.marks.total() == 74
}

test "looking under the gas finishes the sweep" {
  var exam = hill_exam([left_pocket])
  follow(edit exam, tilting_route + [(-45, 0, 0), (-45, 0, 60)])
  exam.apply(:call(:empty))
  expect exam.sweep.percent() == 100 and exam.debrief()?.marks.total() == 100
}

// Peigi's twins, with gas right over lamb A, and four tags on the image's middle line.
pub fn tagged_through_gas() -> Exam {
  var exam = hill_exam([Pocket { x: -8, y: 68, width: 40 }], lambs: demonstration_plan)
  for (y, tilt, range) in [(68, 0, 25), (68, 0, 67), (0, 45, 95), (76, 45, 116)] {
    follow(edit exam, [(-8, y, tilt)])
    exam.apply(:freeze)
    exam.apply(tag(range * 208 / 200))
  }

  exam.apply(:call(:twins))
  exam
}

test "a tag is judged by what's at its spot, hidden or not, and one on gas is a stray" {
  debrief = tagged_through_gas().debrief() else panic("she wasn't called")
  expect debrief.findings == [:stray(:gut_gas), :first(0), :repeat(0, 1), :first(1)]
  expect debrief.marks == Marks { for_call: 50, for_evidence: 50, slips: 2, is_hasty: true }
  expect debrief.marks.total() == 60
}

test "a scan isn't under way just because gas hides some of its first slice" {
  var exam = hill_exam([Pocket { x: 0, y: 15, width: 40 }])
  expect exam.sweep != single().sweep and not exam.is_under_way()
  follow(edit exam, [])
  expect exam.is_under_way()
}

test "a ewe begins live at the start, with just that image swept, and isn't under way" {
  (start, cells) = each(
    (Probe {}, 62),
    (Probe { x: -45, depth: 160 }, 77),
    (Probe { x: 30, y: 60, tilt: 20, turn: 15, depth: 180 }, 137),
    (Probe { x: -52, y: 127, depth: 160 }, 75),
  )

  exam = Exam(empty_ewe(:clipped), start: start)
  expect exam.probe == start and cells_swept(exam) == cells
  expect not exam.is_frozen and not exam.is_under_way()
}

test "a ewe's own gas hides some of her first image" {
  start = Probe { x: -45, y: 45, depth: 200 }
  gassy = Exam(empty_ewe(:hill, pockets: [left_pocket]), start: start)
  expect cells_swept(gassy) == 30 and gassy.is_gas_in_the_way() and not gassy.is_under_way()
  expect cells_swept(Exam(empty_ewe(:hill), start: start)) == 83
}

test "a start that a ewe doesn't allow is stopped at her limit, and sweeps only from there" {
  start = Probe { x: 30, y: 180, tilt: -60, turn: 15, depth: 200 }
  (kind, stopped) =
    each((Kind.hill, Probe { ..start, y: 90 }), (Kind.clipped, Probe { ..start, tilt: -30 }))
  exam = Exam(empty_ewe(kind), start: start)
  expect exam.probe == stopped and exam.sweep == Exam(empty_ewe(kind), start: stopped).sweep
}
