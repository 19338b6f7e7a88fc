import ../rules/ewe { Ewe }
import ../rules/exam {
  cells_swept, empty_ewe, follow, glide, hill_exam, left_pocket, tilting_route,
}
import ../rules/flock
import ../rules/gas { Pocket }
import ../rules/probe { Across, Probe, Spot }

fn is_told_of_gas(exam: Exam) -> Bool { advice(exam).contains("under it from one side") }

test "she takes him through a hill ewe, one step at a time" {
  var exam = hill_exam([left_pocket])
  exam.apply(:place(Probe { depth: 190 }))
  expect advice(exam).contains("Set the depth to 20 cm")
  follow(edit exam, [(-45, 0, 0)])
  expect advice(exam).starts_with("Slide up one side, and tilt forward at the edge of the wool.")
  follow(edit exam, [(-45, 45, 0)])
  expect is_told_of_gas(exam)
  follow(edit exam, [(-45, 90, 0)])
  expect advice(exam).starts_with("That's the edge of the wool. Tilt forward")
  exam.apply(:place(Probe { ..exam.probe, turn: 4 }))
  expect advice(exam).starts_with("Set the turn to 0°")

  // More tilting would add nothing now, so she stops asking for it.
  follow(edit exam, tilting_route)
  expect advice(exam).contains("come at it from another side")
  follow(edit exam, [(-45, 0, 0), (-45, 45, 0)])
  expect is_told_of_gas(exam)
  follow(edit exam, [(-45, 0, 0), (-45, 0, 60)])
  expect advice(exam).starts_with("That's the whole region.")
}

test "she speaks of gas at any depth, but only in a live image" {
  var exam = hill_exam([left_pocket])
  exam.apply(:place(Probe { x: -45, y: 45 }))
  expect is_told_of_gas(exam) and advice(exam).contains("20 cm")
  exam.apply(:freeze)
  expect not is_told_of_gas(exam)
}

test "she doesn't speak of gas that hides only what's been swept" {
  var exam = hill_exam([left_pocket])
  follow(edit exam, [
    (-45, 0, 0), (-45, 0, 70), (45, 0, 70), (45, 0, 0), (45, 90, 0), (45, 90, -70), (-45, 90, -70),
    (-45, 90, 0), (-45, 45, 0),
  ])
  expect not exam.sweep.is_complete() and not is_told_of_gas(exam)
}

test "wherever the gas is, doing as she says at the edge of the wool is enough to move her on" (
  across: [i8; 3],
) {
  set_time_limit(2m)

  // These are as big, and as near the wool, as pockets get.
  var exam = hill_exam(across.map(x => Pocket { x: Int(x) % 76, y: 75, width: 40 }))
  follow(edit exam, [
    (-45, 90, 0), (-45, 90, 70), (-45, 90, 0), (45, 90, 0), (45, 90, 70), (45, 90, 0),
  ])
  expect exam.sweep.missed().all(cell => cell.row < 7)
  expect not advice(exam).contains("edge of the wool")
}

const halfway_in = "halfway between the midline and the dashed line"

// Goes up her left side and down her right, this far from the midline.
fn make_passes(edit exam: Exam, out: Int) {
  for (x, y) in [(-out, 0), (-out, 205), (out, 205), (out, 0)] {
    glide(edit exam, Probe { ..exam.probe, x, y })
  }
}

test "after passes that are tilted, turned or on the dashed line, she says what to change" {
  (start, out, swept, words) = each(
    (Probe { x: -45, tilt: 20, depth: 160 }, 45, 1200, "Set the tilt to 0°"),
    (Probe { x: -45, turn: 90, depth: 160 }, 45, 579, "Set the turn to 0°"),
    (Probe { depth: 160 }, 90, 1272, "Slide up one side and down the other, {halfway_in}"),
  )

  var exam = Exam(empty_ewe(:clipped), start: start)
  make_passes(edit exam, out)
  expect cells_swept(exam) == swept and advice(exam).starts_with(words)
  glide(edit exam, Probe { ..exam.probe, tilt: 0, turn: 0 })
  make_passes(edit exam, 45)
  expect exam.sweep.is_complete()
}

test "after tilts on a hill ewe's dashed lines, she says to tilt halfway in, which moves her on" {
  var exam = hill_exam([left_pocket])
  follow(edit exam, [(-90, 0, 0)])
  for x in [-90, 90] { follow(edit exam, [(x, 90, 0), (x, 90, 70), (x, 90, 0)]) }
  expect cells_swept(exam) == 1167
  expect advice(exam).contains("Tilt forward to 70°") and advice(exam).contains(halfway_in)
  for x in [45, -45] { follow(edit exam, [(x, 90, 0), (x, 90, 70), (x, 90, 0)]) }
  expect cells_swept(exam) == 1171 and advice(exam).contains("Aim at each square that isn't green")
}

// How far out a student judges halfway to be, by eye.
type Halfway = Int where 35 <= it <= 55

// A student who does just what the words say, and nothing that they leave out. Unless he's told
// otherwise, he takes a side to be the dashed line.
fn obey(edit exam: Exam, words: Str, by_eye: Halfway) {
  var goal = copy exam.probe
  if words.contains("depth to 16 cm") { goal.depth = 160 }
  if words.contains("depth to 20 cm") { goal.depth = 200 }
  if words.contains("to 0°") and words.contains("the tilt") { goal.tilt = 0 }
  if words.contains("to 0°") and words.contains("the turn") { goal.turn = 0 }
  glide(edit exam, goal)

  out = if words.contains(halfway_in) { by_eye } else { 90 }
  if words.contains("up one side and down the other") {
    make_passes(edit exam, out)
  } else if words.contains("Slide up one side") {
    tilt_at_the_wool(edit exam, -out)
  } else if words.contains("Tilt forward to 70° and back") {
    for x in [-out, out] { tilt_at_the_wool(edit exam, x) }
  }
}

fn tilt_at_the_wool(edit exam: Exam, x: Across) {
  for tilt in [0, 70, 0] { glide(edit exam, Probe { ..exam.probe, x, y: 90, tilt }) }
}

// The first ewe, with a tag on each of her lambs.
fn tagged_twins() -> Exam {
  var exam = Exam(Ewe(flock.demonstration_plan))
  for (y, step) in [(68, 116), (158, 142)] {
    exam.apply(:place(Probe { x: -8, y }))
    exam.apply(:freeze)
    exam.apply(:tag(Spot { beam: 96, step }))
  }

  exam
}

test "from any start, doing each thing that she says once finishes a clipped ewe's sweep" (
  start: Probe,
  is_first_ewe: Bool,
  by_eye: Halfway,
) {
  set_time_limit(3m)
  var exam = Exam(empty_ewe(:clipped), start: start)
  if is_first_ewe {
    exam = tagged_twins()
    exam.apply(:place(start))
  }

  var heard = List<Text>()
  while not exam.sweep.is_complete() {
    words = if is_first_ewe { walkthrough(exam) } else { advice(exam) }
    expect not heard.has(words)
    obey(edit exam, words, by_eye)
    heard.push(words)
  }
}

test "from any start, doing each thing that she says once sweeps all of a hill ewe beyond 105 mm" (
  start: Probe,
  pockets: [Pocket; 3],
  by_eye: Halfway,
) {
  set_time_limit(3m)
  var exam = Exam(hill_exam(pockets).ewe, start: start), heard = List<Text>()
  while exam.sweep.missed().any(cell => cell.center().y > 105.0) {
    // She plans no route round gas, so he only gets clear of it.
    if is_told_of_gas(exam) {
      glide(edit exam, Probe { ..exam.probe, y: 90, tilt: 30, turn: 0 })
    }

    words = advice(exam)
    expect not heard.has(words)
    obey(edit exam, words, by_eye)
    heard.push(words)
  }

  expect not advice(exam).contains("edge of the wool")
}
