import ./rules/ewe { Ewe, Plan }
import ./rules/exam { follow, glide, hill_exam, left_pocket, tilting_route }
import ./rules/flock
import ./rules/gas { Pocket }
import ./rules/probe { Probe, Spot }

fn is_told_of_gas(exam: Exam) -> Bool { advice(exam).contains("under it from one side") }

test "she takes him through a hill ewe, one step at a time" {
  var exam = hill_exam([left_pocket])
  exam.apply(:place(Probe { depth: 190 }))
  expect advice(exam).contains("Set the depth to 20 cm")
  follow(edit exam, [(-45, 0, 0)])
  expect advice(exam).starts_with("Slide up one side, and tilt forward at the edge of the wool.")
  follow(edit exam, [(-45, 45, 0)])
  expect is_told_of_gas(exam)
  follow(edit exam, [(-45, 90, 0)])
  expect advice(exam).starts_with("That's the edge of the wool. Tilt forward")
  exam.apply(:place(Probe { ..exam.probe, turn: 4 }))
  expect advice(exam).starts_with("Set the turn to 0°")

  // More tilting would add nothing now, so she stops asking for it.
  follow(edit exam, tilting_route)
  expect advice(exam).contains("come at it from another side")
  follow(edit exam, [(-45, 0, 0), (-45, 45, 0)])
  expect is_told_of_gas(exam)
  follow(edit exam, [(-45, 0, 0), (-45, 0, 60)])
  expect advice(exam).starts_with("That's the whole region.")
}

test "she speaks of gas at any depth, but only in a live image" {
  var exam = hill_exam([left_pocket])
  exam.apply(:place(Probe { x: -45, y: 45 }))
  expect is_told_of_gas(exam) and advice(exam).contains("20 cm")
  exam.apply(:freeze)
  expect not is_told_of_gas(exam)
}

test "she doesn't speak of gas that hides only what's been swept" {
  var exam = hill_exam([left_pocket])
  follow(edit exam, [
    (-45, 0, 0), (-45, 0, 70), (45, 0, 70), (45, 0, 0), (45, 90, 0), (45, 90, -70), (-45, 90, -70),
    (-45, 90, 0), (-45, 45, 0),
  ])
  expect not exam.sweep.is_complete() and not is_told_of_gas(exam)
}

test "wherever the gas is, doing as she says at the edge of the wool is enough to move her on" (
  across: [i8; 3],
) {
  set_time_limit(2m)

  // These are as big, and as near the wool, as pockets get.
  var exam = hill_exam(across.map(x => Pocket { x: Int(x) % 76, y: 75, width: 40 }))
  follow(edit exam, [
    (-45, 90, 0), (-45, 90, 70), (-45, 90, 0), (45, 90, 0), (45, 90, 70), (45, 90, 0),
  ])
  expect exam.sweep.missed().all(cell => cell.row < 7)
  expect not advice(exam).contains("edge of the wool")
}

// A student who does just what the words say, and nothing that they leave out.
fn obey(edit exam: Exam, words: Str) {
  var goal = copy exam.probe
  if words.contains("depth to 16 cm") { goal.depth = 160 }
  if words.contains("to 0°") and words.contains("the tilt") { goal.tilt = 0 }
  if words.contains("to 0°") and words.contains("the turn") { goal.turn = 0 }
  glide(edit exam, goal)

  if words.contains("up one side and down the other") {
    for (x, y) in [(-45, 0), (-45, 205), (45, 205), (45, 0)] {
      glide(edit exam, goal.nudged(x: x - goal.x, y: y - goal.y))
    }
  }
}

// The first ewe, with a tag on each of her lambs.
fn tagged_twins() -> Exam {
  var exam = Exam(Ewe(flock.demonstration))
  for (y, step) in [(68, 116), (158, 142)] {
    exam.apply(:place(Probe { x: -8, y }))
    exam.apply(:freeze)
    exam.apply(:tag(Spot { beam: 96, step }))
  }

  exam
}

test "from any start, doing each thing that she says once finishes a clipped ewe's sweep" (
  start: Probe,
  is_first_ewe: Bool,
) {
  set_time_limit(3m)
  var exam = Exam(Ewe(Plan { seed: 1, level: :easy, lamb_count: 0 }), start: start)
  if is_first_ewe {
    exam = tagged_twins()
    exam.apply(:place(start))
  }

  var heard = List<Text>()
  while not exam.sweep.is_complete() {
    words = if is_first_ewe { demonstration(exam) } else { Text(advice(exam)) }
    expect not heard.has(words)
    obey(edit exam, words)
    heard.push(words)
  }
}
