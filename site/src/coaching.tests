import ./rules/exam { follow, hill_exam, left_pocket, tilting_route }
import ./rules/gas { Pocket }
import ./rules/probe { Probe }

fn is_told_of_gas(exam: Exam) -> Bool { advice(exam).contains("under it from one side") }

test "she takes him through a hill ewe, one step at a time" {
  var exam = hill_exam([left_pocket])
  exam.apply(:place(Probe { depth: 190 }))
  expect advice(exam).contains("Set the depth to 20 cm")
  follow(edit exam, [(-45, 0, 0)])
  expect advice(exam).starts_with("Slide up one side, and tilt forward at the edge of the wool.")
  follow(edit exam, [(-45, 45, 0)])
  expect is_told_of_gas(exam)
  follow(edit exam, [(-45, 90, 0)])
  expect advice(exam).starts_with("That's the edge of the wool. Tilt forward")
  exam.apply(:place(Probe { ..exam.probe, turn: 4 }))
  expect advice(exam).starts_with("Set the turn to 0°")

  // More tilting would add nothing now, so she stops asking for it.
  follow(edit exam, tilting_route)
  expect advice(exam).contains("come at it from another side")
  follow(edit exam, [(-45, 0, 0), (-45, 45, 0)])
  expect is_told_of_gas(exam)
  follow(edit exam, [(-45, 0, 0), (-45, 0, 60)])
  expect advice(exam).starts_with("That's the whole region.")
}

test "she speaks of gas at any depth, but only in a live image" {
  var exam = hill_exam([left_pocket])
  exam.apply(:place(Probe { x: -45, y: 45 }))
  expect is_told_of_gas(exam) and advice(exam).contains("20 cm")
  exam.apply(:freeze)
  expect not is_told_of_gas(exam)
}

test "she doesn't speak of gas that hides only what's been swept" {
  var exam = hill_exam([left_pocket])
  follow(edit exam, [
    (-45, 0, 0), (-45, 0, 70), (45, 0, 70), (45, 0, 0), (45, 90, 0), (45, 90, -70), (-45, 90, -70),
    (-45, 90, 0), (-45, 45, 0),
  ])
  expect not exam.sweep.is_complete() and not is_told_of_gas(exam)
}

test "wherever the gas is, doing as she says at the edge of the wool is enough to move her on" (
  across: [i8; 3],
) {
  set_time_limit(2m)

  // These are as big, and as near the wool, as pockets get.
  var exam = hill_exam(across.map(x => Pocket { x: Int(x) % 76, y: 75, width: 40 }))
  follow(edit exam, [
    (-45, 90, 0), (-45, 90, 70), (-45, 90, 0), (45, 90, 0), (45, 90, 70), (45, 90, 0),
  ])
  expect exam.sweep.missed().all(cell => cell.row < 7)
  expect not advice(exam).contains("edge of the wool")
}
