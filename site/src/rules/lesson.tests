fn scoring(scores: [Score], best: u16 = 0) -> Lesson {
  var lesson = Lesson { clipped_best: best }
  for score in scores {
    lesson.record(lesson.ewe_due(), Outcome { call: :single, score })
  }

  lesson
}

test "a second call on the same ewe, or one from another flock, isn't recorded" {
  var lesson = scoring([40])
  lesson.record(
    EweId { flock: first_flock, kind: :clipped, position: 0 },
    Outcome { call: :twins, score: 100 },
  )
  lesson.record(
    EweId { flock: first_flock, kind: :hill, position: 1 },
    Outcome { call: :twins, score: 100 },
  )
  lesson.record(
    EweId { flock: 9, kind: :clipped, position: 1 },
    Outcome { call: :twins, score: 100 },
  )
  expect lesson == scoring([40])
}

expect scoring([1, 2, 3, 4, 5, 6, 7]).total() == 21

test "a new lesson keeps the best total, and waits for the old one to end" {
  var better = scoring([100, 100, 50, 0, 0, 25], best: 200), worse = scoring([0; 6], best: 200)
  var unfinished = scoring([100])
  better.begin_again(5, :clipped)
  worse.begin_again(5, :clipped)
  unfinished.begin_again(5, :hill)
  expect better == Lesson { flock: 5, clipped_best: 275 } and worse.clipped_best == 200
  expect unfinished == scoring([100])
}

test "a total counts toward the best of its own kind, whichever kind comes next" (next: Kind) {
  var clipped = scoring([50; 6], best: 200), hill = Lesson { ..clipped, kind: :hill }
  clipped.begin_again(5, next)
  hill.begin_again(5, next)
  expect clipped == Lesson { flock: 5, kind: next, clipped_best: 300, hill_best: 0 }
  expect hill == Lesson { flock: 5, kind: next, clipped_best: 200, hill_best: 300 }
}

expect json.decode<Lesson>(`{"flock":9,"outcomes":[],"best":480}`)
  == Lesson { flock: 9, kind: :clipped, clipped_best: 480, hill_best: 0 }
