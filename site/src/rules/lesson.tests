fn scoring(scores: [Score], best: u16 = 0) -> Lesson {
  var lesson = Lesson { best }
  for score in scores {
    lesson.record(lesson.turn(), Outcome { call: :single, score })
  }

  lesson
}

test "a second call on the same ewe, or one from another flock, isn't recorded" {
  var lesson = scoring([40])
  lesson.record(Turn { flock: first_flock, position: 0 }, Outcome { call: :twins, score: 100 })
  lesson.record(Turn { flock: 9, position: 1 }, Outcome { call: :twins, score: 100 })
  expect lesson == scoring([40])
}

expect scoring([1, 2, 3, 4, 5, 6, 7]).total() == 21

test "a new lesson keeps the best total, and waits for the old one to end" {
  var better = scoring([100, 100, 50, 0, 0, 25], best: 200), worse = scoring([0; 6], best: 200)
  var unfinished = scoring([100])
  better.begin_again(5)
  worse.begin_again(5)
  unfinished.begin_again(5)
  expect better == Lesson { flock: 5, best: 275 } and worse.best == 200
  expect unfinished == scoring([100])
}
