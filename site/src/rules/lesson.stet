// How far the student has got. This is all that's saved.
import json { Json }
import ./flock { first_flock, flock_size }
import ./marks { Call, Score }

pub data Outcome { call: Call, score: Score }
pub Outcome is Json

// `best` is the highest total of the lessons before this one.
pub data Lesson { flock: u32 = first_flock, outcomes: List<Outcome> = [], best: u16 = 0 }
  where outcomes.size <= flock_size

pub Lesson is Json

// What's saved is what comes back after a reload.
pub proof fn lesson_reads_back(lesson: Lesson) {
  claim json.decode<Lesson>(json.encode(lesson)) == lesson
}

// One ewe of one flock.
pub data Turn { flock: u32, position: Size }

pub fn Lesson.turn(self) -> Turn { Turn { flock: @flock, position: @outcomes.size } }

pub fn Lesson.is_over(self) -> Bool { @outcomes.size == flock_size }

pub fn Lesson.total(self) -> Int { @outcomes.sum(outcome => outcome.score) }

// The first call on a ewe stands, even if another tab still has her in the cradle.
pub fn Lesson.record(edit self, turn: Turn, outcome: Outcome) {
  claim if turn == old @turn() and not old @is_over() {
    @outcomes == old @outcomes + [outcome]
  } else {
    @outcomes == old @outcomes
  }

  claim @flock == old @flock and @best == old @best

  if turn == @turn() and not @is_over() { @outcomes.push(outcome) }
}

// Does nothing unless the lesson is over, so that a second tab can't wipe out one that has begun.
pub fn Lesson.begin_again(edit self, flock: u32) {
  claim if old @outcomes.size == 6 {
    @flock == flock and @outcomes.is_empty() and @best == max(Int(old @best), old @total())
  } else {
    self == old self
  }

  if not @is_over() { return }
  self = Lesson { flock, best: max(@best, u16(@total())) }
}
