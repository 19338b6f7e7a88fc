// How far the student has got. This is all that's saved.
import json { Json }
import ./flock { first_flock, flock_size }
import ./marks { Call, Score }

pub data Outcome { call: Call, score: Score }
pub Outcome is Json

// `best` is the highest total of the lessons before this one.
pub data Lesson { flock: u32 = first_flock, outcomes: List<Outcome> = [], best: u16 = 0 }
  where outcomes.size <= flock_size

pub Lesson is Json

// One ewe of one flock.
pub data Turn { flock: u32, position: Size }

pub fn Lesson.turn(self) -> Turn { Turn { flock: @flock, position: @outcomes.size } }

pub fn Lesson.is_over(self) -> Bool { @outcomes.size == flock_size }

pub fn Lesson.total(self) -> Int { @outcomes.sum(outcome => outcome.score) }

// The first call on a ewe stands, even if another tab still has her in the cradle.
pub fn Lesson.record(edit self, turn: Turn, outcome: Outcome) {
  claim if turn == old @turn() and not old @is_over() {
    @outcomes == old @outcomes + [outcome]
  } else {
    @outcomes == old @outcomes
  }

  if turn == @turn() and not @is_over() { @outcomes.push(outcome) }
}

// Does nothing unless the lesson is over, so that a second tab can't wipe out one that has begun.
pub fn Lesson.begin_again(edit self, flock: u32) {
  if not @is_over() { return }
  self = Lesson { flock, best: max(@best, u16(@total())) }
}
