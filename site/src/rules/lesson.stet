// How far the student has got. This and his start are all that's saved.
import json { Json }
import ./flock { first_flock, flock_size }
import ./kind { Kind }
import ./marks { Call, Score }

pub data Outcome { call: Call, score: Score }
pub Outcome is Json

// Each best is the highest total of the lessons of that kind before this one.
pub data Lesson {
  flock: u32 = first_flock,
  kind: Kind = :clipped,
  outcomes: List<Outcome> = [],
  clipped_best: u16 = 0,
  hill_best: u16 = 0,
} where outcomes.size <= flock_size

// Lessons that were saved before there were kinds have just the one best.
pub Lesson is Json { clipped_best as "best" }

// What's saved is what comes back after a reload.
pub proof fn lesson_reads_back(lesson: Lesson) {
  claim json.decode<Lesson>(json.encode(lesson)) == lesson
}

// One ewe of one flock.
pub data EweId { flock: u32, kind: Kind, position: Size }

// The ewe whose call the lesson is waiting for.
pub fn Lesson.ewe_due(self) -> EweId {
  EweId { flock: @flock, kind: @kind, position: @outcomes.size }
}

pub fn Lesson.is_over(self) -> Bool { @outcomes.size == flock_size }

pub fn Lesson.total(self) -> Int { @outcomes.sum(outcome => outcome.score) }

pub fn Lesson.best(self, kind: Kind) -> u16 {
  if kind == :hill { @hill_best } else { @clipped_best }
}

// The first call on a ewe stands, even if another tab still has her in the cradle.
pub fn Lesson.record(edit self, ewe: EweId, outcome: Outcome) {
  claim if ewe == old @ewe_due() and not old @is_over() {
    @outcomes == old @outcomes + [outcome]
  } else {
    @outcomes == old @outcomes
  }

  claim self == Lesson { ..old self, outcomes: @outcomes }

  if ewe == @ewe_due() and not @is_over() { @outcomes.push(outcome) }
}

// Does nothing unless the lesson is over, so that a second tab can't wipe out one that has begun.
pub fn Lesson.begin_again(edit self, flock: u32, kind: Kind) {
  claim if old @outcomes.size == 6 {
    @flock == flock and @kind == kind and @outcomes.is_empty() and every either: Kind {
      @best(either)
        == max(Int((old self).best(either)), if either == old @kind { old @total() } else { 0 })
    }
  } else {
    self == old self
  }

  if not @is_over() { return }
  best = max(@best(@kind), u16(@total()))
  if @kind == :hill { @hill_best = best } else { @clipped_best = best }
  self = Lesson { ..self, flock, kind, outcomes: [] }
}
