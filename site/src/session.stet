// The page's state: the ewe in the cradle, and the hand that holds the probe.
import ./rules/ewe { Ewe, Plan }
import ./rules/exam { Exam }
import ./rules/marks { Call }
import ./rules/probe { Probe, Spot }
import ./rules/tags { Tag }

pub var exam = Exam(Ewe(Plan { seed: 24, level: :easy, lamb_count: 2 }))

// Where the student has asked the probe to go. It gets there a frame at a time, so that every slice
// that counts as swept has been drawn.
pub var goal = Probe {}

pub live anatomy = @exam.ewe.anatomy
pub live fetuses = @exam.ewe.fetuses
pub live probe = @exam.probe
pub live sweep = @exam.sweep
pub live tags = @exam.tags
pub live is_frozen = @exam.is_frozen
pub live debrief = @exam.debrief()

task glide {
  run while @goal != @probe

  loop {
    _ = await Window.next_frame()
    @exam.apply(:place(@exam.probe.step_toward(@goal)))
  }
}

pub fn aim(probe: Probe) {
  @goal = probe
  @exam.apply(:unfreeze)
}

// Freezing stops a probe that's still on its way, so the image that's kept is the one that was
// seen.
pub fn freeze() {
  @goal = @exam.probe
  @exam.apply(:freeze)
}

pub fn toggle_freeze() {
  if @exam.is_frozen { @exam.apply(:unfreeze) } else { freeze() }
}

pub fn add_tag(spot: Spot) { @exam.apply(:tag(spot)) }

pub fn remove_tag(tag: Tag) { @exam.apply(:untag(tag)) }

// Brings back the frozen image that a tag was made on.
pub fn revisit(tag: Tag) {
  @exam.apply(:place(tag.probe))
  freeze()
}

pub fn make_call(call: Call) { @exam.apply(:call(call)) }
