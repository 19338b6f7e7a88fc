// The page's state: the ewe in the cradle, and the hand that holds the probe.
import ./rules/ewe { Ewe, Plan }
import ./rules/exam { Exam }
import ./rules/probe { Probe }

pub var exam = Exam(Ewe(Plan { seed: 7, level: :easy, lamb_count: 2 }))

// Where the student has asked the probe to go. It gets there a frame at a time, so that every slice
// that counts as swept has been drawn.
pub var goal = Probe {}

pub live anatomy = @exam.ewe.anatomy
pub live probe = @exam.probe
pub live sweep = @exam.sweep

task glide {
  run while @goal != @probe

  loop {
    _ = await Window.next_frame()
    @exam.apply(:place(@exam.probe.step_toward(@goal)))
  }
}

pub fn aim(probe: Probe) { @goal = probe }
