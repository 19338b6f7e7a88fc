// The page's state: the lesson, the ewe in the cradle, and the hand that holds the probe.
import router
import storage
import ./rules/ewe { Ewe }
import ./rules/exam { Exam }
import ./rules/flock { Member, demonstration_plan, first_flock, flock_size, members }
import ./rules/kind { Kind }
import ./rules/lesson { EweId, Lesson, Outcome }
import ./rules/marks { Call }
import ./rules/probe { Probe, Spot }
import ./rules/tags { Tag }

live saved = storage.slot("lesson", Lesson {}, on.outside_change: catch_up())
pub live lesson = @saved.value

// Where each ewe begins. It has its own slot, so that nothing that befalls a lesson can change it.
live start = storage.slot("start", Probe {})

// The ewe in the cradle. During her debrief, the lesson has already moved on to the next.
pub var ewe_id = @lesson.ewe_due()
pub var exam = exam_for(@ewe_id)

pub live member = member_for(@ewe_id)
pub live is_lesson_over = @ewe_id.position == flock_size

// Once the lesson is over, the last ewe stays in the cradle, though she isn't shown.
fn member_for(ewe_id: EweId) -> Member {
  members(ewe_id.flock, ewe_id.kind)[min(ewe_id.position, flock_size - 1)]
}

fn exam_for(ewe_id: EweId) -> Exam { Exam(Ewe(member_for(ewe_id).plan), start: @start.value) }

// Where the student has asked the probe to go. It gets there a frame at a time, so that every slice
// that counts as swept has been drawn.
pub var goal = @exam.probe

pub live kind = @exam.ewe.kind
pub live anatomy = @exam.ewe.anatomy
pub live fetuses = @exam.ewe.fetuses
pub live pockets = @exam.ewe.pockets
pub live probe = @exam.probe
pub live sweep = @exam.sweep
pub live tags = @exam.tags
pub live is_frozen = @exam.is_frozen
pub live debrief = @exam.debrief()

// The lambs are colored in, and things are named, only where that can't give an answer away.
pub live is_demonstration = @member.plan == demonstration_plan
pub live is_revealed = @is_demonstration or @debrief is not none

// A dialog that's in front of the screen. The probe waits for it to go, or it would sweep slices
// that nobody can see.
pub type Cover = question | keys
pub var cover: Cover? = none

pub fn cover_screen(dialog: Cover) { @cover = dialog }

pub fn uncover_screen() { @cover = none }

task glide {
  run while @goal != @probe and @cover is none

  // Each move waits for a frame of its own, and is one step from the image that's on the screen.
  claim before Exam.apply(_, _) { Exam.apply.calls.size < Window.next_frame.calls.size }
  claim before Exam.apply(held, move) { move is :place(next) and next.is_step_from(held.probe) }

  loop {
    _ = await Window.next_frame()
    @exam.apply(:place(@exam.probe.step_toward(@goal)))
  }
}

// A scan isn't saved until its call, so a ewe that's half scanned would start again.
task ask_before_losing_scan {
  run while @exam.is_under_way()

  await router.ask_before_leaving("Leave, and lose your tags and your sweep of this ewe?")
}

// He has pressed "Start here" on this ewe, and the probe is still at his start.
pub var is_start_just_kept = false

// They part when the probe moves, or when another tab keeps a different start.
task notice_leaving_start {
  run while @is_start_just_kept and @probe != @start.value

  @is_start_just_kept = false
}

pub fn aim(probe: Probe) {
  @goal = @kind.limit(probe)
  @exam.apply(:unfreeze)
}

// Freezing stops a probe that's still on its way, so the image that's kept is the one that was
// seen.
pub fn freeze() {
  @goal = @exam.probe
  @exam.apply(:freeze)
}

pub fn toggle_freeze() {
  if @exam.is_frozen { @exam.apply(:unfreeze) } else { freeze() }
}

// This keeps the image that's on the screen, and not the goal that the probe may be gliding to.
pub fn keep_start() {
  // The ewe in the cradle is left as she was.
  claim Exam.apply never called and Exam.new never called

  @start.set(@exam.probe)
  @is_start_just_kept = true
}

pub fn add_tag(spot: Spot) { @exam.apply(:tag(spot)) }

pub fn remove_tag(tag: Tag) { @exam.apply(:untag(tag)) }

// Brings back the frozen image that a tag was made on.
pub fn revisit(tag: Tag) {
  @exam.apply(:place(tag.probe))
  freeze()
}

pub fn make_call(call: Call) {
  @exam.apply(:call(call))
  result = @debrief else return
  (called, outcome) = (@ewe_id, Outcome { call: result.call, score: result.marks.total() })
  @saved.change(it => it.record(called, outcome))
}

pub fn bring_next_ewe() {
  @ewe_id = @lesson.ewe_due()
  @exam = exam_for(@ewe_id)
  @goal = @exam.probe
  @is_start_just_kept = false
}

pub fn bring_new_flock(chosen: Kind) {
  seed = first_flock + 1 + u32(Random.below(1_000_000_000))
  @saved.change(it => it.begin_again(seed, chosen))
  bring_next_ewe()
}

// Another tab has moved the lesson on. This one follows, though it lets a debrief be finished.
fn catch_up() {
  if @debrief is none and @ewe_id != @lesson.ewe_due() { bring_next_ewe() }
}
