// What Morag, the vet, says while a ewe is being scanned.
import ../pictures/sector { locate }
import ../rules/exam { Exam }
import ../rules/probe { Probe }
import ../rules/tags { Finding, judge, tags_on }

// At this depth two straight passes cover the region, even if they're not quite in the best place.
const sweeping_depth = 160

// The far end of the region is farther than that from a hill ewe's bare skin.
const hill_depth = 200

// An upright probe at the edge of the wool is in the row before this one.
const first_row_to_tilt_for = 7

// Where a side is. From the dashed line itself, the top of the fan is too narrow to reach the
// middle.
const halfway = "halfway between the midline and the dashed line"

const two_passes = "Slide up one side and down the other, {halfway}, until every square is green."

// This never looks at the anatomy, or at where any gas is, so it can't give the answer away.
pub fn advice(exam: Exam) -> Text {
  if exam.can_tag() {
    "Click a lamb to tag it, if it hasn't a tag already. Move the probe to carry on."
  } else if exam.sweep.is_complete() {
    "That's the whole region. Be sure that each lamb has just one tag, and make your call."
  } else if exam.ewe.kind == :hill {
    on_sweeping_a_hill_ewe(exam)
  } else if exam.probe.depth < sweeping_depth {
    "A lamb can lie 15 cm down. Set the depth to 16 cm or more, or you'll sweep over the top of it."
  } else {
    on_straightening(exam.probe)
      else "{two_passes} If two shapes join up as you slide, they're one lamb."
  }
}

// Two passes only cover a clipped ewe's region if the fan hangs straight down and lies across her.
fn on_straightening(probe: Probe) -> Text? {
  match (probe.tilt, probe.turn) {
    (0, 0) => none
    (_, 0) => "Set the tilt to 0°, or your passes will miss some of the region."
    (0, _) => "Set the turn to 0°, or your passes will miss some of the region."
    else => "Set the tilt and the turn to 0°, or your passes will miss some of the region."
  }
}

fn on_sweeping_a_hill_ewe(exam: Exam) -> Text {
  is_shallow = exam.probe.depth < hill_depth
  if exam.is_gas_in_the_way() {
    if is_shallow {
      "Gas is hiding a part that you haven't swept. Set the depth to 20 cm, and look under it from one side."
    } else {
      "Gas is hiding a part that you haven't swept. Look under it from one side: slide clear of it, and tilt toward it."
    }
  } else if is_shallow {
    "A lamb can lie far in under the wool. Set the depth to 20 cm, or you'll stop short of it."
  } else if exam.sweep.missed().all(cell => cell.row < first_row_to_tilt_for) {
    "You've reached far enough under the wool. Aim at each square that isn't green, or come at it from another side."
  } else if exam.probe.turn != 0 {
    "Set the turn to 0°, and tilt forward at the edge of the wool to see under it."
  } else if exam.probe.y < exam.ewe.kind.bare_to {
    "Slide up one side, and tilt forward at the edge of the wool. Keep {halfway}. If two shapes join up as you go, they're one lamb."
  } else {
    "That's the edge of the wool. Tilt forward to 70° and back, on one side of her and then on the other, {halfway}."
  }
}

pub proof fn advice_gives_nothing_away(exam: Exam, other: Exam) {
  require exam.probe == other.probe
    and exam.is_frozen == other.is_frozen
    and exam.call == other.call
  require exam.ewe.kind == other.ewe.kind
    and exam.tags == other.tags
    and identical(exam.sweep, other.sweep)

  claim advice(exam) == advice(other)
}

// With the first ewe she looks over his shoulder, and talks him through each step.
pub fn walkthrough(exam: Exam) -> Text {
  findings = judge(exam.ewe.anatomy, exam.tags)
  if correction(findings) is some(words) { return words }

  if shows_untagged_lamb(exam, findings) {
    if exam.is_frozen { return "Now click the lamb to tag it." }
    return "There's a lamb. I've coloured it in, just for this ewe. Click the image to freeze it."
  }

  if findings.is_empty() {
    "Drag the probe slowly up her belly, and watch the screen. The black pool by her udder is only her bladder."
  } else if findings.size < exam.ewe.anatomy.lamb_count {
    "That's one. Keep sliding, for there may be another."
  } else if exam.sweep.is_complete() {
    "There's nowhere left for a third to hide. Make your call."
  } else if exam.probe.depth < sweeping_depth {
    "That's two, but is there a third? Set the depth to 16 cm, so that you can sweep the whole region."
  } else {
    "That's two, but is there a third? {on_straightening(exam.probe) else two_passes}"
  }
}

fn correction(findings: [Finding]) -> Text? {
  for i, finding in findings {
    match finding {
      :first(_) => continue
      :repeat(_, original) => return "Tag {i + 1} is the same lamb as tag {original + 1}. Take it off, or you'll count that one twice."
      :stray(tissue) => return "Tag {i + 1} is on {tissue.label}, and not on a lamb. Take it off."
    }
  }

  none
}

fn shows_untagged_lamb(exam: Exam, findings: [Finding]) -> Bool {
  fan = exam.probe.fan()
  for lamb in 0..exam.ewe.anatomy.lamb_count {
    fetus = exam.ewe.fetuses[lamb]
    at = fan.nearest(fetus.center)
    is_shown = fetus.trunk().contains(at) and locate(at, fan) is not none
    if is_shown and tags_on(lamb, findings).is_empty() { return true }
  }

  false
}
