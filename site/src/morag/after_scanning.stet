// What Morag, the vet, says once a ewe is scanned: at the call, in the debrief and at the lesson's
// end.
import ../rules/anatomy { LambCount }
import ../rules/exam { Debrief }
import ../rules/kind { Kind }
import ../rules/marks { Call, full_marks, lambs_tagged }
import ../rules/sweep { Percent }

// Why she'd ask before taking this call, if she would. It depends only on what the student can see,
// so it gives nothing away.
pub fn doubt(call: Call, tag_count: Size, swept: Percent) -> Text? {
  claim (result is none) == (swept == 100 and tag_count == call.lambs)

  var reasons = List<Text>()
  if swept < 100 {
    reasons.push("You've swept {swept}% of the region. Full marks need all of it.")
  }

  if call.lambs != tag_count {
    (tags, lambs) = (tag_count.with_noun("tag", "tags"), call.lambs.with_noun("lamb", "lambs"))
    reasons.push("You have {tags}, and that call means {lambs}.")
  }

  if reasons.is_empty() { return none }
  reasons.join(" ")
}

pub fn verdict(debrief: Debrief, lambs: LambCount, kind: Kind) -> Str {
  if debrief.call.lambs != lambs { return on_wrong_call(debrief, lambs, kind) }
  if debrief.marks.total() == full_marks {
    return if lambs == 0 {
      "Empty, and you looked everywhere before you said so. That's a call a crofter can trust."
    } else {
      "Nothing missed, and nothing counted twice. I couldn't have done it better."
    }
  }

  if has_repeat(debrief) and kind == :hill {
    "The call is right, but you tagged one lamb more than once. Tilt the beam from tag to tag, and see if they join up."
  } else if has_repeat(debrief) {
    "The call is right, but you tagged one lamb more than once. Slide from tag to tag, and see if they join up."
  } else if debrief.marks.slips > 0 {
    "The call is right, but not every tag was on a lamb. Look for bright bone before you tag."
  } else if lambs == 0 {
    "She is empty, but you said so too soon. Sweep the whole region first."
  } else if lambs_tagged(lambs, debrief.findings) == 0 {
    "The call is right, but without a tag I can't tell it from a guess."
  } else if lambs_tagged(lambs, debrief.findings) < lambs {
    "The call is right, but you didn't show me every lamb."
  } else {
    "The call is right, but it was lucky. There could have been another lamb where you didn't look."
  }
}

fn on_wrong_call(debrief: Debrief, lambs: LambCount, kind: Kind) -> Str {
  if debrief.call == :empty {
    "She's in lamb, and you'd have sent her to the mart. That's the one mistake we can't make."
  } else if lambs == 0 {
    "There's no lamb in her. She'd have been fed all winter for nothing."
  } else if debrief.call.lambs < lambs {
    "She has more than you called, so she'd go hungry before lambing. Finding one is no reason to stop."
  } else if has_repeat(debrief) and kind == :hill {
    "You met the same lamb twice. Tilt the beam from tag to tag, and see if they join up."
  } else if has_repeat(debrief) {
    "You met the same lamb twice. Slide from tag to tag, and see if they join up."
  } else {
    "She has fewer than you called. Overfed, she'd have a hard lambing."
  }
}

fn has_repeat(debrief: Debrief) -> Bool { debrief.findings.any(it => it is :repeat(_, _)) }

pub table farewell(total: Int, kind: Kind) -> Str {
  560..=600 | _        => "That's my boat. Keep the scanner till I'm back: the island's ewes are in good hands."
  420..=559 | _        => "That's my boat. You've a good eye. Slow down on the crowded ones, and you'll do."
  _         | :hill    => "That's my boat. Set the depth first, tilt forward at the edge of the wool, and tag only what has bone in it."
  _         | :clipped => "That's my boat. Set the depth first, sweep in straight lines, and tag only what has bone in it."
}
