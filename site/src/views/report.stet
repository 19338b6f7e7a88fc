// The written half of the debrief: what she really had, which tags were which lamb, and the marks.
import ../morag/after_scanning
import ../rules/anatomy { Lamb }
import ../rules/exam { Debrief }
import ../rules/look { view_of }
import ../rules/marks { Call, Marks, full_marks, half_marks, haste_cost, right_call, slip_cost }
import ../rules/tags { Finding, tags_on }
import ../session
import ./pins { letter_of }

table truth(call: Call) -> Str {
  :empty    => "She is empty"
  :single   => "She has a single"
  :twins    => "She has twins"
  :triplets => "She has triplets"
}

pub view Report(debrief: Debrief) {
  lambs = session.anatomy.lamb_count

  <section class="sheet report" aria-label="The debrief" tabindex="-1" autofocus>
    <header>
      <h2>{truth(right_call(lambs))}</h2>
      <span
        class="badge"
        class.success={debrief.call.lambs == lambs}
        class.danger={debrief.call.lambs != lambs}
      >
        "You called {debrief.call.name}"
      </span>
    </header>
    <blockquote>{after_scanning.verdict(debrief, lambs, session.kind)}</blockquote>
    <ul class="findings">
      for lamb in 0..lambs { <LambRow lamb={lamb} findings={debrief.findings}/> }
      for i, finding in debrief.findings key i {
        :stray(tissue) = finding else continue
        <li class="stray">
          <div><b>"Not a lamb"</b><small>"Tag {i + 1} was on {tissue.label}."</small></div>
          <TagButton position={i}/>
        </li>
      }
    </ul>
    <MarkList marks={debrief.marks}/>
    <button class="primary" on.click={session.bring_next_ewe()}>
      if session.lesson.is_over() { "Finish the lesson" } else { "Next ewe" }
    </button>
  </section>
}

view LambRow(lamb: Lamb, findings: List<Finding>) {
  positions = tags_on(lamb, findings)

  <li class="lamb-{lamb}">
    <div><b>"Lamb {letter_of(lamb)}"</b><small>{describe(positions)}</small></div>
    for position in positions { <TagButton position={position}/> }
    <button
      class="small"
      aria-label="Look at lamb {letter_of(lamb)}"
      on.click={session.aim(view_of(session.fetuses[lamb], session.exam.ewe))}
    >
      "Look"
    </button>
  </li>
}

fn describe(positions: [Int]) -> Text {
  numbers = positions.map(position => "{position + 1}")
  last = numbers.last() else return "You didn't tag this one."
  if numbers.size == 1 { return "Tag {last} found it." }
  "Tags {numbers[..numbers.size - 1].join(", ")} and {last} were the same lamb."
}

expect describe([0, 2, 5]) == "Tags 1, 3 and 6 were the same lamb."

view TagButton(position: Int) {
  tag = session.tags.get(position) else return

  <button class="plain tag" aria-label="Show tag {position + 1}" on.click={session.revisit(tag)}>
    "{position + 1}"
  </button>
}

view MarkList(marks: Marks) {
  <dl class="marks">
    <dt>"The call"</dt>
    <dd>"{marks.for_call} / {half_marks}"</dd>
    <dt>
      if session.anatomy.lamb_count == 0 { "The sweep" } else { "Lambs shown" }
    </dt>
    <dd>"{marks.for_evidence} / {half_marks}"</dd>
    if marks.slips > 0 {
      <dt>{marks.slips.with_noun("repeat or stray tag", "repeat or stray tags")}</dt>
      <dd>"−{marks.slips * slip_cost}"</dd>
    }
    if marks.is_hasty {
      <dt>"Only {session.sweep.percent()}% swept"</dt>
      <dd>"−{haste_cost}"</dd>
    }
    <dt class="total">"Marks"</dt>
    <dd class="total">"{marks.total()} / {full_marks}"</dd>
  </dl>
}
