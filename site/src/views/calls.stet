// The four calls that end a ewe's scan.
import widgets/dialog
import ../morag/after_scanning
import ../rules/marks { Call }
import ../session

action call_her(call: Call) {
  skip if running

  if after_scanning.doubt(call, session.tags.size, session.sweep.percent()) is some(doubt) {
    asked_about = session.ewe_id
    session.cover_screen(:question)
    is_sure = await dialog.confirm(
      "Call her {call.name}?",
      detail: doubt,
      accept: "Call it",
      decline: "Keep scanning",
    )

    session.uncover_screen()

    // Another tab may have brought in the next ewe while the question was open.
    if not is_sure or session.ewe_id != asked_about { return }
  }

  session.make_call(call)
}

pub view Calls() {
  <section class="sheet" aria-labelledby="calls">
    <h2 id="calls">"Make your call"</h2>
    <div class="calls">
      for call in Call.all {
        <button aria-label={call.label} on.click={call_her(call)}>
          <b>"{call.lambs}"</b>
          {call.label}
        </button>
      }
    </div>
  </section>
}
