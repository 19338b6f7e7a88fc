// The end of a lesson.
import fields
import extra/data_table
import ../morag/after_scanning
import ../rules/flock { flock_size, members }
import ../rules/lesson { Lesson }
import ../rules/marks { full_marks, right_call }
import ../session
import ./ewe_drawing { Face }

pub data Line { ewe: Text, truth: Text, call: Text, marks: Int }
pub Line is fields.Fields

fn lines(lesson: Lesson) -> List<Line> {
  flock = members(lesson.flock, lesson.kind)
  List.filled_by(lesson.outcomes.size, i => Line {
    ewe: flock[i].name,
    truth: right_call(flock[i].plan.lamb_count).label,
    call: lesson.outcomes[i].call.label,
    marks: lesson.outcomes[i].score,
  })
}

pub view Summary(lesson: Lesson) {
  live rows = lines(lesson)
  live columns = [
    data_table.column("ewe", "Ewe"),
    data_table.column("truth", "The truth"),
    data_table.column("call", "You called"),
    data_table.column("marks", "Marks", numeric: true),
  ]
  live table = data_table.table(@rows, line => line.ewe, @columns)
  live right_calls = @rows.count(line => line.call == line.truth)
  live best = lesson.best(lesson.kind)

  <main class="sheet summary" tabindex="-1" autofocus>
    <header>
      <svg viewBox="-85 -66 170 124" aria-hidden="true"><Face/></svg>
      <div>
        <h2>"{lesson.total()} out of {flock_size * full_marks}"</h2>
        <p>
          "You called {@right_calls} of {flock_size} correctly."
          if @best > 0 { " Your best before this was {@best}." }
        </p>
      </div>
    </header>
    <blockquote>{after_scanning.farewell(lesson.total(), lesson.kind)}</blockquote>
    <data_table.Table table={@table} label="Your calls" cards={false}>
      view cell(line, field) {
        <span class.danger={field == "call" and line.call != line.truth}>
          "{@table.cell_text(line, field)}"
        </span>
      }
    </data_table.Table>
    <div class="choices">
      <button class="primary" on.click={session.bring_new_flock(:hill)}>"Scan a hill flock"</button>
      <button class="primary" on.click={session.bring_new_flock(:clipped)}>
        "Scan a clipped flock"
      </button>
    </div>
  </main>
}
