// A lesson in scanning ewes for lambs. README.md says how the files fit together.
import browser
import site
import widgets/dialog
import ./session
import ./views/banner { Banner }
import ./views/controls
import ./views/double_press
import ./views/keyboard
import ./views/summary { Summary }
import ./views/workspace { Workspace }

const config = site.Config {
  base: "./",
  wasm: ["site/src/pictures/scanner", "site/src/rules/sweep"],
}

// Only the scanner's controls keep a start, and never a call, a new ewe or a new flock.
claim never uses session.keep_start except [controls.Controls]

view Page() {
  <div class="shed" on.mount={double_press.watch(element)} on.keydown={keyboard.handle(event)}>
    <Banner/>
    if session.is_lesson_over {
      <Summary lesson={session.lesson}/>
    } else {
      ewe = session.ewe_id
      <Workspace key={"{ewe.flock} {ewe.kind.name} {ewe.position}"}/>
    }
    <dialog.ConfirmDialog/>
  </div>
}
