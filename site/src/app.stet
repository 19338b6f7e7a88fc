import site
import widgets/dialog
import ./session
import ./views/calls { Calls }
import ./views/controls { Controls }
import ./views/maps { BellyMap, SideMap }
import ./views/model { Model }
import ./views/report { Report }
import ./views/screen { Screen }
import ./views/stills { Stills }

const config = site.Config { base: "./", wasm: ["site/src/pictures/scanner"] }

view Page() {
  <div class="shed">
    <header><h1>"Scanning Ewes for Lambs"</h1></header>
    <main>
      <section class="cradle" aria-label="The ewe">
        <BellyMap/>
        <div class="coverage">
          <p>"Region swept" <b>"{session.sweep.percent()}%"</b></p>
          <SideMap/>
        </div>
      </section>
      <div class="bench" class.debriefing={session.debrief is not none}>
        if session.debrief is some(debrief) { <Model findings={debrief.findings}/> }
        <section class="scanner dark" aria-label="The scanner">
          <Screen/>
          <div class="panel"><Controls/></div>
        </section>
        if session.debrief is none { <Stills/> }
      </div>
      <div class="notes">
        if session.debrief is some(debrief) { <Report debrief={debrief}/> } else { <Calls/> }
      </div>
    </main>
    <dialog.ConfirmDialog/>
  </div>
}
