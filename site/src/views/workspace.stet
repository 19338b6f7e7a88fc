// Everything for one ewe. After the call, the debrief takes the place of the tags and the calls.
import ../session
import ./calls { Calls }
import ./coach { Coach }
import ./controls { Controls }
import ./field_guide { FieldGuide }
import ./keyboard { KeyHelp }
import ./maps { BellyMap, SideMap }
import ./model { Model }
import ./report { Report }
import ./screen { Screen }
import ./stills { Stills }

pub view Workspace() {
  <main class="workspace" class.debriefing={session.debrief is not none}>
    <section class="cradle" aria-label="The ewe">
      <BellyMap/>
      <div class="coverage">
        <p>"Region swept" <b>"{session.sweep.percent()}%"</b></p>
        <SideMap/>
        <ul class="legend">
          <li class="key-swept">"All seen"</li>
          <li class="key-missed">"Some still unseen"</li>
          if session.kind == :hill and session.debrief is not none {
            <li class="key-gas">"Gas"</li>
          }
        </ul>
      </div>
    </section>
    <div class="bench">
      if session.debrief is some(debrief) { <Model findings={debrief.findings}/> } else { <Coach/> }
      <section class="scanner dark" aria-label="The scanner">
        <Screen/>
        <div class="panel"><Controls/></div>
      </section>
      if session.debrief is none { <Stills/> }
    </div>
    <div class="notes">
      if session.debrief is some(debrief) {
        <Report debrief={debrief}/>
      } else {
        <Calls/>
        <FieldGuide kind={session.kind}/>
      }
      <KeyHelp/>
    </div>
  </main>
}
