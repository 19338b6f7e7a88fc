import site
import ./rules/ewe { Ewe, Plan }
import ./rules/probe { Along, Probe }
import ./views/image { Image }

const config = site.Config { base: "./", wasm: ["site/src/pictures/scanner"] }

var twins = Ewe(Plan { seed: 7, level: :easy, lamb_count: 2 })
var along: Along = 100

view Page() {
  <main class="flow">
    <h1>"Scanning Ewes for Lambs"</h1>
    <div style.background="black">
      <Image anatomy={@twins.anatomy} probe={Probe { y: @along, depth: 170 }} is_live/>
    </div>
    <label>"Slide" <input type="range" min="0" max="210" value={edit @along}/></label>
  </main>
}
