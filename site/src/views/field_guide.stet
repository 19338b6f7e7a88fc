// What things look like on the screen. The pictures are real slices of the first ewe.
import ../pictures/sector
import ../rules/ewe { Ewe, Plan }
import ../rules/flock { demonstration_plan }
import ../rules/gas { Pocket }
import ../rules/kind { Kind }
import ../rules/probe { Probe }
import ../rules/space
import ../rules/tissue { Tissue }
import ./image { Image }

// Each specimen is straight below its probe, `range` millimetres down.
data Specimen { key title: Text, note: Text, probe: Probe, range: F64 }

const specimens: List<Specimen> = [
  Specimen {
    title: "A lamb's head",
    note: "A bright ring of skull, with a shadow behind it.",
    probe: Probe { x: 49, y: 158, depth: 170 },
    range: 84.0,
  },
  Specimen {
    title: "A lamb's chest",
    note: "Beads of rib round a heart that flickers.",
    probe: Probe { x: 4, y: 158, depth: 140 },
    range: 82.0,
  },
  Specimen {
    title: "A placentome",
    note: "A grey C or O with no bone. It's placenta, so don't tag it.",
    probe: Probe { x: -23, y: 53, depth: 90 },
    range: 40.0,
  },
  Specimen {
    title: "The bladder",
    note: "A black pool with nothing in it. Empty ewes have one too.",
    probe: Probe { x: -12, y: 0, depth: 130 },
    range: 61.0,
  },
]

const gas_specimen = Specimen {
  title: "Gas in the gut",
  note: "A bright edge, with darkness behind it. Look under it from one side.",
  probe: Probe { x: 60, y: 30, depth: 130 },
  range: 25.0,
}

// The first ewe has no gas, so she's given a pocket for its picture, well away from the others.
const with_gas = Plan {
  ..demonstration_plan,
  kind: :hill,
  pockets: [Pocket { x: 60, y: 30, width: 30 }],
}

// A picture is a square of this many pixels, cut from the middle of the image.
const window = 180.0

pub view FieldGuide(kind: Kind) {
  live anatomy = Ewe(if kind == :hill { with_gas } else { demonstration_plan }).anatomy

  <section class="sheet" aria-labelledby="field-guide">
    <h2 id="field-guide">"What you'll see"</h2>
    <ul>
      for specimen in if kind == :hill { specimens + [gas_specimen] } else { specimens } {
        middle = sector.polar(0.0, specimen.range / F64(specimen.probe.depth))
        <li>
          <div class="window">
            <div
              style.width="{100.0 * F64(sector.width) / window}%"
              style.left="{50.0 - 100.0 * middle.x / window}%"
              style.top="{50.0 - 100.0 * middle.y / window}%"
            >
              <Image anatomy={@anatomy} probe={specimen.probe}/>
            </div>
          </div>
          <p><b>{specimen.title}</b><small>{specimen.note}</small></p>
        </li>
      }
    </ul>
  </section>
}

test "each picture is of what its title says" {
  (plan, last) = each((demonstration_plan, Tissue.gut), (with_gas, Tissue.gut_gas))
  anatomy = Ewe(plan).anatomy
  found = (specimens + [gas_specimen]).map(specimen => {
    anatomy.matter_at(specimen.probe.fan().apex + space.point(0.0, 0.0, specimen.range)).tissue
  })

  expect found == [:brain, :heart, :placentome, :bladder, last]
}
