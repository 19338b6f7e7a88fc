// A Blackface ewe on her back in the straw. Its units are millimetres, and its origin is on her
// midline, just in front of the udder.
import math { tau }
import ../rules/kind { Kind }

const tufts = 26

pub view EweDrawing(kind: Kind) {
  <g aria-hidden="true">
    for side in [-1, 1] {
      <g transform="scale({side} 1)">
        <path class="leg" d="M 95 -270 L 150 -318 L 132 -368"/>
        <path class="hoof" d="M 134 -362 L 128 -379"/>
        <path class="leg" d="M 100 40 L 158 62 L 150 96"/>
        <path class="hoof" d="M 151 92 L 147 108"/>
      </g>
    }
    <Fleece class="fleece-edge"/>
    <Fleece class="fleece"/>
    if kind == :hill {
      <Curls/>
      <rect class="skin bare" x="-120" y={-kind.bare_to} width="240" height={kind.bare_to} rx="12"/>
    } else {
      <rect class="skin" x="-120" y="-232" width="240" height="290" rx="52"/>
    }
    <ellipse class="udder" cx="0" cy="50" rx="50" ry="31"/>
    <ellipse class="teat" cx="-27" cy="58" rx="6" ry="10" transform="rotate(25 -27 58)"/>
    <ellipse class="teat" cx="27" cy="58" rx="6" ry="10" transform="rotate(-25 27 58)"/>
    <g transform="translate(0 -328)"><Face/></g>
  </g>
}

view Fleece(...g) {
  <g ...>
    <ellipse cx="0" cy="-112" rx="146" ry="182"/>
    for tuft in 0..tufts {
      angle = tau * F64(tuft) / F64(tufts)
      <circle
        cx={(140.0 * squarer(angle.cos())).round()}
        cy={(-112.0 + 178.0 * squarer(angle.sin())).round()}
        r={27 + tuft % 3 * 3}
      />
    }
  </g>
}

// These are faint, so that the sweep's squares can be read over them.
view Curls() {
  for row in 0..6 {
    for curl in 0..8 - row % 2 {
      <path
        class="curl"
        d="M {-121 + 32 * curl + 16 * (row % 2)} {-110 - 27 * row} a 9 8 0 0 0 18 0"
      />
    }
  }
}

// Pushes a circle out toward its corners, since a ewe is more barrel than ball.
fn squarer(along: F64) -> F64 { along.abs().pow(0.8).copysign(along) }

pub view Face() {
  for side in [-1, 1] {
    <g transform="scale({side} 1)">
      <path class="horn" d="M 18 -36 C 52 -62 84 -30 66 0 C 58 12 44 8 46 -4"/>
      <ellipse class="face" cx="46" cy="-16" rx="22" ry="9" transform="rotate(14 46 -16)"/>
    </g>
  }
  <path
    class="face"
    d="M -33 -22 C -33 -56 33 -56 33 -22 C 33 10 24 48 0 48 C -24 48 -33 10 -33 -22"
  />
  <path class="blaze" d="M -17 24 C -14 10 14 10 17 24 C 16 50 -16 50 -17 24"/>
  <path class="nose" d="M -7 25 L 0 31 L 7 25 M 0 31 V 37 M -7 39 Q 0 42 7 39"/>
  for side in [-1, 1] {
    <circle class="eye" cx={side * 17} cy="-11" r="6"/>
    <rect class="face" x={side * 17 - 4} y="-13" width="8" height="4" rx="2"/>
    <circle class="fleece" cx={side * 11} cy="-44" r="12"/>
  }
  <circle class="fleece" cx="0" cy="-40" r="12"/>
}
