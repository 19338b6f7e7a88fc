// The numbered pin that marks a tag, wherever it's drawn.
import ../rules/anatomy { Lamb }
import ../session

pub table letter_of(lamb: Lamb) -> Str {
  0 => "A"
  1 => "B"
  2 => "C"
}

table color_class(lamb: Lamb?) -> Literal {
  some(0) => "lamb-0"
  some(1) => "lamb-1"
  some(2) => "lamb-2"
  none    => "stray"
}

// `position` is the tag's place in the list, and `x` and `y` are where the pin's point goes. Pins
// are all alike until the debrief, when each takes its lamb's color.
pub view Pin(position: Int, x: F64, y: F64, scale: F64 = 1.0) {
  finding = session.debrief?.findings.get(position)

  <g class={finding.map(it => color_class(it.lamb()))}>
    <g class="pin" transform="translate({x.to_fixed(0)} {y.to_fixed(0)}) scale({scale})">
      <path d="M 0 0 C -4 -9 -12 -13 -12 -23 A 12 12 0 0 1 12 -23 C 12 -13 4 -9 0 0"/>
      <text y="-18">"{position + 1}"</text>
    </g>
  </g>
}
