// The numbered pin that marks a tag, wherever it's drawn.

// `position` is the tag's place in the list, and `x` and `y` are where the pin's point goes.
pub view Pin(position: Int, x: F64, y: F64, scale: F64 = 1.0) {
  <g class="pin" transform="translate({x.to_fixed(0)} {y.to_fixed(0)}) scale({scale})">
    <path d="M 0 0 C -4 -9 -12 -13 -12 -23 A 12 12 0 0 1 12 -23 C 12 -13 4 -9 0 0"/>
    <text y="-18">"{position + 1}"</text>
  </g>
}
