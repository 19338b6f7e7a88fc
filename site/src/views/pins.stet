// The numbered pins that mark tags, wherever they're drawn.
import ../pictures/drawing { Frame, Place }
import ../pictures/layout { pin_heads }
import ../rules/anatomy { Lamb }
import ../rules/space { Point }
import ../rules/tags { Tag }
import ../session

pub table letter_of(lamb: Lamb) -> Str {
  0 => "A"
  1 => "B"
  2 => "C"
}

table color_class(lamb: Lamb?) -> Literal {
  some(0) => "lamb-0"
  some(1) => "lamb-1"
  some(2) => "lamb-2"
  none    => "stray"
}

// `position` is the tag's place in the list, and `at` is where the pin's point goes.
pub data Pin { key position: Int, at: Place }

// Pins are all alike until the debrief, when each takes its lamb's color.
fn color_of(pin: Pin) -> Literal? {
  session.debrief?.findings.get(pin.position).map(it => color_class(it.lamb()))
}

// Pins that are close lean apart. The numbers are drawn last, so that no stem crosses one.
pub view Pins(pins: List<Pin>, frame: Frame, scale: F64 = 1.0) {
  live heads = pin_heads(pins.map(pin => pin.at), scale, frame)

  for i, pin in pins {
    stem = (@heads[i] - pin.at) / scale
    (length, lean) = (stem.length(), stem.x.atan2(-stem.y).to_degrees())
    <g
      class={color_of(pin)}
      transform="translate({pin.at.x.to_fixed(0)} {pin.at.y.to_fixed(0)}) scale({scale})"
    >
      <path
        transform="rotate({lean}) translate(0 {-length})"
        d="M 0 {length} C -4 14 -12 10 -12 0 A 12 12 0 0 1 12 0 C 12 10 4 14 0 {length}"
      />
    </g>
  }
  for i, pin in pins {
    head = (@heads[i] - pin.at) / scale
    <g class={color_of(pin)}>
      <g
        class="pin"
        transform="translate({pin.at.x.to_fixed(0)} {pin.at.y.to_fixed(0)}) scale({scale})"
      >
        <circle cx={head.x} cy={head.y} r="11.25"/>
        <text x={head.x} y={head.y + 5.0}>"{pin.position + 1}"</text>
      </g>
    </g>
  }
}

// A pin for each tag that has a place on a drawing.
pub fn pins_for(tags: [Tag], place_of: fn(Point) -> Place?) -> List<Pin> {
  var pins = List<Pin>()
  for position, tag in tags {
    if place_of(tag.point()) is some(at) { pins.push(Pin { position, at }) }
  }

  pins
}
