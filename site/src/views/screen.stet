// The scanner's screen: the image, and what's drawn over it.
import ../pictures/drawing { Place }
import ../pictures/sector { locate, polar, spot_at }
import ../rules/probe { Depth, Spot, half_angle }
import ../session
import ./double_press
import ./image { Image }
import ./pins { Pins, letter_of, pins_for }

// Where the pointer or the arrow keys last were on the image.
var pointer: Place? = none
live crosshair = @pointer else polar(0.0, 0.5)

pub fn move_crosshair(right: F64, down: F64) {
  @pointer = Place {
    x: (@crosshair.x + right).clamp(0.0, F64(sector.width)),
    y: (@crosshair.y + down).clamp(0.0, F64(sector.height)),
  }
}

// The first press freezes a live image, and a press on a frozen one tags it.
pub fn press() {
  if not session.is_frozen { return session.freeze() }
  if spot_at(@crosshair) is some(spot) { session.add_tag(spot) }
}

// A click's own position is rounded to whole pixels, so this is given the pointer's other events.
fn pixel_under(event: PointerEvent) -> Place {
  scale = F64(sector.width) / event.width
  Place { x: event.x * scale, y: event.y * scale }
}

fn name_at(spot: Spot) -> Text {
  matter = session.anatomy.matter_at(session.probe.point_at(spot))
  lamb = matter.lamb else return matter.tissue.label
  "lamb {letter_of(lamb)}'s {matter.tissue.label}"
}

pub view Screen() {
  var presses = double_press.OnImage()
  live pins = pins_for(session.tags, at => locate(at, session.probe.fan()))

  // The second half of a double click or tap would make a tag that wasn't asked for.
  fn click(event: PointerEvent) {
    if @presses.is_repeat(event) { return }
    if @pointer is not none { press() }
  }

  <div class="screen" class.frozen={session.is_frozen}>
    <Image
      anatomy={session.anatomy}
      probe={session.probe}
      is_live={not session.is_frozen}
      is_colored={session.is_revealed}
    />
    <svg
      viewBox={sector.frame.view_box()}
      role="button"
      tabindex="0"
      aria-label="The ultrasound image"
      on.pointerdown={@pointer = pixel_under(event)}
      on.pointermove={@pointer = pixel_under(event)}
      on.pointerup={@presses.lift(event)}
      on.pointerleave={if not event.touch and not event.pen { @pointer = none }}
      on.click={click(event)}
      on.keydown.enter={if not event.repeat { press() }}
      on.keydown.space.prevent={if not event.repeat { press() }}
    >
      <Ruler depth={session.probe.depth}/>
      <circle class="side-mark" cx={sector.apex.x + 30.0} cy={sector.apex.y + 4.0} r="5"/>
      <text class="patient" x="14" y="26">{session.member.name}</text>
      <text x="14" y="47">"day {session.member.plan.level.days}"</text>
      <text class="mode" x="626" y="26">
        if session.is_frozen { "FROZEN" } else { "LIVE" }
      </text>
      if session.is_revealed and @pointer is some(at) and spot_at(at) is some(spot) {
        <text class="name" x="14" y="406">{name_at(spot)}</text>
      }
      if session.is_frozen {
        <path
          class="crosshair"
          transform="translate({@crosshair.x} {@crosshair.y})"
          d="M -14 0 H -4 M 4 0 H 14 M 0 -14 V -4 M 0 4 V 14"
        />
      }
      <Pins pins={@pins} frame={sector.frame}/>
    </svg>
  </div>
}

// A dot for each centimetre, down the fan's left edge.
view Ruler(depth: Depth) {
  <g class="ruler" aria-hidden="true">
    for centimetres in 1..=depth / 10 {
      at = polar(-half_angle, F64(centimetres * 10) / F64(depth))
      <circle cx={at.x - 4.0} cy={at.y - 5.0} r={if centimetres % 5 == 0 { 2.5 } else { 1.2 }}/>
      if centimetres % 5 == 0 {
        <text x={at.x - 7.0} y={at.y - 13.0}>"{centimetres}"</text>
      }
    }
  </g>
}
