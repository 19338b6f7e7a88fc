// The scanner's screen: the image, and what's drawn over it.
import ../pictures/sector { Pixel, locate, polar, spot_at }
import ../rules/probe { Depth, Spot, half_angle }
import ../session
import ./image { Image }
import ./pins { Pin, letter_of }

// The first click freezes a live image, and a click on a frozen one tags it.
fn press(at: Pixel) {
  if not session.is_frozen { return session.freeze() }
  if spot_at(at) is some(spot) { session.add_tag(spot) }
}

fn pixel_under(event: PointerEvent) -> Pixel {
  scale = F64(sector.width) / event.width
  Pixel { x: event.x * scale, y: event.y * scale }
}

fn name_at(spot: Spot) -> Text {
  matter = session.anatomy.matter_at(session.probe.point_at(spot))
  lamb = matter.lamb else return matter.tissue.label
  "lamb {letter_of(lamb)}'s {matter.tissue.label}"
}

pub view Screen() {
  // A click's own position is rounded to whole pixels, which is enough to miss a thin leg.
  var pointer: Pixel? = none

  <div class="screen" class.frozen={session.is_frozen}>
    <Image
      anatomy={session.anatomy}
      probe={session.probe}
      is_live={not session.is_frozen}
      is_colored={session.is_revealed}
    />
    <svg
      viewBox="0 0 {sector.width} {sector.height}"
      role="application"
      aria-label="The ultrasound image"
      on.pointerdown={@pointer = pixel_under(event)}
      on.pointermove={@pointer = pixel_under(event)}
      on.pointerleave={if not event.touch { @pointer = none }}
      on.click={if @pointer is some(at) { press(at) }}
    >
      <Ruler depth={session.probe.depth}/>
      <circle class="side-mark" cx={sector.apex.x + 30.0} cy={sector.apex.y + 4.0} r="5"/>
      <text class="patient" x="14" y="26">{session.member.name}</text>
      <text x="14" y="45">"{session.member.plan.level.days} days from the tup"</text>
      <text class="mode" x="626" y="26">
        if session.is_frozen { "FROZEN" } else { "LIVE" }
      </text>
      if session.is_revealed and @pointer is some(at) and spot_at(at) is some(spot) {
        <text class="name" x="14" y="406">{name_at(spot)}</text>
      }
      for i, tag in session.tags key i {
        at = locate(tag.point(), session.probe.fan()) else continue
        <Pin position={i} x={at.x} y={at.y}/>
      }
    </svg>
  </div>
}

// A dot for each centimetre, down the fan's left edge.
view Ruler(depth: Depth) {
  <g class="ruler" aria-hidden="true">
    for centimetres in 1..=depth / 10 {
      at = polar(-half_angle, F64(centimetres * 10) / F64(depth))
      <circle cx={at.x - 4.0} cy={at.y - 5.0} r={if centimetres % 5 == 0 { 2.5 } else { 1.2 }}/>
      if centimetres % 5 == 0 {
        <text x={at.x - 7.0} y={at.y - 13.0}>"{centimetres}"</text>
      }
    }
  </g>
}
