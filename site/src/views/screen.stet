// The scanner's screen: the image, and what's drawn over it.
import ../pictures/sector { polar }
import ../rules/probe { Depth, half_angle }
import ../session
import ./image { Image }

pub view Screen() {
  <div class="screen">
    <Image anatomy={session.anatomy} probe={session.probe} is_live/>
    <svg viewBox="0 0 {sector.width} {sector.height}" role="img" aria-label="The ultrasound image">
      <Ruler depth={session.probe.depth}/>
      <circle class="side-mark" cx={sector.apex.x + 30.0} cy={sector.apex.y + 4.0} r="5"/>
    </svg>
  </div>
}

// A dot for each centimetre, down the fan's left edge.
view Ruler(depth: Depth) {
  <g class="ruler" aria-hidden="true">
    for centimetres in 1..=depth / 10 {
      at = polar(-half_angle, F64(centimetres * 10) / F64(depth))
      <circle cx={at.x - 4.0} cy={at.y - 5.0} r={if centimetres % 5 == 0 { 2.5 } else { 1.2 }}/>
      if centimetres % 5 == 0 {
        <text x={at.x - 7.0} y={at.y - 13.0}>"{centimetres}"</text>
      }
    }
  </g>
}
