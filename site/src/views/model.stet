// The drawn half of the debrief: the lambs, the tags and the swept volume, in a model that turns.
import icons { Icon }
import extra/gestures
import ../pictures/camera { Camera, Ellipse, Lens, clear_frame, whole_frame }
import ../pictures/labels { end_labels, pin_scale }
import ../pictures/volume { Facing, surface }
import ../rules/fetus { Fetus }
import ../rules/probe { reach_along, strip_of_skin }
import ../rules/tags { Finding }
import ../session
import ./pins { Pins, letter_of, pins_for }

const degrees_a_pixel = 0.45

pub view Model(findings: List<Finding>) {
  var viewpoint = Camera {}
  var pointers = gestures.Pointers.new()
  live lens = @viewpoint.lens()
  live facings = surface(session.sweep)

  fn drag(event: PointerEvent) {
    motion = @pointers.move(event) else return
    @viewpoint = @viewpoint.turned(motion.dx * degrees_a_pixel, pitch: motion.dy * degrees_a_pixel)
  }

  <figure class="model dark">
    <svg
      viewBox={whole_frame.view_box()}
      role="img"
      aria-label="A model of her lambs, your tags and the volume that you swept"
      on.pointerdown={@pointers.press(event)}
      on.pointermove={drag(event)}
      on.pointerup={@pointers.lift(event)}
      on.pointercancel={@pointers.cancel(event)}
    >
      <Walls facings={@facings} lens={@lens} are_near={false}/>
      <Missed lens={@lens}/>
      <Lambs fetuses={session.fetuses} lens={@lens}/>
      <Walls facings={@facings} lens={@lens} are_near/>
      <Pockets lens={@lens}/>
      <Skin lens={@lens}/>
      <polygon class="fan" points={@lens.trace(session.probe.fan().outline())}/>
      <Tags findings={findings} lens={@lens}/>
    </svg>
    <figcaption>
      <span class="key-swept">"Swept"</span>
      <span class="key-missed">"Not swept"</span>
      if session.kind == :hill { <span class="key-gas">"Gas"</span> }
      <span class="hint">"Drag to turn"</span>
      <button
        class="ghost icon small"
        aria-label="Turn the model"
        on.click={@viewpoint = @viewpoint.turned(30.0)}
      >
        <Icon name={icons.rotate_3d}/>
      </button>
      <button
        class="ghost icon small"
        aria-label="Tip the model"
        on.click={@viewpoint = @viewpoint.tipped()}
      >
        <Icon name={icons.move_vertical}/>
      </button>
    </figcaption>
  </figure>
}

// The far walls are drawn before the lambs and the near ones after, so that the lambs are inside.
view Walls(facings: List<Facing>, lens: Lens, are_near: Bool) {
  for i, facing in facings key i {
    if (facing.outward.dot(lens.away) < 0.0) != are_near { continue }
    <path
      class={if are_near { "near-wall" } else { "far-wall" }}
      fill-opacity={0.09 + 0.09 * facing.outward.z.abs() + 0.04 * facing.outward.x.abs()}
      d={facing.squares.map(square => "M{lens.trace(square)}Z").join("")}
    />
  }
}

// A dot in each cell that was never on the screen.
view Missed(lens: Lens) {
  live centers = session.sweep.missed().map(cell => cell.center())

  <path
    class="missed"
    class.few={@centers.size < 150}
    d={@centers.map(center => "M{lens.trace([center])}h0").join("")}
  />
}

// Every piece of every lamb, with the farthest first.
fn pieces(fetuses: [Fetus], lens: Lens) -> List<(Int, Ellipse)> {
  var found = List<(Int, Ellipse)>()
  for lamb, fetus in fetuses {
    found.append(fetus.body().map(egg => (lamb, lens.outline(egg))))
  }

  found.sorted_by(((_, piece)) => -piece.center.z)
}

view Lambs(fetuses: List<Fetus>, lens: Lens) {
  <radialGradient id="roundness" cx="0.5" cy="0.5" r="0.5">
    <stop offset="0" stop-color="white" stop-opacity="0.3"/>
    <stop offset="0.55" stop-color="white" stop-opacity="0"/>
    <stop offset="1" stop-color="black" stop-opacity="0.3"/>
  </radialGradient>
  for i, (lamb, piece) in pieces(fetuses, lens) key i {
    <g
      class="piece lamb-{lamb}"
      transform="translate({piece.center.x} {piece.center.y}) rotate({piece.degrees})"
    >
      <ellipse class="flesh" rx={piece.long} ry={piece.short}/>
      <ellipse class="shading" rx={piece.long} ry={piece.short}/>
    </g>
  }
  for lamb in 0..session.anatomy.lamb_count {
    fetus = fetuses.get(lamb) else continue
    at = lens.project(fetus.center)
    <text class="letter lamb-{lamb}" x={at.x} y={at.y + 34.0}>{letter_of(lamb)}</text>
  }
}

// The gas is above all the rest, and the camera is never below it, so it's drawn in front.
view Pockets(lens: Lens) {
  for i, pocket in session.pockets key i {
    egg = lens.outline(pocket)
    <ellipse
      class="gas"
      rx={egg.long}
      ry={egg.short}
      transform="translate({egg.center.x} {egg.center.y}) rotate({egg.degrees})"
    />
  }
}

view Skin(lens: Lens) {
  probe = lens.project(session.probe.fan().apex)

  <polygon class="skin" points={lens.trace(strip_of_skin(0, session.kind.bare_to))}/>
  if session.kind == :hill {
    <polygon class="wool" points={lens.trace(strip_of_skin(session.kind.bare_to, reach_along))}/>
  }
  for label in end_labels(lens, session.probe, session.tags.map(tag => tag.point())) {
    <line class="leader" x1={label.edge.x} y1={label.edge.y} x2={label.end.x} y2={label.end.y}/>
    <text class="end" x={label.middle.x} y={label.middle.y + 4.0}>{label.text}</text>
  }
  <circle class="probe" cx={probe.x} cy={probe.y} r="4"/>
}

// A line joins each repeat to the first tag on the same lamb.
view Tags(findings: List<Finding>, lens: Lens) {
  points = session.tags.map(tag => tag.point())

  for i, finding in findings key i {
    :repeat(_, original) = finding else continue
    <polyline class="link" points={lens.trace([points[original], points[i]])}/>
  }
  <Pins
    pins={pins_for(session.tags, at => lens.project(at).xy())}
    frame={clear_frame}
    scale={pin_scale}
  />
}
