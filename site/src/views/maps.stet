// Two maps of where the probe is and what it has swept, one from above and one from the side.
import vectors { vec2 }
import ../pictures/drawing { Frame, Place, svg_points }
import ../rules/probe { Probe, reach_across, reach_along }
import ../rules/region { bounds, cell_size, columns, layers, rows }
import ../rules/space { Point }
import ../session
import ./ewe_drawing { EweDrawing }
import ./pins { Pins, pins_for }

// The belly map's edges, in millimetres. Its y is the ewe's turned over, to put her head at the
// top.
const belly = Frame { left: -190.0, top: -390.0, width: 380.0, height: 505.0 }

pub view BellyMap() {
  var held_by: Int? = none

  // A hand that's still on the mouse would otherwise unfreeze the image with its least tremor.
  task let_go {
    run while session.is_frozen

    @held_by = none
  }

  // The pointer can go anywhere, and the probe follows it as far as it can reach.
  fn slide_to(event: PointerEvent) {
    across = belly.left + event.x * belly.width / event.width
    along = -belly.top - event.y * belly.height / event.height
    x = across.round().to_int_clamped(-reach_across, reach_across)
    y = along.round().to_int_clamped(0, reach_along)
    session.aim(Probe { ..session.goal, x, y })
  }

  fn take_hold(event: PointerEvent) {
    if event.button != 0 or (event.touch and @held_by is not none) { return }
    @held_by = event.id
    slide_to(event)
  }

  <svg
    class="belly"
    viewBox={belly.view_box()}
    role="application"
    aria-label="The ewe's belly"
    tabindex="0"
    on.pointerdown={take_hold(event)}
    on.pointermove={if @held_by == event.id { slide_to(event) }}
    on.pointerup={if @held_by == event.id { @held_by = none }}
    on.pointercancel={if @held_by == event.id { @held_by = none }}
  >
    <EweDrawing kind={session.kind}/>
    <g transform="scale(1 -1)">
      for row in 0..rows {
        for column in 0..columns {
          <Square
            x={bounds.low.x + F64(column) * cell_size}
            y={bounds.low.y + F64(row) * cell_size}
            share={session.sweep.share_under(column, row)}
          />
        }
      }
      <Region x={bounds.low.x} y={bounds.low.y} across={columns} down={rows}/>
      if session.kind == :hill {
        <path class="wool-edge" d="M -108 {session.kind.bare_to} H 108"/>
      }
      if session.debrief is not none {
        for i, pocket in session.pockets key i {
          <circle class="gas" cx={pocket.center.x} cy={pocket.center.y} r={pocket.radii.x}/>
        }
      }
      <polygon class="fan" points={outline(session.probe, at => at.xy())}/>
      if session.is_demonstration and session.probe.y == 0 and session.debrief is none {
        <path class="nudge" d="M -14 38 L 0 52 L 14 38 M -14 56 L 0 70 L 14 56"/>
      }
      <Handle probe={session.probe}/>
    </g>
    <Pins pins={pins_for(session.tags, at => vec2(at.x, -at.y))} frame={belly}/>
  </svg>
}

// The dot marks the side of the probe that's on the right of the screen.
view Handle(probe: Probe) {
  <g class="handle" transform="translate({probe.x} {probe.y}) rotate({probe.turn})">
    <circle class="halo" r="30"/>
    <rect x="-23" y="-11" width="46" height="22" rx="10"/>
    <circle class="dot" cx="13" r="4.5"/>
  </g>
}

// The side map's edges. Its x is how far along she is, and its y is how far below her skin.
const side = Frame { left: -115.0, top: -42.0, width: 440.0, height: 288.0 }

pub view SideMap() {
  <svg class="side" viewBox={side.view_box()} role="img" aria-label="The sweep, from the side">
    <rect class="flank" x={side.left} y="0" width={side.width} height={side.top + side.height}/>
    <path class="udder" d="M -85 1 C -85 -34 -18 -34 -18 1"/>
    if session.kind == :hill {
      <path
        class="wool"
        d="M {session.kind.bare_to} 0 v -6 {" a 12 12 0 0 1 20 0".repeat(12)} v 6 Z"
      />
    }
    <text x="315" y={if session.kind == :hill { -22 } else { -12 }} text-anchor="end">
      "head →"
    </text>
    for centimetres in [5, 10, 15, 20] {
      <text x="315" y={centimetres * 10 + 6} text-anchor="end">"{centimetres} cm"</text>
    }
    for layer in 0..layers {
      for row in 0..rows {
        <Square
          x={bounds.low.y + F64(row) * cell_size}
          y={bounds.low.z + F64(layer) * cell_size}
          share={session.sweep.share_across(row, layer)}
        />
      }
    }
    <Region x={bounds.low.y} y={bounds.low.z} across={rows} down={layers}/>
    <polygon class="fan" points={outline(session.probe, at => vec2(at.y, at.z))}/>
    <g class="handle" transform="translate({session.probe.y} 0) rotate({lean(session.probe)})">
      <rect x="-10" y="-36" width="20" height="38" rx="8"/>
    </g>
    <Pins pins={pins_for(session.tags, at => vec2(at.y, at.z))} frame={side} scale={1.15}/>
  </svg>
}

// How far the probe's handle leans when it's seen from the side, in degrees.
fn lean(probe: Probe) -> F64 {
  down = probe.fan().down
  -down.y.atan2(down.z).to_degrees()
}

fn outline(probe: Probe, flatten: fn(Point) -> Place) -> Text {
  svg_points(probe.fan().outline().map(at => flatten(at)))
}

view Region(x: F64, y: F64, across: Int, down: Int) {
  <rect class="region" x={x} y={y} width={F64(across) * cell_size} height={F64(down) * cell_size}/>
}

// One square of a map stands for all the cells behind it, of which `share` are swept.
view Square(x: F64, y: F64, share: F64) {
  if share > 0.0 {
    <rect
      class={if share == 1.0 { "swept" } else { "part-swept" }}
      x={x + 0.5}
      y={y + 0.5}
      width={cell_size - 1.0}
      height={cell_size - 1.0}
      opacity={0.25 + 0.6 * share}
    />
  }
}
