// Finds room on a drawing for things that have to be read.
import math { tau }
import vectors { vec2 }

pub type Place = vectors.Vec2<F64>

// The part of a drawing that can be seen.
pub data Frame { left: F64, top: F64, width: F64, height: F64 }

// Whether a thing that reaches this far to each side of its middle is all inside.
fn Frame.holds(self, middle: Place, reach: Place) -> Bool {
  @left + reach.x <= middle.x <= @left + @width - reach.x
    and @top + reach.y <= middle.y <= @top + @height - reach.y
}

// Searches in widening rings, starting straight up.
fn nearest(wish: Place, is_clear: fn(Place) -> Bool) -> Place {
  for ring in 0..200 {
    tries = max(1, 6 * ring)
    for i in 0..tries {
      angle = tau * F64(i) / F64(tries)
      at = wish + vec2(angle.sin(), -angle.cos()) * (4.0 * F64(ring))
      if is_clear(at) { return at }
    }
  }

  panic("the drawing has no room left")
}

// A pin stands this tall, from its point to the middle of its head, unless it has to lean.
pub const pin_height = 23.0
pub const head_radius = 13.0

// Where each pin's head goes, so that it's in the frame and covers no other head and no point.
pub fn pin_heads(points: [Place], scale: F64, frame: Frame) -> List<Place> {
  radius = head_radius * scale
  var heads = List<Place>()
  for point in points {
    head = nearest(point - vec2(0.0, pin_height * scale), at => {
      frame.holds(at, vec2(radius, radius))
        and heads.all(other => (at - other).length() >= 2.0 * radius)
        and points.all(other => (at - other).length() >= 1.5 * radius)
    })

    heads.push(head)
  }

  heads
}
