// Finds room on a drawing for things that have to be read.
import math { tau }
import vectors { vec2 }
import ./drawing { Frame, Place }

// Searches in widening rings, starting straight up.
fn nearest(wish: Place, is_clear: fn(Place) -> Bool) -> Place {
  for ring in 0..200 {
    tries = max(1, 6 * ring)
    for i in 0..tries {
      angle = tau * F64(i) / F64(tries)
      at = wish + vec2(angle.sin(), -angle.cos()) * (4.0 * F64(ring))
      if is_clear(at) { return at }
    }
  }

  panic("the drawing has no room left")
}

// A pin stands this tall, from its point to the middle of its head, unless it has to lean.
pub const pin_height = 23.0
pub const head_radius = 13.0

// Where each pin's head goes, so that it's in the frame and covers no other head and no point.
pub fn pin_heads(points: [Place], scale: F64, frame: Frame) -> List<Place> {
  radius = head_radius * scale
  var heads = List<Place>()
  for point in points {
    head = nearest(point - vec2(0.0, pin_height * scale), at => {
      frame.holds(at, vec2(radius, radius))
        and heads.all(other => (at - other).length() >= 2.0 * radius)
        and points.all(other => (at - other).length() >= 1.5 * radius)
    })

    heads.push(head)
  }

  heads
}

// A label reaches this far to each side of its middle, with a little to spare.
pub const label_reach = vec2(22.0, 10.0)

pub fn box_around(middle: Place, reach: Place) -> List<Place> {
  [(-1.0, -1.0), (1.0, -1.0), (1.0, 1.0), (-1.0, 1.0)].map(((x, y)) => middle + reach * vec2(x, y))
}

// Where each label's middle goes: as near to its wish as it can be, but clear of the others and of
// the obstacles. An obstacle is all that lies between some corners.
pub fn label_places(wishes: [Place], obstacles: [List<Place>], frame: Frame) -> List<Place> {
  var fences = obstacles.map(corners => fence_around(corners)), places = List<Place>()
  for wish in wishes {
    place = nearest(wish, at => {
      frame.holds(at, label_reach)
        and fences.all(fence => fence.any(side => at.dot(side.outward) > side.distance))
    })

    fences.push(fence_around(box_around(place, label_reach)))
    places.push(place)
  }

  places
}

// A label is clear of an obstacle if its middle is beyond any one side of the obstacle's fence.
data Side { outward: Place, distance: F64 }

fn fence_around(corners: [Place]) -> List<Side> {
  List.filled_by(24, i => {
    outward = vec2((tau * F64(i) / 24.0).cos(), (tau * F64(i) / 24.0).sin())
    farthest = corners.map(corner => corner.dot(outward)).max() else panic("it has no corners")
    Side { outward, distance: farthest + label_reach.dot(outward.abs()) }
  })
}
