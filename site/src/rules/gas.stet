// The pockets of gas in a hill ewe's gut, and the spots that they hide.
import random { Rng }
import ./probe { Probe, Spot, angle_of }
import ./shape { Shape }
import ./space { Point, point }

pub const most_pockets = 3

// In millimetres. `x` and `y` are the place of its center, and `width` is how far across it is.
pub data Pocket { x: Int, y: Int, width: Int }
  where -75 <= x <= 75 and 15 <= y <= 75 and 30 <= width <= 40

// A flat egg. It lies from 21 to 29 mm down, which is just above the region and so above any lamb.
pub fn Pocket.shape(self) -> Shape {
  radius = F64(@width) / 2.0
  Shape(point(F64(@x), F64(@y), 25.0), point(radius, radius, 4.0))
}

// They're kept apart, so that two never look like one. Two can't take up all the room for a third.
pub fn random_pockets(count: Size, edit rng: Rng) -> List<Pocket> {
  claim result.size == count

  var placed = List<Pocket>()
  while placed.size < count {
    pocket = Pocket { x: rng.below(151) - 75, y: 15 + rng.below(61), width: 30 + rng.below(11) }
    if placed.all(other => are_apart(pocket, other)) { placed.push(pocket) }
  }

  placed
}

fn are_apart(a: Pocket, b: Pocket) -> Bool {
  F64(a.x - b.x).hypot(F64(a.y - b.y)) > F64(a.width + b.width) / 2.0
}

pub fn is_in_pocket(pockets: [Shape], at: Point) -> Bool {
  pockets.any(pocket => pocket.contains(at))
}

// An earlier spot on the same beam is in a pocket.
pub spec fn is_hidden(pockets: [Shape], probe: Probe, spot: Spot) -> Bool {
  any step in 0..spot.step {
    any pocket in pockets {
      pocket.contains(probe.point_at(Spot { beam: spot.beam, step }))
    }
  }
}

pub fn hides(pockets: [Shape], probe: Probe, spot: Spot) -> Bool {
  claim result == is_hidden(pockets, probe, spot)

  ray = probe.fan().ray(angle_of(spot.beam))
  for step in 0..spot.step {
    if is_in_pocket(pockets, ray.at(step)) { return true }
  }

  false
}

test "a pocket is as wide as it says, and 8 mm thick" {
  egg = Pocket { x: -45, y: 45, width: 40 }.shape()
  expect egg.bounds.low == point(-65.0, 25.0, 21.0) and egg.bounds.high == point(-25.0, 65.0, 29.0)
  expect egg.contains(point(-45.0, 64.9, 25.0)) and not egg.contains(point(-30.0, 60.0, 25.0))
}
