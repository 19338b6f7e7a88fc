// The simple solids that a ewe and her lambs are built from.
import ./space { Axes, Bounds, Point, point }

// An egg is solid. A cup is an egg with a hollow that opens ahead, and a ring is a thin hoop that
// you would look through by looking ahead.
pub type Form = egg | cup | ring

pub data Shape { form: Form, center: Point, radii: Point, axes: Axes, bounds: Bounds }

// A ring is cut from the middle of a longer egg, so its edges reach beyond an egg of its own radii.
const ring_taper = 0.32

// The radii are measured along the side, ahead and up axes, in that order.
pub fn Shape.new(
  center: Point,
  radii: Point,
  axes: Axes = space.upright,
  form: Form = :egg,
) -> Shape {
  length = if form == :ring { radii.y / ring_taper.sqrt() } else { radii.y }
  (side, ahead, up) = (axes.side * radii.x, axes.ahead * length, axes.up * radii.z)
  reach = (side * side + ahead * ahead + up * up).map(square => square.sqrt())
  Shape { form, center, radii, axes, bounds: Bounds { low: center - reach, high: center + reach } }
}

pub fn Shape.ball(center: Point, radius: F64) -> Shape {
  Shape(center, point(radius, radius, radius))
}

// A long egg whose tips are at `from` and `to`.
pub fn Shape.rod(from: Point, to: Point, radius: F64) -> Shape {
  radii = point(radius, (to - from).length() / 2.0, radius)
  Shape(from.mix(to, 0.5), radii, axes: Axes.facing(to - from))
}

// The same shape with a coat of this thickness.
pub fn Shape.grown_by(self, thickness: F64) -> Shape {
  Shape(@center, @radii + thickness, axes: @axes, form: @form)
}

pub fn Shape.contains(self, at: Point) -> Bool { @bounds.contains(at) and @fills(at) }

fn Shape.fills(self, at: Point) -> Bool {
  // In these units, an egg is a ball of radius 1.
  offset = at - @center
  side = offset.dot(@axes.side) / @radii.x
  ahead = offset.dot(@axes.ahead) / @radii.y
  up = offset.dot(@axes.up) / @radii.z
  off_axis = side * side + up * up

  match @form {
    :egg => off_axis + ahead * ahead <= 1.0
    :cup => off_axis + ahead * ahead <= 1.0 and off_axis + (ahead - 0.55) * (ahead - 0.55) > 0.4
    :ring =>
      off_axis >= 0.68 and off_axis + ahead * ahead * ring_taper <= 1.0 and ahead * ahead <= 1.0
  }
}
