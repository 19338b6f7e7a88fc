// The measures that all the flat drawings share.
import vectors

// A place on a drawing, in that drawing's own units. The image's are its pixels.
pub type Place = vectors.Vec2<F64>

// Lists places as an SVG polygon or path does.
pub fn svg_points(places: [Place]) -> Text {
  places.map(at => "{at.x.to_fixed(1)},{at.y.to_fixed(1)}").join(" ")
}

// The part of a drawing that can be seen.
pub data Frame { left: F64, top: F64, width: F64, height: F64 }

pub fn Frame.view_box(self) -> Text { "{@left} {@top} {@width} {@height}" }

pub fn Frame.grown_by(self, margin: F64) -> Frame {
  Frame {
    left: @left - margin,
    top: @top - margin,
    width: @width + 2.0 * margin,
    height: @height + 2.0 * margin,
  }
}

// Whether a thing that reaches this far to each side of its middle is all inside.
pub fn Frame.holds(self, middle: Place, reach: Place) -> Bool {
  @left + reach.x <= middle.x <= @left + @width - reach.x
    and @top + reach.y <= middle.y <= @top + @height - reach.y
}

test "a frame grows on every side" {
  frame = Frame { left: 0.0, top: -1.5, width: 640.0, height: 420.0 }
  expect frame.grown_by(200.0).view_box() == "-200 -201.5 1040 820"
}
