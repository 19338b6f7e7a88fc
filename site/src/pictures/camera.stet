// Flattens solids onto the page, for the debrief's model.
import ../rules/shape { Shape }
import ../rules/space { Point, point }
import ./drawing { Frame, svg_points }

// The camera circles the ewe, looking at the middle of the region. With no yaw it's behind her
// udder, and with a pitch of 90 degrees it's straight above her.
pub data Camera { yaw: F64 = -28.0, pitch: F64 = 26.0 }

const focus = point(0.0, 105.0, 72.0)

// All that the camera takes in. The model's caption lies over the foot of it.
pub const whole_frame = Frame { left: -245.0, top: -140.0, width: 490.0, height: 290.0 }
const caption_height = 55.0

// The part above the caption, where there's room for pins and labels.
pub const clear_frame = Frame { ..whole_frame, height: whole_frame.height - caption_height }

pub fn Camera.turned(self, yaw: F64, pitch: F64 = 0.0) -> Camera {
  Camera { yaw: @yaw + yaw, pitch: (@pitch + pitch).clamp(0.0, 90.0) }
}

// The next of three views: from the side, at a slant, and from above.
pub fn Camera.tipped(self) -> Camera {
  Camera { yaw: @yaw, pitch: [45.0, 90.0].first_where(pitch => pitch > @pitch) else 0.0 }
}

// The directions in the ewe that are to the right, down and away on the page.
pub data Lens { right: Point, down: Point, away: Point }

pub fn Camera.lens(self) -> Lens {
  (yaw, pitch) = (@yaw.to_radians(), @pitch.to_radians())
  forward = point(yaw.sin(), yaw.cos(), 0.0)
  deeper = point(0.0, 0.0, 1.0)
  Lens {
    right: point(yaw.cos(), -yaw.sin(), 0.0),
    down: deeper * pitch.cos() - forward * pitch.sin(),
    away: forward * pitch.cos() + deeper * pitch.sin(),
  }
}

// The result's z is how far away the point is.
pub fn Lens.project(self, at: Point) -> Point { @rotate(at - focus) }

fn Lens.rotate(self, offset: Point) -> Point {
  point(offset.dot(@right), offset.dot(@down), offset.dot(@away))
}

// Projects points, and lists them as an SVG polygon or path does.
pub fn Lens.trace(self, points: [Point]) -> Text { svg_points(points.map(at => @project(at).xy())) }

pub data Ellipse { center: Point, long: F64, short: F64, degrees: F64 }

// An egg's outline is always an ellipse. Its axes are the eigenvectors of the matrix that's made by
// adding up the squares of the egg's own three, once they're flattened.
pub fn Lens.outline(self, egg: Shape) -> Ellipse {
  var xx = 0.0, xy = 0.0, yy = 0.0
  for axis in [
    egg.axes.side * egg.radii.x,
    egg.axes.ahead * egg.radii.y,
    egg.axes.up * egg.radii.z,
  ] {
    flat = @rotate(axis)
    xx += flat.x * flat.x
    xy += flat.x * flat.y
    yy += flat.y * flat.y
  }

  (mean, spread) = ((xx + yy) / 2.0, ((xx - yy) / 2.0).hypot(xy))
  Ellipse {
    center: @project(egg.center),
    long: (mean + spread).sqrt(),
    short: max(0.0, mean - spread).sqrt(),
    degrees: (2.0 * xy).atan2(xx - yy).to_degrees() / 2.0,
  }
}
