// Places inside the ewe, in millimetres. She lies on her back, so x runs across her belly, y runs
// from her udder toward her head, and z runs down from the skin.
import vectors

pub type Point = vectors.Vec3<F64>

pub fn point(x: F64, y: F64, z: F64) -> Point { Point { x, y, z } }

// A box whose sides follow the axes.
pub data Bounds { low: Point, high: Point }

pub fn Bounds.between(a: Point, b: Point) -> Bounds { Bounds { low: a.min(b), high: a.max(b) } }

pub fn Bounds.contains(self, at: Point) -> Bool {
  @low.x <= at.x <= @high.x and @low.y <= at.y <= @high.y and @low.z <= at.z <= @high.z
}

pub fn Bounds.meets(self, other: Bounds) -> Bool {
  @low.x <= other.high.x
    and other.low.x <= @high.x
    and @low.y <= other.high.y
    and other.low.y <= @high.y
    and @low.z <= other.high.z
    and other.low.z <= @high.z
}

pub fn Bounds.corners(self) -> List<Point> {
  var found = List<Point>()
  for x in [@low.x, @high.x] {
    for y in [@low.y, @high.y] {
      for z in [@low.z, @high.z] { found.push(point(x, y, z)) }
    }
  }

  found
}

// Three directions at right angles, each one unit long.
pub data Axes { side: Point, ahead: Point, up: Point }

pub const upright = Axes {
  side: point(1.0, 0.0, 0.0),
  ahead: point(0.0, 1.0, 0.0),
  up: point(0.0, 0.0, 1.0),
}

// Axes that face `direction`, and are rolled about it by `roll` radians.
pub fn Axes.facing(direction: Point, roll: F64 = 0.0) -> Axes {
  ahead = direction.normalize() else return upright
  level = ahead.unit_perpendicular() else return upright
  side = level * roll.cos() + ahead.cross(level) * roll.sin()
  Axes { side, ahead, up: side.cross(ahead) }
}

// Turns an offset that's measured along these axes into one in the ewe.
pub fn Axes.apply(self, offset: Point) -> Point {
  @side * offset.x + @ahead * offset.y + @up * offset.z
}
