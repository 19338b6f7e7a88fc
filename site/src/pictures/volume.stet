// The surface of the swept volume, as squares to draw.
import ../rules/region { Cell, cell_at, cell_count, cell_size }
import ../rules/space { Point, point }
import ../rules/sweep { Sweep }

// All the squares that face one way. Each has four corners.
pub data Facing { outward: Point, squares: List<List<Point>> }

pub fn surface(sweep: Sweep) -> List<Facing> {
  swept =
    List.filled_by(cell_count, index => Cell.from_index(index)).filter(cell => sweep.has(cell))
  var facings = List<Facing>()
  for axis in [point(1.0, 0.0, 0.0), point(0.0, 1.0, 0.0), point(0.0, 0.0, 1.0)] {
    for outward in [axis, -axis] {
      exposed = swept.filter(cell => not is_swept_at(sweep, cell.center() + outward * cell_size))
      facings.push(Facing { outward, squares: exposed.map(cell => face_of(cell, outward)) })
    }
  }

  facings
}

fn is_swept_at(sweep: Sweep, at: Point) -> Bool { cell_at(at) is some(cell) and sweep.has(cell) }

fn face_of(cell: Cell, outward: Point) -> List<Point> {
  half = outward * (cell_size / 2.0)
  middle = cell.center() + half

  // Shifting an axis's coordinates round gives the other two axes.
  (a, b) = (point(half.z, half.x, half.y), point(half.y, half.z, half.x))
  [middle + a + b, middle + a - b, middle - a - b, middle - a + b]
}
