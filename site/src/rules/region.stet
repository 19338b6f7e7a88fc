// The region that has to be swept. It's a box in front of the udder, cut into cubes called cells,
// and every lamb lies inside it.
import ./space { Bounds, Point, point }

pub const cell_size = 15.0
pub const columns = 12
pub const rows = 14
pub const layers = 8
pub const cell_count = columns * rows * layers

pub const bounds = Bounds { low: point(-90.0, 0.0, 30.0), high: point(90.0, 210.0, 150.0) }

pub type Column = Int where 0 <= it < columns
pub type Row = Int where 0 <= it < rows
pub type Layer = Int where 0 <= it < layers

// Columns go across the ewe, rows go toward her head, and layers go deeper.
pub data Cell { column: Column, row: Row, layer: Layer }

pub fn Cell.of(column: Int, row: Int, layer: Int) -> Cell? {
  Cell { column: try Column.of(column), row: try Row.of(row), layer: try Layer.of(layer) }
}

// The cell that a point is in, or none if it's outside the region.
pub fn cell_at(at: Point) -> Cell? {
  claim (result is not none)
    == (-90.0 <= at.x < 90.0 and 0.0 <= at.y < 210.0 and 30.0 <= at.z < 150.0)
  claim if result is some(cell) {
    is_in_band(at.x, -90.0, cell.column)
      and is_in_band(at.y, 0.0, cell.row)
      and is_in_band(at.z, 30.0, cell.layer)
  }

  (low, high) = (bounds.low, bounds.high)
  if not (low.z <= at.z < high.z and low.x <= at.x < high.x and low.y <= at.y < high.y) {
    return none
  }

  Cell {
    column: ((at.x - low.x) / cell_size).to_int_clamped(0, columns - 1),
    row: ((at.y - low.y) / cell_size).to_int_clamped(0, rows - 1),
    layer: ((at.z - low.z) / cell_size).to_int_clamped(0, layers - 1),
  }
}

// Bands are 15 mm wide, and are numbered from `start`. The margin is for rounding.
spec fn is_in_band(millimetres: F64, start: F64, band: Row) -> Bool {
  -1e-9 <= millimetres - start - 15.0 * F64(band) <= 15.0 + 1e-9
}

pub fn Cell.center(self) -> Point {
  bounds.low + (point(F64(@column), F64(@row), F64(@layer)) + 0.5) * cell_size
}

// Each cell's place in a list of them all.
pub fn Cell.index(self) -> Int { (@layer * rows + @row) * columns + @column }

pub fn Cell.from_index(index: Int) -> Cell {
  require 0 <= index < cell_count
  claim result.index() == index

  Cell { column: index % columns, row: index / columns % rows, layer: index / (columns * rows) }
}

expect cell_at(point(-90.0, 0.0, 30.0)) == Cell.of(0, 0, 0)
expect cell_at(point(89.9, 209.9, 149.9)) == Cell.of(11, 13, 7)
expect cell_at(point(-1.0, 31.0, 46.0)) == Cell.of(5, 2, 1)
expect cell_at(point(90.0, 100.0, 100.0)) is none
expect cell_at(point(0.0, 100.0, 29.9)) is none

test "a cell's center is in that cell" (cell: Cell) { expect cell_at(cell.center()) == cell }
