// Which cells of the region have been on the screen.
import ./gas { is_hidden, is_in_pocket }
import ./probe { Probe, Spot, angle_of, beams, steps }
import ./region { Cell, Column, Layer, Row, cell_at, cell_count }
import ./shape { Shape }

pub type Sweep { is_swept: List<Bool> }
  claim @is_swept.size == cell_count

pub fn Sweep.new() -> Sweep {
  claim every cell: Cell { not result.has(cell) }

  Sweep { is_swept: List.filled(cell_count, false) }
}

pub fn Sweep.has(self, cell: Cell) -> Bool { @is_swept[cell.index()] }

// Some spot of this probe's image is inside the cell, and isn't hidden by these pockets of gas.
pub spec fn shows(probe: Probe, pockets: [Shape], cell: Cell) -> Bool {
  any spot: Spot { shows_at(probe, pockets, cell, spot) }
}

spec fn shows_at(probe: Probe, pockets: [Shape], cell: Cell, spot: Spot) -> Bool {
  cell_at(probe.point_at(spot)) == cell and not is_hidden(pockets, probe, spot)
}

pub fn Sweep.add(edit self, probe: Probe, pockets: [Shape]) {
  claim every cell: Cell {
    @has(cell) == (old @has(cell) or shows(probe, pockets, cell))
  }

  is_shown = cells_shown_by(probe, pockets)
  @is_swept = List.filled_by(cell_count, index => @is_swept[index] or is_shown[index])
}

// Says of each cell, by its index, whether the image shows it. A slice may clip a cell with just
// one spot, so this tries them all. It runs for every frame of a slide, so it's built as Wasm.
export fn cells_shown_by(probe: Probe, pockets: [Shape]) -> List<Bool> {
  claim result.size == cell_count
  claim every cell: Cell { result[cell.index()] == shows(probe, pockets, cell) }

  fan = probe.fan()
  var is_shown = List.filled(cell_count, false)
  for beam in 0..beams {
    invariant every cell: Cell {
      is_shown[cell.index()]
        == any spot: Spot { spot.beam < beam and shows_at(probe, pockets, cell, spot) }
    }

    ray = fan.ray(angle_of(beam))
    for step in 0..steps {
      invariant every cell: Cell {
        is_shown[cell.index()] == any spot: Spot {
          (spot.beam < beam or (spot.beam == beam and spot.step < step))
            and shows_at(probe, pockets, cell, spot)
        }
      }

      at = ray.at(step)
      if cell_at(at) is some(cell) {
        prove shows_at(probe, pockets, cell, Spot { beam, step })
        is_shown[cell.index()] = true
      }

      if is_in_pocket(pockets, at) { break }
    }
  }

  is_shown
}

// Whether this probe's image has a spot, hidden or not, in a cell that isn't swept.
pub fn Sweep.lacks_some_of(self, probe: Probe) -> Bool {
  claim result == any cell: Cell { shows(probe, [], cell) and not @has(cell) }

  is_shown = cells_shown_by(probe, [])
  for index in 0..cell_count {
    if is_shown[index] and not @has(Cell.from_index(index)) { return true }
  }

  false
}

pub fn Sweep.is_complete(self) -> Bool {
  claim result == every cell: Cell { @has(cell) }

  for index in 0..cell_count {
    if not @has(Cell.from_index(index)) { return false }
  }

  true
}

pub type Percent = Int where 0 <= it <= 100

// This rounds down, so that it never says 100 while a cell is left.
pub fn Sweep.percent(self) -> Percent {
  claim (result == 100) == @is_complete()
  claim result == range_list(0, 1344).count(index => @has(Cell.from_index(index))) * 100 / 1344

  if @is_swept.find(false) is some(index) {
    prove not @has(Cell.from_index(index))
  }

  @is_swept.count(it => it) * 100 / cell_count
}

pub fn Sweep.missed(self) -> List<Cell> {
  claim every cell: Cell { result.has(cell) == not @has(cell) }

  List.filled_by(cell_count, index => Cell.from_index(index)).filter(cell => not @has(cell))
}

// How much is swept of the stack of cells under one square of the belly, from 0 to 1.
pub fn Sweep.share_under(self, column: Column, row: Row) -> F64 {
  // A map only colors a square as all seen when this is 1.
  claim (result == 1.0) == every layer: Layer { @has(Cell { column, row, layer }) }

  var swept = 0
  for layer in 0..region.layers {
    invariant (swept == layer)
      == every above in 0..layer { @has(Cell { column, row, layer: above }) }

    if @has(Cell { column, row, layer }) { swept += 1 }
  }

  F64(swept) / F64(region.layers)
}

// The same, for a line of cells that runs from one flank to the other.
pub fn Sweep.share_across(self, row: Row, layer: Layer) -> F64 {
  claim (result == 1.0) == every column: Column { @has(Cell { column, row, layer }) }

  var swept = 0
  for column in 0..region.columns {
    invariant (swept == column)
      == every left in 0..column { @has(Cell { column: left, row, layer }) }

    if @has(Cell { column, row, layer }) { swept += 1 }
  }

  F64(swept) / F64(region.columns)
}
