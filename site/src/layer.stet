// Where all of one sauce is. Other modules can only move it by these methods, so nothing that they
// do can make or lose a unit.
import ./grid { Cell, cell_count, is_on_plate }
import ./sauces { Units, portion }

pub type Layer { pub readonly cells: List<Units>, pub readonly spoon: Units }
  where cells.size == cell_count
  claim @cells.sum() + @spoon == portion

pub fn Layer.new() -> Layer {
  claim result.spoon == portion
  claim every cell: Cell { result.cells[cell] == 0 }

  Layer { cells: List.filled(cell_count, 0), spoon: portion }
}

// A layer from outside the game has to account for every unit too.
pub fn Layer.of(take cells: List<Units>, spoon: Units) -> Layer? {
  claim (result is none) == (cells.size != cell_count or cells.sum() + spoon != portion)
  claim if result is some(layer) { layer.cells == cells and layer.spoon == spoon }

  if cells.size != cell_count or cells.sum() + spoon != portion { return none }
  Layer { cells, spoon }
}

// From the spoon to a cell.
pub fn Layer.pour(edit self, cell: Cell, units: Units) {
  proved require units <= @spoon
  claim @cells == (old @cells).with_item_at(cell, old @cells[cell] + units)

  @spoon -= units
  @cells[cell] += units
}

// From a cell to the spoon.
pub fn Layer.scoop(edit self, cell: Cell, units: Units) {
  proved require units <= @cells[cell]
  claim @cells == (old @cells).with_item_at(cell, old @cells[cell] - units)

  @cells[cell] -= units
  @spoon += units
}

pub data Tally { plate: Int, spoon: Int, cloth: Int }

// All that the grid's first `count` cells have on the plate.
pub spec fn Layer.on_plate(self, count: Int) -> Int {
  range_list(0, count).sum(cell => if is_on_plate(cell) { @cells[cell] } else { 0 })
}

pub fn Layer.tally(self) -> Tally {
  claim result.plate == @on_plate(cell_count)
  claim (result.cloth == 0) == (every cell: Cell { is_on_plate(cell) or @cells[cell] == 0 })
  claim result.plate + result.spoon + result.cloth == portion
  claim result.spoon == @spoon and result.plate >= 0 and result.cloth >= 0

  var plate = 0, cloth = 0
  for cell, units in @cells {
    invariant plate + cloth == @cells[..cell].sum() and plate >= 0 and cloth >= 0
    invariant plate == @on_plate(cell)
    invariant (cloth == 0) == (every done in 0..cell { is_on_plate(done) or @cells[done] == 0 })

    if units == 0 { continue }
    if is_on_plate(cell) { plate += units } else { cloth += units }
  }

  Tally { plate, spoon: @spoon, cloth }
}

test "a tally tells the plate from the cloth" {
  var layer = Layer()
  layer.pour(cell_count / 2 + 80, 700)
  layer.pour(0, 50)
  layer.scoop(0, 20)
  expect layer.tally() == Tally { plate: 700, spoon: portion - 730, cloth: 30 }
}
