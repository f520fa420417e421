// The square of cells that sauce can lie on. The plate is in the middle, and the rest is
// tablecloth. A cell is 2 mm across, and y runs away from the window.

pub const side = 160
pub const cell_count = side * side
pub const middle = side / 2

// The plate has a flat well, which curves up to a flat rim. These are in cells.
pub const well_radius = 44
pub const rim_radius = 52
pub const plate_radius = 60

pub type Cell = Int where 0 <= it < cell_count

// The height of the china or cloth under a cell, in the same units as a sauce's depth.
pub type Floor = Int where -4000 <= it <= 4000

pub const rim_height = 1800
const cloth_height = -4000

pub table Direction | dx: Int | dy: Int {
  left              | -1      | 0
  right             | 1       | 0
  up                | 0       | -1
  down              | 0       | 1
}

// The cell that's x to the right of the plate's middle and y below it, if the grid reaches that
// far.
pub fn cell_at(x: Int, y: Int) -> Cell? {
  if not (-middle <= x < middle and -middle <= y < middle) { return none }
  (y + middle) * side + x + middle
}

pub fn x_of(cell: Cell) -> Int { cell % side - middle }

pub fn y_of(cell: Cell) -> Int { cell / side - middle }

// How many steps it takes to get from one cell to another, with none on a diagonal.
pub spec fn distance(a: Cell, b: Cell) -> Int {
  (x_of(a) - x_of(b)).abs() + (y_of(a) - y_of(b)).abs()
}

pub fn neighbor(cell: Cell, direction: Direction) -> Cell? {
  claim every next: Cell {
    (result == next)
      == (x_of(next) == x_of(cell) + direction.dx and y_of(next) == y_of(cell) + direction.dy)
  }

  claim if result is some(next) { distance(cell, next) == 1 }

  cell_at(x_of(cell) + direction.dx, y_of(cell) + direction.dy)
}

pub fn is_on_plate(cell: Cell) -> Bool {
  x_of(cell) * x_of(cell) + y_of(cell) * y_of(cell) <= plate_radius * plate_radius
}

pub fn floor_of(cell: Cell) -> Floor { floors[cell] }

const floors: List<Floor> = List.filled_by(cell_count, cell => measure_floor(cell))

// The plate's weight presses a hollow into the cloth, which keeps a spill close by.
fn measure_floor(cell: Cell) -> Floor {
  radius = F64(x_of(cell) * x_of(cell) + y_of(cell) * y_of(cell)).sqrt()
  height = if is_on_plate(cell) {
    climb = ((radius - well_radius) / (rim_radius - well_radius)).clamp(0.0, 1.0)
    climb * climb * (3.0 - 2.0 * climb) * rim_height
  } else {
    cloth_height + (radius - plate_radius).powi(2) * 10.0
  }

  height.to_int_clamped(-4000, 4000)
}

expect cell_at(-80, -80) == 0 and cell_at(80, 0) is none
expect neighbor(0, :left) is none and neighbor(0, :down) == side

test "the well is level, the rim is above it and the cloth is below it" {
  floor_at = [0, 44, 52, 60, 61].filter_map(x => cell_at(x, 0)).map(floor_of)
  expect floor_at == [0, 0, 1800, 1800, -3990]
}

test "the plate is a disc of 60 cells' radius" {
  on_rim = [(60, 0), (-60, 0), (0, 60), (0, -60), (36, 48), (-48, -36)]
  past_rim = [(61, 0), (-61, 0), (0, 61), (0, -61), (37, 48), (-48, -37), (60, 1)]
  expect on_rim.all(((x, y)) => cell_at(x, y).map(is_on_plate) == true)
  expect past_rim.all(((x, y)) => cell_at(x, y).map(is_on_plate) == false)
}
