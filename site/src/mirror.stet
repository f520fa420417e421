// Makes the plate's right half the mirror image of its left.
import ./dish { Dish, Melt }
import ./grid { Cell, cell_count, is_on_plate, x_of }
import ./layer { Layer }
import ./sauces { Sauce, Units, portion }

// The cell whose sauce this one has after a mirror, which is itself if it's left alone.
fn source_of(cell: Cell) -> Cell {
  if is_on_plate(cell) and x_of(cell) > 0 { cell - 2 * x_of(cell) } else { cell }
}

// Whatever the cells don't have is on the spoon, so this is none if they'd need more than there is.
fn mirrored_layer(layer: Layer) -> Layer? {
  cells: List<Units> = List.filled_by(cell_count, cell => layer.cells[source_of(cell)])
  spoon = try Units.of(portion - cells.sum())
  Layer.of(cells, spoon)
}

// A cell keeps its figure for melt after its butter has gone. Copying that would make an undo step
// of a mirror that changes nothing.
fn mirrored_melt(dish: Dish, cell: Cell) -> Melt {
  source = source_of(cell)
  dish.melts[if dish.amount(:butter, source) > 0 { source } else { cell }]
}

// This is none if there's too little of any sauce.
pub fn mirrored(dish: Dish) -> Dish? {
  var layers = List<Layer>()
  for layer in dish.layers { layers.push(try mirrored_layer(layer)) }
  Dish.of(layers, List.filled_by(cell_count, cell => mirrored_melt(dish, cell)))
}

// The first sauce that there's too little of to mirror this dish.
pub fn too_scarce(dish: Dish) -> Sauce? {
  Sauce.all.first_where(sauce => mirrored_layer(dish.layers[Int(sauce)]) is none)
}
