// Makes the plate's right half the mirror image of its left.
import ./dish { Dish, Melt }
import ./grid { Cell, cell_count, is_on_plate, x_of, y_of }
import ./layer { Layer }
import ./sauces { Sauce, Units, portion }

spec fn is_in_right_half(cell: Cell) -> Bool { is_on_plate(cell) and x_of(cell) > 0 }

// The left half, the middle column and the cloth have just what they had.
pub spec fn changes_only_right_half(before: Dish, after: Dish) -> Bool {
  every cell: Cell { is_in_right_half(cell) or after.matches(before, cell) }
}

// Each cell of the right half has just what the cell as far to the left has.
pub spec fn is_symmetrical(dish: Dish) -> Bool {
  every left: Cell, right: Cell {
    if is_in_right_half(right) and x_of(left) == -x_of(right) and y_of(left) == y_of(right) {
      (every sauce: Sauce { dish.amount(sauce, right) == dish.amount(sauce, left) })
        and (dish.amount(:butter, left) == 0 or dish.melts[right] == dish.melts[left])
    }
  }
}

// All of a sauce that would be on the plate and the cloth after a mirror.
spec fn needed(layer: Layer) -> Int {
  range_list(0, cell_count).sum(cell => layer.cells[source_of(cell)])
}

// The cell whose sauce this one has after a mirror, which is itself if it's left alone.
fn source_of(cell: Cell) -> Cell {
  claim y_of(result) == y_of(cell)
  claim x_of(result) == if is_in_right_half(cell) { -x_of(cell) } else { x_of(cell) }

  if is_on_plate(cell) and x_of(cell) > 0 { cell - 2 * x_of(cell) } else { cell }
}

// Whatever the cells don't have is on the spoon, so this is none if they'd need more than there is.
fn mirrored_layer(layer: Layer) -> Layer? {
  claim (result is none) == (needed(layer) > portion)
  claim if result is some(after) {
    every cell: Cell { after.cells[cell] == layer.cells[source_of(cell)] }
  }

  claim if (every cell: Cell { layer.cells[source_of(cell)] == layer.cells[cell] }) {
    result == layer
  }

  cells: List<Units> = List.filled_by(cell_count, cell => layer.cells[source_of(cell)])
  spoon = try Units.of(portion - cells.sum())
  Layer.of(cells, spoon)
}

// A cell keeps its figure for melt after its butter has gone. Copying that would make an undo step
// of a mirror that changes nothing.
fn mirrored_melt(dish: Dish, cell: Cell) -> Melt {
  source = source_of(cell)
  dish.melts[if dish.amount(:butter, source) > 0 { source } else { cell }]
}

// A mirror is refused if there's too little of any sauce, and then names the first.
pub type Mirroring = done(Dish) | too_scarce(Sauce)

pub fn mirrored(dish: Dish) -> Mirroring {
  claim (result is :too_scarce(_)) == (any layer in dish.layers { needed(layer) > portion })
  claim if result is :too_scarce(sauce) { needed(dish.layers[Int(sauce)]) > portion }
  claim if result is :done(after) {
    is_symmetrical(after) and changes_only_right_half(dish, after)
  }

  claim if is_symmetrical(dish) { result == :done(dish) }

  var layers = List<Layer>()
  for at, layer in dish.layers {
    invariant if is_symmetrical(dish) { layers == dish.layers[..at] }

    layers.push(mirrored_layer(layer) else return :too_scarce(Sauce.all[at]))
  }

  melts = List.filled_by(cell_count, cell => mirrored_melt(dish, cell))
  :done(Dish.of(layers, melts) else panic("a mirror made something that isn't a dish"))
}

// The dish that a mirror leaves, whether or not it's refused.
pub spec fn after_mirror(dish: Dish) -> Dish {
  if mirrored(dish) is :done(after) { after } else { dish }
}

pub spec fn refusal_of_mirror(dish: Dish) -> Sauce? {
  if mirrored(dish) is :too_scarce(sauce) { sauce } else { none }
}
