// The dining car's nine tables, and what the passenger at each one would like.
import ./dish { Dish }
import ./grid { Cell, cell_count, is_on_plate, well_radius, x_of, y_of }
import ./heat { Warmth }
import ./railway { Line }
import ./sauces { Sauce, is_trace, units_per_ml }

pub const table_count = 9
pub type Table = Int where 1 <= it <= table_count

pub const tables: List<Table> = List.filled_by(table_count, at => at + 1)

pub table line_of(table: Table) -> Line {
  1..=3 => :meadow
  4..=6 => :coast
  else  => :alpine
}

pub table first_table(line: Line) -> Table {
  :meadow => 1
  :coast  => 4
  :alpine => 7
}

claim every line: Line, table: Table {
  line_of(first_table(line)) == line and (line_of(table) != line or first_table(line) <= table)
}

// Nobody orders more than a spoon holds.
pub type Milliliters = Int where 1 <= it <= 75

pub data Helping { sauce: Sauce, ml: Milliliters }
pub data Order { passenger: Text, helpings: List<Helping>, wishes: List<Wish> }

pub table order_at(table: Table) -> Order {
  1    => order("Miss Aldous", [(:carrot, 8), (:pea, 5), (:beet, 1)], [])
  2    => order("Canon Whitlock", [(:cream, 3), (:oil, 2)], [:apart])
  3    => order("Mrs. Okafor", [(:beet, 5), (:gravy, 6)], [:warmed, :no_puree])
  4    => order("Captain Reyes", [(:pea, 12), (:butter, 3)], [:warmed])
  5    => order("Madame Lenoir", [(:pea, 8), (:cream, 6)], [:light])
  6    => order("Doctor Banerjee", [(:carrot, 10), (:oil, 12)], [:hot, :clean_rim])
  7    => order("The Countess", [(:carrot, 15), (:gravy, 8)], [])
  8    => order("Professor Lindqvist", [(:butter, 10), (:gravy, 6)], [:no_puree])
  else => order("Maestro Bellini", [(:carrot, 20), (:cream, 3), (:gravy, 3), (:oil, 3)], [:warmed, :apart, :clean_rim])
}

fn order(passenger: Str, helpings: [(Sauce, Milliliters)], wishes: [Wish]) -> Order {
  Order { passenger, helpings: helpings.map(((sauce, ml)) => Helping { sauce, ml }), wishes }
}

pub fn Order.asks_for(self, sauce: Sauce) -> Bool { @helpings.any(wanted => wanted.sauce == sauce) }

pub fn Helping.is_met(self, on_plate: Int) -> Bool { on_plate >= @ml * units_per_ml }

// ## Wishes

const light_ml = 20

pub table Wish | label: Str {
  warmed       | "A warmed plate"
  hot          | "A hot plate"
  apart        | "Cream, gravy and oil kept apart"
  no_puree     | "No purée"
  light        | "At most 20 ml in all"
  clean_rim    | "A clean rim"
}

// The wishes as README.md gives them, with their own figures and their own lists of sauces.
pub spec fn Wish.is_granted(self, dish: Dish, warmth: Warmth) -> Bool {
  match self {
    :warmed => warmth is (:warm | :hot)
    :hot => warmth is :hot
    :apart => not are_mixed(dish, :cream, :gravy)
      and not are_mixed(dish, :cream, :oil)
      and not are_mixed(dish, :gravy, :oil)
    :no_puree => units_on_plate(dish, :carrot) < 1250 and units_on_plate(dish, :pea) < 1250
    :light => dish.layers.sum(layer => layer.on_plate(cell_count)) <= 20 * 125_000
    :clean_rim => every sauce: Sauce { units_on_rim(dish, sauce) < 1250 }
  }
}

spec fn units_on_plate(dish: Dish, sauce: Sauce) -> Int {
  dish.layers[Int(sauce)].on_plate(cell_count)
}

spec fn units_on_rim(dish: Dish, sauce: Sauce) -> Int {
  claim result <= units_on_plate(dish, sauce)

  range_list(0, cell_count).sum(cell => {
    is_past = x_of(cell) * x_of(cell) + y_of(cell) * y_of(cell) > 44 * 44
    if is_on_plate(cell) and is_past { dish.amount(sauce, cell) } else { 0 }
  })
}

// How much of a sauce is in those of the plate's cells that have some of another.
spec fn units_among(dish: Dish, sauce: Sauce, other: Sauce) -> Int {
  claim result <= units_on_plate(dish, sauce)

  range_list(0, cell_count).sum(cell => {
    if is_on_plate(cell) and dish.amount(other, cell) > 0 { dish.amount(sauce, cell) } else { 0 }
  })
}

spec fn are_mixed(dish: Dish, a: Sauce, b: Sauce) -> Bool {
  units_among(dish, a, b) >= 1250 and units_among(dish, b, a) >= 1250
}

pub fn Wish.is_met(self, dish: Dish, warmth: Warmth) -> Bool {
  claim result == @is_granted(dish, warmth)

  match self {
    :warmed => warmth != :cold
    :hot => warmth == :hot
    :apart => are_apart(dish, :cream, :gravy)
      and are_apart(dish, :cream, :oil)
      and are_apart(dish, :gravy, :oil)
    :no_puree =>
      Sauce.all.all(sauce => sauce.texture != :puree or is_trace(dish.tally(sauce).plate))
    :light => dish.layers.sum(layer => layer.tally().plate) <= light_ml * units_per_ml
    :clean_rim => Sauce.all.all(sauce => is_trace(units_where(dish, sauce, is_past_well)))
  }
}

fn are_apart(dish: Dish, a: Sauce, b: Sauce) -> Bool {
  claim result != are_mixed(dish, a, b)

  is_trace(units_where(dish, a, cell => dish.amount(b, cell) > 0))
    or is_trace(units_where(dish, b, cell => dish.amount(a, cell) > 0))
}

// How much of a sauce is in some of the plate's cells. The slip asks on every frame, so this passes
// quickly over those that have none.
fn units_where(dish: Dish, sauce: Sauce, is_counted: fn(Cell) -> Bool) -> Int {
  claim result == range_list(0, cell_count)
    .sum(cell => if is_on_plate(cell) and is_counted(cell) { dish.amount(sauce, cell) } else { 0 })

  var total = 0
  for cell, units in dish.layers[Int(sauce)].cells {
    if units > 0 and is_on_plate(cell) and is_counted(cell) { total += units }
  }

  total
}

fn is_past_well(cell: Cell) -> Bool {
  x_of(cell) * x_of(cell) + y_of(cell) * y_of(cell) > well_radius * well_radius
}

// Sauce that can't be seen never breaks a wish. If two dishes differ only in a sauce that each has
// just a trace of, they meet the same wishes, other than "Light", which counts every unit.
pub proof fn trace_breaks_no_wish(a: Dish, b: Dish, trace: Sauce, wish: Wish, warmth: Warmth) {
  require units_on_plate(a, trace) < 1250 and units_on_plate(b, trace) < 1250
  require every sauce: Sauce, cell: Cell {
    sauce == trace or a.amount(sauce, cell) == b.amount(sauce, cell)
  }

  claim wish == :light or wish.is_met(a, warmth) == wish.is_met(b, warmth)

  prove every sauce: Sauce {
    sauce == trace or units_on_plate(a, sauce) == units_on_plate(b, sauce)
  }

  prove every sauce: Sauce {
    sauce == trace or units_on_rim(a, sauce) == units_on_rim(b, sauce)
  }

  prove every sauce: Sauce, other: Sauce {
    sauce == trace or other == trace or units_among(a, sauce, other) == units_among(b, sauce, other)
  }
}
