// The seven sauces, and the units that they're measured in.

// One unit covers a cell of the grid to a thousandth of the cell's width.
pub const units_per_ml = 125_000

// Each sauce comes on a serving spoon of its own, which holds this much.
pub const portion = 75 * units_per_ml

pub type Units = Int where 0 <= it <= portion

// Under a hundredth of a milliliter of one sauce is too little to see, so a passenger overlooks it.
pub fn is_trace(units: Int) -> Bool { units < units_per_ml / 100 }

// How deep a sauce can stand at a bare edge before it starts to flow, in units.
pub type Firmness = Int where least_firmness <= it <= 4000

// Melted butter is the runniest thing on the plate.
pub const least_firmness = 100

// A puree soaks up liquids. A gel does neither, and fat melts.
pub type Texture = puree | gel | liquid | fat

pub table Sauce | label: Str     | texture: Texture | firmness: Firmness {
  carrot        | "Carrot purée" | :puree           | 2400
  pea           | "Pea purée"    | :puree           | 1700
  beet          | "Beet gel"     | :gel             | 950
  cream         | "Cream"        | :liquid          | 290
  gravy         | "Gravy"        | :liquid          | 150
  oil           | "Herb oil"     | :liquid          | 110
  butter        | "Butter"       | :fat             | 4000
}

pub const sauce_count = 7

claim Sauce.all.size == sauce_count
