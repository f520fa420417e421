// All seven sauces together. Each cell holds a mixture of them.
import ./grid { Cell, cell_count }
import ./layer { Layer, Tally }
import ./sauces { Firmness, Sauce, Texture, Units, least_firmness, portion, sauce_count }

pub type Depth = Int where 0 <= it <= portion * sauce_count

// How much of a cell's butter has melted, in thousandths.
pub const fully_melted = 1000
pub type Melt = Int where 0 <= it <= fully_melted

// Some of a cell's mixture, on its way to another cell.
pub data Move { from: Cell, to: Cell, units: Depth }

// Every step looks at every cell's depth, so `depths` keeps those sums ready.
pub type Dish {
  pub readonly layers: List<Layer>,
  pub readonly depths: List<Depth>,
  pub readonly melts: List<Melt>,
} where layers.size == sauce_count and depths.size == cell_count and melts.size == cell_count
  claim every cell: Cell { @depths[cell] == @layers.sum(layer => layer.cells[cell]) }

pub fn Dish.new() -> Dish {
  Dish {
    layers: List.filled(sauce_count, Layer()),
    depths: List.filled(cell_count, 0),
    melts: List.filled(cell_count, 0),
  }
}

pub fn Dish.of(take layers: List<Layer>, take melts: List<Melt>) -> Dish? {
  claim (result is none) == (layers.size != sauce_count or melts.size != cell_count)
  claim if result is some(dish) { dish.layers == layers and dish.melts == melts }

  if layers.size != sauce_count or melts.size != cell_count { return none }
  depths: List<Depth> = List.filled_by(cell_count, cell => layers.sum(layer => layer.cells[cell]))
  Dish { layers, depths, melts }
}

pub fn Dish.amount(self, sauce: Sauce, cell: Cell) -> Units { @layers[Int(sauce)].cells[cell] }

pub fn Dish.on_spoon(self, sauce: Sauce) -> Units { @layers[Int(sauce)].spoon }

// There's no sauce on the plate or the cloth.
pub fn Dish.is_bare(self) -> Bool { @layers.all(layer => layer.spoon == portion) }

pub spec fn Dish.has(self, texture: Texture, cell: Cell) -> Bool {
  any sauce: Sauce { sauce.texture == texture and @amount(sauce, cell) > 0 }
}

// Two dishes have just the same mixture in a cell.
pub spec fn Dish.matches(self, other: Dish, cell: Cell) -> Bool {
  (every sauce: Sauce { @amount(sauce, cell) == other.amount(sauce, cell) })
    and @melts[cell] == other.melts[cell]
}

pub fn Dish.tally(self, sauce: Sauce) -> Tally {
  claim result.plate + result.spoon + result.cloth == portion

  @layers[Int(sauce)].tally()
}

// ## Stiffness

// A little liquid thins a lot of paste, so it counts this many times over in a mixture.
const liquid_weight = 5

// The claims' own account of a mixture, which shares no weight with the code.
spec fn Dish.average_firmness(self, cell: Cell) -> Int {
  weights = Sauce.all.sum(sauce => @weight_of(sauce, cell))
  total = Sauce.all.sum(sauce => @weight_of(sauce, cell) * firmness_of(sauce, @melts[cell]))
  if weights == 0 { least_firmness } else { total / weights }
}

spec fn Dish.weight_of(self, sauce: Sauce, cell: Cell) -> Int {
  if sauce.texture == :liquid { 5 * @amount(sauce, cell) } else { @amount(sauce, cell) }
}

// A mixture's firmness is a weighted average of its sauces'.
pub fn Dish.firmness(self, cell: Cell) -> Firmness {
  claim result == @average_firmness(cell)

  spec present = Sauce.all.filter(sauce => @amount(sauce, cell) > 0)
  spec thinnest = present.map(sauce => firmness_of(sauce, @melts[cell])).min() else least_firmness
  spec firmest = present.map(sauce => firmness_of(sauce, @melts[cell])).max() else least_firmness
  claim thinnest <= result <= firmest

  var weights = 0, total = 0
  for at, sauce in Sauce.all {
    // These two are the average's own sums so far, which keeps its proof quick.
    invariant weights == Sauce.all[..at].sum(done => @weight_of(done, cell))
    invariant total
      == Sauce.all[..at].sum(done => @weight_of(done, cell) * firmness_of(done, @melts[cell]))
    invariant weights >= 0 and thinnest * weights <= total <= firmest * weights

    weight = @amount(sauce, cell) * (if sauce.texture == :liquid { liquid_weight } else { 1 })
    if weight == 0 { continue }
    weights += weight
    total += weight * firmness_of(sauce, @melts[cell])
  }

  if weights == 0 { least_firmness } else { total / weights }
}

pub proof fn same_mixture(a: Dish, b: Dish, cell: Cell) {
  require a.matches(b, cell)
  claim a.depths[cell] == b.depths[cell] and a.firmness(cell) == b.firmness(cell)

  prove every sauce: Sauce { a.weight_of(sauce, cell) == b.weight_of(sauce, cell) }
  prove a.average_firmness(cell) == b.average_firmness(cell)
}

pub fn firmness_of(sauce: Sauce, melt: Melt) -> Firmness {
  claim if sauce != :butter or melt == 0 { result == sauce.firmness }
  claim if sauce == :butter and melt == fully_melted { result == least_firmness }
  claim if sauce == :butter and melt > 0 { result < sauce.firmness }

  if sauce != :butter { return sauce.firmness }

  // Butter loses most of its strength well before the last of it has melted.
  solid = fully_melted - melt
  least_firmness + (sauce.firmness - least_firmness) * solid * solid / (fully_melted * fully_melted)
}

pub fn Dish.set_melt(edit self, cell: Cell, melt: Melt) { @melts[cell] = melt }

// ## Moving sauce

spec fn Dish.differs_only_in(self, before: Dish, sauce: Sauce, cell: Cell) -> Bool {
  every other: Sauce, elsewhere: Cell {
    (other == sauce and elsewhere == cell)
      or @amount(other, elsewhere) == before.amount(other, elsewhere)
  }
}

// Pours as much of `wanted` as the sauce's spoon still has.
pub fn Dish.pour(edit self, sauce: Sauce, cell: Cell, wanted: Size) {
  claim @amount(sauce, cell) == old @amount(sauce, cell) + min(wanted, old @on_spoon(sauce))
  claim @differs_only_in(old self, sauce, cell)

  @add(sauce, cell, min(wanted, @on_spoon(sauce)), melt: 0)
}

// Takes as much of `wanted` as the cell has back to the sauce's spoon.
pub fn Dish.scoop(edit self, sauce: Sauce, cell: Cell, wanted: Size) {
  claim @on_spoon(sauce) == old @on_spoon(sauce) + min(wanted, old @amount(sauce, cell))
  claim @differs_only_in(old self, sauce, cell)

  units = min(wanted, @amount(sauce, cell))
  @layers[Int(sauce)].scoop(cell, units)
  @depths[cell] -= units
}

// Moves one sauce alone. It passes through its spoon, which ends up as it was.
pub fn Dish.carry(edit self, sauce: Sauce, from: Cell, to: Cell, wanted: Size) {
  claim every other: Sauce { @on_spoon(other) == old @on_spoon(other) }
  claim every other: Sauce, cell: Cell {
    if other != sauce or (cell != from and cell != to) {
      @amount(other, cell) == old @amount(other, cell)
    }
  }

  claim from == to
    or @amount(sauce, to) == old @amount(sauce, to) + min(wanted, old @amount(sauce, from))
  claim @amount(sauce, to) >= old @amount(sauce, to)
  claim @amount(sauce, from) <= old @amount(sauce, from)
  claim every cell: Cell {
    (cell == to and sauce == :butter) or @melts[cell] == old @melts[cell]
  }

  units = min(wanted, @amount(sauce, from))
  @scoop(sauce, from, units)
  @add(sauce, to, units, melt: @melts[from])
}

// Moves each of a cell's sauces in proportion. What's left over from one is passed on to the next,
// starting from a scrambled amount so that the rounding favors none of them.
pub fn Dish.shift(edit self, move: Move) {
  claim every sauce: Sauce { @on_spoon(sauce) == old @on_spoon(sauce) }
  claim every sauce: Sauce, cell: Cell {
    cell == move.from or @amount(sauce, cell) >= old @amount(sauce, cell)
  }

  claim every sauce: Sauce, cell: Cell {
    cell == move.to or @amount(sauce, cell) <= old @amount(sauce, cell)
  }

  claim every cell: Cell { cell == move.to or @melts[cell] == old @melts[cell] }

  // Each sauce's part of the move is its share of the cell, to within a unit.
  claim if move.from != move.to and 0 < move.units <= old @depths[move.from] {
    every sauce: Sauce { is_fair_share(old self, self, move, sauce) }
  }

  depth = @depths[move.from]
  if depth == 0 { return }

  var left_over: Depth = (move.to * 7919 + 1_000_003) % depth
  for at, sauce in Sauce.all {
    invariant left_over < depth
    invariant if move.from != move.to and 0 < move.units <= depth {
      every each_sauce: Sauce {
        if Int(each_sauce) < at {
          is_fair_share(old self, self, move, each_sauce)
        } else {
          @amount(each_sauce, move.from) == old @amount(each_sauce, move.from)
            and @amount(each_sauce, move.to) == old @amount(each_sauce, move.to)
        }
      }
    }

    amount = @amount(sauce, move.from)
    if amount == 0 { continue }
    due = amount * move.units + left_over
    left_over = due % depth
    @carry(sauce, move.from, move.to, due / depth)
  }
}

spec fn is_fair_share(before: Dish, after: Dish, move: Move, sauce: Sauce) -> Bool {
  depth = before.depths[move.from]
  moved = after.amount(sauce, move.to) - before.amount(sauce, move.to)
  -depth < moved * depth - before.amount(sauce, move.from) * move.units < depth
}

fn Dish.add(edit self, sauce: Sauce, cell: Cell, units: Units, melt: Melt = 0) {
  proved require units <= @on_spoon(sauce)

  if units == 0 { return }
  if sauce == :butter {
    before = @amount(sauce, cell)
    @melts[cell] = (@melts[cell] * before + melt * units) / (before + units)
  }

  @layers[Int(sauce)].pour(cell, units)
  @depths[cell] += units
}
