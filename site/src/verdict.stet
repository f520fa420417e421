// What the passenger ordered, and what they make of the plate that arrives.
import ./dish { Dish }
import ./grid { Cell, cell_count, is_on_plate }
import ./heat { Warmth }
import ./railway { Line }
import ./sauces { Sauce, units_per_ml }

pub data Helping { sauce: Sauce, ml: Int }
pub data Order { passenger: Text, helpings: List<Helping>, needs_warmth: Bool = false }

pub table order_on(line: Line) -> Order {
  :meadow => Order { passenger: "Miss Aldous", helpings: [helping(:carrot, 8), helping(:pea, 5), helping(:beet, 1)] }
  :coast  => Order { passenger: "Captain Reyes", helpings: [helping(:pea, 12), helping(:butter, 3)], needs_warmth: true }
  :alpine => Order { passenger: "The Countess", helpings: [helping(:carrot, 15), helping(:gravy, 8)] }
}

fn helping(sauce: Sauce, ml: Int) -> Helping { Helping { sauce, ml } }

pub fn Helping.is_met(self, on_plate: Int) -> Bool { on_plate >= @ml * units_per_ml }

fn Order.is_filled(self, dish: Dish, warmth: Warmth) -> Bool {
  @helpings.all(wanted => wanted.is_met(dish.tally(wanted.sauce).plate))
    and (warmth != :cold or not @needs_warmth)
}

pub type Percent = Int where 0 <= it <= 100

// How much of a sauce is still just where it was plated, rounded down.
pub fn percent_held(sent: Dish, delivered: Dish, sauce: Sauce) -> Percent? {
  spec was_plated = any cell: Cell { is_on_plate(cell) and sent.amount(sauce, cell) > 0 }
  spec has_moved = any cell: Cell {
    is_on_plate(cell) and delivered.amount(sauce, cell) < sent.amount(sauce, cell)
  }

  claim (result is not none) == was_plated
  claim (result == 100) == (was_plated and not has_moved)

  var plated = 0, held = 0
  for cell in 0..cell_count {
    invariant 0 <= held <= plated
    invariant (plated > 0)
      == (any done in 0..cell { is_on_plate(done) and sent.amount(sauce, done) > 0 })
    invariant (held < plated) == (any done in 0..cell {
      is_on_plate(done) and delivered.amount(sauce, done) < sent.amount(sauce, done)
    })

    if not is_on_plate(cell) { continue }
    plated += sent.amount(sauce, cell)
    held += min(sent.amount(sauce, cell), delivered.amount(sauce, cell))
  }

  if plated == 0 { none } else { held * 100 / plated }
}

pub const passing_percent = 75

pub data Outcome { key sauce: Sauce, held: Percent }

// `held` is the average over the sauces, so a few dots of oil count as much as a heap of puree.
pub data Verdict { outcomes: List<Outcome>, held: Int, spilled: Int, is_as_ordered: Bool }

pub fn judge(sent: Dish, delivered: Dish, warmth: Warmth, order: Order) -> Verdict {
  outcomes =
    Sauce.all.filter_map(sauce => Outcome { sauce, held: try percent_held(sent, delivered, sauce) })
  Verdict {
    outcomes,
    held: outcomes.sum(outcome => outcome.held) / max(outcomes.size, 1),
    spilled: Sauce.all.sum(sauce => delivered.tally(sauce).cloth),
    is_as_ordered: order.is_filled(delivered, warmth),
  }
}

pub fn Verdict.has_held(self) -> Bool { @held >= passing_percent }

// A bare plate earns nothing for keeping the cloth clean.
pub fn Verdict.is_spotless(self) -> Bool { @spilled == 0 and not @outcomes.is_empty() }

pub fn Verdict.stars(self) -> Int {
  [@is_as_ordered, @has_held(), @is_spotless()].count(star => star)
}

pub fn Verdict.remark(self) -> Str {
  if @outcomes.is_empty() { return "Very minimal. Is the next course a plate as well?" }
  if @spilled > 3 * units_per_ml { return "I see that the tablecloth has been served first." }
  if @held < 45 { return "How modern. Was it a picture of something?" }
  if @spilled > 0 { return "Never mind. I was tired of these cuffs." }
  if not @has_held() { return "One can see what the chef meant, before the bends." }
  if not @is_as_ordered { return "Exquisite. It isn't what I ordered, but exquisite." }
  if @held < 97 {
    return "A little travel-worn, and all the better for it. Delicious!"
  }

  "Not a drop out of place. My compliments to the chef!"
}
