// What the passenger makes of the plate that arrives.
import ./dish { Dish }
import ./grid { Cell, cell_count, is_on_plate }
import ./heat { Warmth }
import ./orders { Helping, Order, Wish }
import ./sauces { Sauce, Units, is_trace, portion, sauce_count, units_per_ml }

pub type Percent = Int where 0 <= it <= 100

// How many units of a sauce were on the plate when it was sent, in the grid's first `cells`.
spec fn units_plated(sent: Dish, sauce: Sauce, cells: Int) -> Int {
  range_list(0, cells).sum(cell => if is_on_plate(cell) { sent.amount(sauce, cell) } else { 0 })
}

// How many of those are still in the cells where they were plated.
spec fn units_held(sent: Dish, delivered: Dish, sauce: Sauce, cells: Int) -> Int {
  range_list(0, cells).sum(cell => if is_on_plate(cell) {
    min(sent.amount(sauce, cell), delivered.amount(sauce, cell))
  } else {
    0
  })
}

data Share { held: Units, plated: Units } where held <= plated and plated > 0

fn share_held(sent: Dish, delivered: Dish, sauce: Sauce) -> Share? {
  claim (result is not none) == was_plated(sent, sauce)
  claim if result is some(share) {
    share.plated == units_plated(sent, sauce, cell_count)
      and share.held == units_held(sent, delivered, sauce, cell_count)
      and (share.held < share.plated) == has_moved(sent, delivered, sauce)
  }

  var plated = 0, held = 0
  for cell in 0..cell_count {
    invariant 0 <= held <= plated <= sent.layers[Int(sauce)].cells[..cell].sum()
    invariant plated == units_plated(sent, sauce, cell)
      and held == units_held(sent, delivered, sauce, cell)
    invariant (held < plated) == (any done in 0..cell {
      is_on_plate(done) and delivered.amount(sauce, done) < sent.amount(sauce, done)
    })

    if not is_on_plate(cell) { continue }
    plated += sent.amount(sauce, cell)
    held += min(sent.amount(sauce, cell), delivered.amount(sauce, cell))
  }

  if is_trace(plated) { none } else { Share { held, plated } }
}

// A trace doesn't count.
spec fn was_plated(sent: Dish, sauce: Sauce) -> Bool {
  units_plated(sent, sauce, cell_count) >= 1250
}

spec fn has_moved(sent: Dish, delivered: Dish, sauce: Sauce) -> Bool {
  any cell: Cell {
    is_on_plate(cell) and delivered.amount(sauce, cell) < sent.amount(sauce, cell)
  }
}

// How much of a sauce is still just where it was plated, rounded down.
pub fn percent_held(sent: Dish, delivered: Dish, sauce: Sauce) -> Percent? {
  claim (result is not none) == was_plated(sent, sauce)
  claim (result == 100) == (was_plated(sent, sauce) and not has_moved(sent, delivered, sauce))
  claim if result is some(percent) {
    percent
      == units_held(sent, delivered, sauce, cell_count) * 100
        / units_plated(sent, sauce, cell_count)
  }

  share = try share_held(sent, delivered, sauce)
  share.held * 100 / share.plated
}

// The average over those of these sauces that were plated.
spec fn score(sent: Dish, delivered: Dish, counted: [Sauce]) -> Int {
  used = counted.count(sauce => was_plated(sent, sauce))
  counted.sum(sauce => billionths_held(sent, delivered, sauce)) / max(used, 1) / 10_000_000
}

spec fn billionths_held(sent: Dish, delivered: Dish, sauce: Sauce) -> Int {
  if not was_plated(sent, sauce) { return 0 }
  plated = units_plated(sent, sauce, cell_count)
  (units_held(sent, delivered, sauce, cell_count) * 1_000_000_000 + plated - 1) / plated
}

// The shares are averaged before they're rounded to a percent, so that two thirds and five sixths
// make 75%. They're counted in billionths, rounded up, which is far finer than one unit of sauce.
fn average_held(sent: Dish, delivered: Dish, counted: [Sauce]) -> Percent? {
  proved require counted.size <= sauce_count
  claim (result else 0) == score(sent, delivered, counted)
  claim (result is not none) == (any sauce in counted { was_plated(sent, sauce) })

  var total = 0, sauces_used = 0
  for at, sauce in counted {
    invariant total == counted[..at].sum(done => billionths_held(sent, delivered, done))
    invariant 0 <= total <= sauces_used * 1_000_000_000

    share = share_held(sent, delivered, sauce) else continue
    total += (share.held * 1_000_000_000).ceil_div(share.plated)
    sauces_used += 1
  }

  if sauces_used == 0 { none } else { total / sauces_used / 10_000_000 }
}

pub const passing_percent = 75

pub data Outcome { key sauce: Sauce, held: Percent }

// `held` is an average over sauces, so a few dots of oil count as much as a heap of puree. Garnish
// could then lift a wrecked plate, so the ordered sauces set the figure if they did worse.
pub data Verdict {
  outcomes: List<Outcome>,
  held: Percent,
  is_set_by_order: Bool,
  spilled: Int,
  short: List<Sauce>,
  unmet: List<Wish>,
}

pub fn judge(sent: Dish, delivered: Dish, warmth: Warmth, order: Order) -> Verdict {
  spec asked_for = Sauce.all.filter(sauce => order.helpings.any(wanted => wanted.sauce == sauce))
  spec of_all = score(sent, delivered, Sauce.all)
  spec of_order = score(sent, delivered, asked_for)
  claim result.is_set_by_order
    == ((any sauce in asked_for { was_plated(sent, sauce) }) and of_order < of_all)
  claim result.held == if result.is_set_by_order { of_order } else { of_all }

  // Each sauce that was plated is listed, with its own figure.
  claim every sauce: Sauce {
    was_plated(sent, sauce) == result.outcomes.any(outcome => outcome.sauce == sauce)
  }

  claim every outcome in result.outcomes {
    percent_held(sent, delivered, outcome.sauce) == outcome.held
  }

  // A plate that looks bare earns no star, but for an order that's somehow filled on the way.
  claim if (every sauce: Sauce { units_plated(sent, sauce, cell_count) < 1250 }) {
    not result.has_held() and not result.is_spotless()
  }

  // The order and the cloth are judged by what arrives, and not by what was sent.
  claim result.is_as_ordered()
    == ((every wanted in order.helpings {
      units_plated(delivered, wanted.sauce, cell_count) >= wanted.ml * 125_000
    }) and (every wish in order.wishes { wish.is_granted(delivered, warmth) }))

  // It names just what was short or unmet.
  claim every sauce: Sauce {
    result.short.has(sauce) == (any wanted in order.helpings {
      wanted.sauce == sauce and units_plated(delivered, sauce, cell_count) < wanted.ml * 125_000
    })
  }

  claim every wish: Wish {
    result.unmet.has(wish) == (order.wishes.has(wish) and not wish.is_granted(delivered, warmth))
  }

  claim result.spilled == Sauce.all.sum(
    sauce => portion - delivered.on_spoon(sauce) - units_plated(delivered, sauce, cell_count)
  )
  claim (result.spilled == 0)
    == (every sauce: Sauce, cell: Cell { is_on_plate(cell) or delivered.amount(sauce, cell) == 0 })
  claim never panics
  claim terminates

  outcomes =
    Sauce.all.filter_map(sauce => Outcome { sauce, held: try percent_held(sent, delivered, sauce) })
  overall = average_held(sent, delivered, Sauce.all) else 0
  ordered =
    average_held(sent, delivered, Sauce.all.filter(sauce => order.asks_for(sauce))) else overall
  Verdict {
    outcomes,
    held: min(overall, ordered),
    is_set_by_order: ordered < overall,
    spilled: spilled_from(delivered),
    short: short_of(order, delivered),
    unmet: unmet_of(order, delivered, warmth),
  }
}

fn spilled_from(dish: Dish) -> Int {
  claim result == Sauce.all.sum(
    sauce => portion - dish.on_spoon(sauce) - units_plated(dish, sauce, cell_count)
  )
  claim (result == 0)
    == (every sauce: Sauce, cell: Cell { is_on_plate(cell) or dish.amount(sauce, cell) == 0 })

  Sauce.all.sum(sauce => dish.tally(sauce).cloth)
}

fn short_of(order: Order, dish: Dish) -> List<Sauce> {
  claim result.is_empty() == (every wanted in order.helpings { has_helping(dish, wanted) })
  claim every sauce: Sauce {
    result.has(sauce)
      == (any wanted in order.helpings { wanted.sauce == sauce and not has_helping(dish, wanted) })
  }

  order.helpings.filter(wanted => not has_helping(dish, wanted)).map(wanted => wanted.sauce)
}

fn has_helping(dish: Dish, wanted: Helping) -> Bool {
  claim result == (units_plated(dish, wanted.sauce, cell_count) >= wanted.ml * 125_000)

  wanted.is_met(dish.tally(wanted.sauce).plate)
}

fn unmet_of(order: Order, dish: Dish, warmth: Warmth) -> List<Wish> {
  claim result.is_empty() == (every wish in order.wishes { wish.is_granted(dish, warmth) })
  claim every wish: Wish {
    result.has(wish) == (order.wishes.has(wish) and not wish.is_granted(dish, warmth))
  }

  order.wishes.filter(wish => not wish.is_met(dish, warmth))
}

pub fn Verdict.is_as_ordered(self) -> Bool { @short.is_empty() and @unmet.is_empty() }

pub fn Verdict.has_held(self) -> Bool {
  claim result == (@held >= 75)

  @held >= passing_percent
}

// A bare plate earns nothing for keeping the cloth clean.
pub fn Verdict.is_spotless(self) -> Bool { @spilled == 0 and not @outcomes.is_empty() }

pub fn Verdict.stars(self) -> Int {
  claim result
    == (if @short.size == 0 and @unmet.size == 0 { 1 } else { 0 })
      + (if @held >= 75 { 1 } else { 0 })
      + (if @spilled == 0 and @outcomes.size > 0 { 1 } else { 0 })

  [@is_as_ordered(), @has_held(), @is_spotless()].count(star => star)
}

pub fn Verdict.remark(self) -> Str {
  if @outcomes.is_empty() { return "Very minimal. Is the next course a plate as well?" }
  if @spilled > 3 * units_per_ml { return "I see that the tablecloth has been served first." }
  if @held < 45 { return "How modern. Was it a picture of something?" }
  if @spilled > 0 { return "Never mind. I was tired of these cuffs." }
  if not @has_held() { return "One can see what the chef meant, before the bends." }
  if not @is_as_ordered() { return "Exquisite. It isn't what I ordered, but exquisite." }
  if @held < 97 {
    return "A little travel-worn, and all the better for it. Delicious!"
  }

  "Not a drop out of place. My compliments to the chef!"
}
