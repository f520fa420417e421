import ./helpers { lay_disc, spot }
import ./orders { Table, order_at }

// A disc of radius 10 has 317 cells.
fn countess_dinner() -> Dish {
  var dish = Dish()
  lay_disc(edit dish, :carrot, -20, 0, 10, 6000)
  lay_disc(edit dish, :gravy, 20, 0, 10, 4000)
  dish
}

test "a dish that's as ordered and arrives as it left earns three stars" {
  verdict = judge(countess_dinner(), countess_dinner(), :cold, order_at(7))
  expect (verdict.held, verdict.spilled, verdict.stars()) == (100, 0, 3)
}

test "each sauce counts equally, however much there is of it" {
  var delivered = Dish()
  lay_disc(edit delivered, :carrot, -20, 0, 10, 6000)
  lay_disc(edit delivered, :gravy, 20, 0, 10, 1000)
  lay_disc(edit delivered, :gravy, 20, 30, 10, 3000)
  verdict = judge(countess_dinner(), delivered, :cold, order_at(7))
  expect verdict.outcomes
    == [Outcome { sauce: :carrot, held: 100 }, Outcome { sauce: :gravy, held: 25 }]
  expect (verdict.held, verdict.stars()) == (62, 2)
}

test "one unit on the cloth costs a star" {
  var delivered = countess_dinner()
  delivered.pour(:oil, 0, 1)
  verdict = judge(countess_dinner(), delivered, :cold, order_at(7))
  expect (verdict.spilled, verdict.stars()) == (1, 2)
}

test "an order needs every helping, and the Captain's needs a warm plate" {
  expect not judge(countess_dinner(), countess_dinner(), :warm, order_at(1)).is_as_ordered()

  var dish = Dish()
  lay_disc(edit dish, :pea, -20, 0, 10, 6000)
  lay_disc(edit dish, :butter, 20, 0, 10, 2000)
  expect Warmth.all.map(warmth => judge(dish, dish, warmth, order_at(4)).is_as_ordered())
    == [false, true, true]
}

test "one dot of pea loses the order's star at table 8, and the verdict names the wish" {
  var dish = Dish()
  lay_disc(edit dish, :butter, -20, 0, 10, 4000)
  lay_disc(edit dish, :gravy, 20, 0, 10, 4000)
  expect judge(dish, dish, :cold, order_at(8)).stars() == 3
  lay_disc(edit dish, :pea, 0, 30, 2, 1000)
  verdict = judge(dish, dish, :cold, order_at(8))
  expect verdict.stars() == 2 and verdict.unmet == [:no_puree] and verdict.short == []
}

test "a wish is judged on the plate that arrives" {
  var clean = Dish()
  clean.pour(:carrot, spot(0, 0), 10 * 125_000)
  clean.pour(:oil, spot(44, 0), 12 * 125_000)
  var smeared = copy clean
  smeared.carry(:oil, spot(44, 0), spot(45, 0), 1250)
  expect judge(clean, smeared, :hot, order_at(6)).unmet == [:clean_rim]
  expect judge(smeared, clean, :hot, order_at(6)).is_as_ordered()
  expect judge(clean, clean, :warm, order_at(6)).unmet == [:hot]
}

test "a bare plate earns no stars" {
  expect judge(Dish(), Dish(), :hot, order_at(each(1..=9))).stars() == 0
}

// Each sauce is plated as 3000 units in one cell. This many stay, and the rest move one cell over.
fn verdict_when_held(units_held: [Size], table: Table = 1) -> Verdict {
  var sent = Dish(), delivered = Dish()
  for index, held in units_held {
    sent.pour(Sauce.all[index], spot(0, index), 3000)
    delivered.pour(Sauce.all[index], spot(0, index), held)
    delivered.pour(Sauce.all[index], spot(1, index), 3000 - held)
  }

  judge(sent, delivered, :cold, order_at(table))
}

fn score_when_held(units_held: [Size]) -> (Int, Int) {
  verdict = verdict_when_held(units_held)
  (verdict.held, verdict.stars())
}

// None of these fills the order, and none spills.
test score_when_held {
  [2250]                                     => (75, 2)
  [2249]                                     => (74, 1)
  [1500, 3000]                               => (75, 2)
  [2000, 2500]                               => (75, 2)
  [2000, 2499]                               => (74, 1)
  [2247, 2277]                               => (75, 2)
  [1000, 2750, 3000]                         => (75, 2)
  [2999, 3000, 3000, 3000, 3000, 3000, 3000] => (99, 2)
  [0]                                        => (0, 1)
}

fn figure_at(table: Table, units_held: [Size]) -> (Int, Bool) {
  verdict = verdict_when_held(units_held, table)
  (verdict.held, verdict.is_set_by_order)
}

// The sauces are carrot, pea, beet, cream and gravy, of which table 7 orders the first and the
// last.
test figure_at {
  7, [2520, 3000, 3000, 3000, 360] => (48, true)
  7, [3000, 0, 0, 0, 3000]         => (40, false)
  7, [1500, 3000]                  => (50, true)
  7, [1500, 1500]                  => (50, false)
  7, [1500, 1529]                  => (50, false)
  7, [1499, 1501]                  => (49, true)
  7, [0, 3000]                     => (0, true)
  2, [1500, 3000]                  => (75, false)
}

test "a plate with none of the order gets its own figure, and is short of it all" {
  var sent = Dish()
  sent.pour(:beet, spot(0, 0), 2000)
  var delivered = copy sent
  delivered.carry(:beet, spot(0, 0), spot(1, 0), 200)
  verdict = judge(sent, delivered, :cold, order_at(7))
  expect (verdict.held, verdict.is_set_by_order) == (90, false)
    and verdict.short == [:carrot, :gravy]
}

test "a trace is in neither average, even if it was ordered, but it can still stain the cloth" {
  var sent = Dish()
  sent.pour(:carrot, spot(0, 0), 15 * 125_000)
  sent.pour(each(Sauce.gravy, :oil), spot(60, 0), 1249)
  var delivered = copy sent
  for sauce in [Sauce.gravy, :oil] { delivered.carry(sauce, spot(60, 0), spot(61, 0), 1249) }
  verdict = judge(sent, delivered, :cold, order_at(7))
  expect verdict.outcomes == [Outcome { sauce: :carrot, held: 100 }]
  expect (verdict.held, verdict.is_set_by_order, verdict.spilled) == (100, false, 1249)
}

test "an order is judged on the plate that arrives" {
  var short = countess_dinner()
  for x in 10..=30 {
    for y in -10..0 { short.carry(:gravy, spot(x, y), spot(70, 0), 4000) }
  }

  expect not judge(countess_dinner(), short, :cold, order_at(7)).is_as_ordered()
  expect judge(short, countess_dinner(), :cold, order_at(7)).is_as_ordered()
}

test "each order is met by exactly its helpings, and not if any of them is a unit short" {
  (table, helpings) = each(
    (Table(1), [(Sauce.carrot, 8), (:pea, 5), (:beet, 1)].list()),
    (2, [(Sauce.cream, 3), (:oil, 2)].list()),
    (3, [(Sauce.beet, 5), (:gravy, 6)].list()),
    (4, [(Sauce.pea, 12), (:butter, 3)].list()),
    (5, [(Sauce.pea, 8), (:cream, 6)].list()),
    (6, [(Sauce.carrot, 10), (:oil, 12)].list()),
    (7, [(Sauce.carrot, 15), (:gravy, 8)].list()),
    (8, [(Sauce.butter, 10), (:gravy, 6)].list()),
    (9, [(Sauce.carrot, 20), (:cream, 3), (:gravy, 3), (:oil, 3)].list()),
  )

  // The helpings go on the plate's very edge, unless the passenger wants a clean rim.
  x = if table is (6 | 9) { 30 } else { 60 }
  places = [spot(x, 0), spot(-x, 0), spot(0, x), spot(0, -x)]
  var dish = Dish()
  for at, (sauce, ml) in helpings { dish.pour(sauce, places[at], ml * 125_000) }
  order = order_at(table)
  expect Warmth.all.map(warmth => judge(dish, dish, warmth, order).is_as_ordered())
    == [table is not (3 | 4 | 6 | 9), table != 6, true]
  for at, (sauce, _) in helpings {
    var short = copy dish
    short.carry(sauce, places[at], spot(61, 0), 1)
    verdict = judge(dish, short, :hot, order)
    expect not verdict.is_as_ordered() and verdict.short == [sauce]
  }
}

test "the passenger remarks on the worst thing about the dish" {
  (held, spilled, is_as_ordered, opening) = each(
    (10, 375_001, false, "I see that"),
    (44, 375_000, false, "How modern"),
    (45, 1, false, "Never mind"),
    (74, 0, false, "One can see"),
    (75, 0, false, "Exquisite"),
    (75, 0, true, "A little travel-worn"),
    (97, 0, true, "Not a drop"),
  )
  outcomes: List<Outcome> = [Outcome { sauce: :pea, held }]
  short: List<Sauce> = if is_as_ordered { [] } else { [:pea] }
  verdict = Verdict { outcomes, held, is_set_by_order: false, spilled, short, unmet: [] }
  expect verdict.remark().starts_with(opening)
}

test "with every spoon emptied onto the plate, one unit out of place still shows" {
  var sent = Dish()
  for sauce in Sauce.all { sent.pour(sauce, spot(0, 0), portion) }
  var delivered = copy sent
  expect judge(sent, delivered, :cold, order_at(1)).held == 100
  delivered.carry(:oil, spot(0, 0), spot(1, 0), 1)
  expect judge(sent, delivered, :cold, order_at(1)).held == 99
}
