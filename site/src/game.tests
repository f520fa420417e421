import vectors { vec2 }
import ./book { entry_with_design, entry_with_score }
import ./brush { Point }
import ./dish { Dish }
import ./grid
import ./heat { Warmth }
import ./helpers { deliver, depth_at, spot, tap_dot, too_much_to_mirror }
import ./orders { Table }
import ./railway { Line }
import ./stroke { Tool }

fn Game.plate_special(edit self, recipe: Recipe) {
  @handle(:ask_chef(recipe))
  while @chef is not none { @tick() }
}

// The chef admires a plate for two seconds, and a player needn't.
test "the first three specials earn three stars at their tables" {
  set_time_limit(5m)
  var game = Game()
  game.plate_special(each(Recipe.comets, Recipe.crater, Recipe.sunflower))
  verdict = deliver(edit game, after_seconds: each(0, 2))
  expect (verdict.is_as_ordered(), verdict.has_held(), verdict.spilled) == (true, true, 0)
}

test "left alone, the chef sends a dish out and then starts the next" {
  set_time_limit(5m)
  var game = Game.with_chef_at_work(), has_delivered = false
  for _ in 0..45 * 60 {
    game.handle(:give(:point(vec2(0.0, 0.0))))
    game.tick()
    if game.service.phase is :delivered(_) { has_delivered = true }
  }

  expect has_delivered and game.service.phase == :plating
  expect game.chef?.recipe == Recipe.crater and game.take_design_to_keep() is none
}

// The service's clock is left still, since only the chef's commands matter here.
test "left alone, the chef sends out all six specials in turn, and then starts again" {
  set_time_limit(2m)
  var service = Service(), chef = Chef(:comets, works_on: true)
  for recipe in [Recipe.comets, :crater, :sunflower, :millpond, :engine, :folly, :comets] {
    expect chef.recipe == recipe
    while chef.recipe == recipe { chef.work(edit service) }
    expect service.phase is :riding(_)
    expect (service.table, service.warmth) == (Int(recipe.line) * 3 + 1, recipe.warmth)
    expect Sauce.all.count(sauce => service.sent.tally(sauce).plate > 0) >= 3
  }
}

test "a special that's asked for waits in the kitchen, and undo brings back what it replaced" {
  set_time_limit(2m)
  var game = Game()
  tap_dot(edit game, :carrot)
  own_design = game.service.dish
  game.plate_special(:folly)
  expect game.service.phase == :plating and game.service.dish != own_design
  game.handle(:undo)
  expect game.service.dish == own_design
}

test "butter that's brought back from under a hot special doesn't melt" {
  var game = Game()
  tap_dot(edit game, :butter)
  own_design = game.service.dish
  game.handle(:ask_chef(:folly))
  game.tick()
  game.handle(:undo)
  for _ in 0..60 { game.tick() }
  expect game.service.dish == own_design
}

test "a dish that the chef began is still the chef's when it's scooped bare, and after a reload" {
  var game = Game()
  game.handle(:ask_chef(:crater))
  while game.service.stroke is none { game.tick() }
  game.use(:scoop, from: vec2(-9.0, -22.0), to: vec2(9.0, -22.0))
  expect game.service.dish.is_bare()
  tap_dot(edit game, :carrot)
  expect game.service.is_chefs and Game.opening(game.take_design_to_keep()).service.is_chefs
}

test "the plate that the page opens on is the chef's" {
  var game = Game.with_chef_at_work()
  tap_dot(edit game, :carrot)
  expect game.service.is_chefs
}

test "a dish stays the player's if the chef is sent away before starting" {
  var game = Game()
  tap_dot(edit game, :carrot)
  for input in [Input.ask_chef(:crater), :take_over] { game.handle(input) }
  expect not game.service.dish.is_bare() and not game.service.is_chefs
}

test "the chef lifts the utensil on being interrupted" {
  var game = Game()
  game.handle(:ask_chef(:crater))
  while game.service.stroke is none { game.tick() }
  game.handle(:give(:pick_sauce(:oil)))
  expect game.chef is none and game.service.stroke is none
}

test "the millpond's soft dam gives way on the line that the crater's survives" {
  set_time_limit(5m)
  var game = Game()
  game.plate_special(:millpond)
  verdict = deliver(edit game, after_seconds: 0)
  pea = verdict.outcomes.first_where(outcome => outcome.sauce == :pea) else panic("no pea")
  expect pea.held < 60
}

test "undo takes back a stroke at a time, and redo puts it back" {
  var game = Game()
  tap_dot(edit game, :carrot)
  one_dot = game.service.dish
  tap_dot(edit game, :carrot, x: 20.0)
  two_dots = game.service.dish
  expect two_dots != one_dot
  game.handle(:undo)
  expect game.service.dish == one_dot
  game.handle(:redo)
  expect game.service.dish == two_dots
}

test "a design that's cleared away after a ride can be had back as it was plated" {
  var game = Game()
  tap_dot(edit game, :oil)
  plated = game.service.dish
  game.handle(:give(:send_out))
  for _ in 0..30 { game.tick() }
  game.handle(:undo)
  expect game.service.phase is :riding(_) and game.service.dish != plated
  game.handle(:give(:fresh_plate))
  game.handle(:undo)
  expect game.service.dish == plated
}

test "undo reaches back thirty strokes, and no further" {
  var game = Game()
  tap_dot(edit game, :carrot, x: -45.0)
  first_dot = game.service.dish
  for k in 1..=30 { tap_dot(edit game, :carrot, x: -45.0 + F64(k) * 3.0) }
  for _ in 0..31 { game.handle(:undo) }
  expect game.service.dish == first_dot and not game.history.can_undo()
}

test "a stray click on the cloth leaves a design that was undone within redo's reach" {
  var game = Game()
  tap_dot(edit game, :carrot)
  design = game.service.dish
  game.handle(:undo)
  tap_dot(edit game, :carrot, x: 90.0)
  game.handle(:redo)
  expect game.service.dish == design
}

// A key that's held down repeats some thirty times a second.
test "however often a bare plate is changed, one undo brings back the last design" {
  var game = Game()
  tap_dot(edit game, :carrot)
  design = game.service.dish
  for _ in 0..40 { game.handle(:give(:fresh_plate)) }
  game.handle(:undo)
  expect game.service.dish == design
}

fn Game.use(edit self, tool: Tool, from: Point, to: Point, ticks: Int = 0) {
  for command in [Command.pick_tool(tool), :press(from), :point(to)] { @handle(:give(command)) }
  for _ in 0..ticks { @tick() }
  @handle(:give(:lift))
}

// Gravy soaks into this dish's puree the whole time, so it changes whatever the hand does.
fn soaking_game() -> Game {
  var game = Game()
  game.use(:swoosh, from: vec2(0.0, 0.0), to: vec2(0.0, 0.0))
  tap_dot(edit game, :gravy, x: 11.0)
  for _ in 0..30 { game.tick() }
  game.history.clear()
  _ = game.take_design_to_keep()
  game
}

// A stroke may do nothing until it's dragged, until its heap has grown to the rim, or until the
// plate has been tipped for a tick.
test "a stroke is one step if it makes a difference, however late, and otherwise none" {
  set_time_limit(2m)
  (tool, from, to, is_step) = each(
    (Tool.spoon, 90.0, 30.0, true),
    (Tool.spoon, 66.0, 66.0, true),
    (Tool.spoon, 90.0, 80.0, false),
    (Tool.swoosh, -5.0, 30.0, true),
    (Tool.swoosh, 90.0, 30.0, false),
    (Tool.dot, 90.0, 30.0, true),
    (Tool.dot, 90.0, 80.0, false),
    (Tool.skewer, -30.0, 30.0, true),
    (Tool.skewer, -50.0, -30.0, false),
    (Tool.scoop, -30.0, 30.0, true),
    (Tool.scoop, -50.0, -30.0, false),
    (Tool.tip, 0.0, 60.0, true),
    (Tool.tip, 0.0, 0.0, false),
  )
  var game = soaking_game()
  before = game.service.dish
  game.use(tool, from: vec2(from, 0.0), to: vec2(to, 0.0), ticks: 40)
  expect game.service.dish != before and game.history.can_undo() == is_step
  expect game.take_design_to_keep()?.dish == if is_step { game.service.dish } else { none }

  game.handle(:undo)
  expect not game.history.can_undo()
  for sauce in Sauce.all { expect game.service.dish.tally(sauce) == before.tally(sauce) }
}

// Dots of carrot stay put, so a design is just the places that have one, and the plate's warmth.
type Place = west | center | east

data Sketch {
  dots: List<Place> = [],
  warmth: Warmth = :cold,
  is_chefs: Bool = false,
  has_lopsided_heap: Bool = false,
}

fn Sketch.mirrored(self) -> Sketch {
  var dots = @dots.filter(place => place != :east)
  if dots.has(:west) { dots.push(:east) }
  Sketch { ..self, dots, has_lopsided_heap: false }
}

fn Sketch.is_symmetrical(self) -> Bool {
  @dots.has(:west) == @dots.has(:east) and not @has_lopsided_heap
}

// A special is stopped after a tick, with the plate cleared and warmed but still bare. A chef's
// plate is stopped at its first heap, which is well away from the dots and a little off the middle.
type Step =
  | dot(Place)
  | miss(Tool)
  | warm(Warmth)
  | line(Line)
  | order(Table)
  | special(Recipe)
  | chefs_plate
  | plate_again(Table, Warmth)
  | mirror
  | undo
  | redo
  | send_out
  | take_back
  | fresh_plate

fn x_at(place: Place) -> Int { Int(place) * 20 - 20 }

fn Game.take_step(edit self, step: Step) {
  match step {
    :dot(place) => tap_dot(edit self, :carrot, x: F64(x_at(place)))
    :miss(tool) => @use(tool, from: vec2(90.0, 0.0), to: vec2(90.0, 30.0))
    :warm(warmth) => @handle(:give(:pick_warmth(warmth)))
    :line(line) => @handle(:give(:pick_line(line)))
    :order(table) => @handle(:give(:take_order(table)))
    :special(recipe) => {
      @handle(:ask_chef(recipe))
      @tick()
      @handle(:give(:pick_sauce(:carrot)))
    }
    :chefs_plate => {
      @handle(:ask_chef(:crater))
      while @service.stroke is none { @tick() }
      @handle(:take_over)
    }
    :plate_again(table, warmth) => {
      var earlier = Game()
      tap_dot(edit earlier, :carrot, x: F64(x_at(:east)))
      @handle(:plate_again(entry_with_design(Design { dish: earlier.service.dish, warmth, table })))
    }
    :mirror => @handle(:give(:mirror))
    :undo => @handle(:undo)
    :redo => @handle(:redo)
    :send_out => @handle(:give(:send_out))
    :take_back => @handle(:give(:take_back))
    :fresh_plate => @handle(:give(:fresh_plate))
  }
}

test "undo, redo and what's kept agree with a plain list of designs" (steps: [Step; 24]) {
  set_time_limit(2m)
  var game = Game()
  var designs: List<Sketch> = [Sketch {}], at = 0, is_out = false, table = Table(1)
  for step in steps {
    game.take_step(step)

    now = designs[at]
    next: Sketch? = match step {
      :dot(place) if not is_out and not now.dots.has(place) => Sketch {
        ..now,
        dots: now.dots + [place],
      }
      :warm(warmth) if not is_out and warmth != now.warmth => Sketch { ..now, warmth }
      :special(recipe) => Sketch { warmth: recipe.warmth }
      :chefs_plate => Sketch { is_chefs: true, has_lopsided_heap: true }
      :mirror if not is_out and not now.is_symmetrical() => now.mirrored()
      :plate_again(_, warmth) if now != Sketch { dots: [:east], warmth } => Sketch {
        dots: [:east],
        warmth,
      }
      :fresh_plate if not now.dots.is_empty() or now.is_chefs => Sketch { warmth: now.warmth }
      else => none
    }

    changes_line = step is :line(picked) and not is_out and Int(picked) != (table - 1) / 3
    is_kept = next is not none or match step {
      :undo => not is_out and at > 0
      :redo => not is_out and at + 1 < designs.size
      :line(_) => changes_line
      :order(picked) | :plate_again(picked, _) => is_out or picked != table
      :send_out => not is_out
      :fresh_plate => true
      else => false
    }

    if step is :line(picked) and changes_line { table = Int(picked) * 3 + 1 }
    if step is (:order(picked) | :plate_again(picked, _)) { table = picked }
    if step is :special(recipe) { table = Int(recipe.line) * 3 + 1 }
    if step is :chefs_plate { table = 7 }
    if next is some(design) { (designs, at) = (designs[..=at] + [design], at + 1) }
    match step {
      :undo if not is_out and at > 0 => at -= 1
      :redo if not is_out and at + 1 < designs.size => at += 1
      :send_out => is_out = true
      :take_back | :fresh_plate | :special(_) | :chefs_plate | :order(_) | :plate_again(_, _) =>
        is_out = false
      else => {}
    }

    expect (game.service.phase is :plating) != is_out
    expect (game.service.warmth, game.service.table) == (designs[at].warmth, table)
    expect game.service.is_chefs == designs[at].is_chefs
    expect (game.history.can_undo(), game.history.can_redo()) == (at > 0, at + 1 < designs.size)
    for place in Place.all {
      expect (depth_at(game.service.dish, x_at(place), 0) > 0) == designs[at].dots.has(place)
    }

    Sketch { warmth, is_chefs, .. } = designs[at]
    shown = Design { dish: game.service.dish, warmth, table, is_chefs }
    expect game.take_design_to_keep() == if is_kept { shown } else { none }
  }
}

test "plating an entry again is one step, which undo takes back without leaving its table" {
  sent = soaking_game().service.dish
  var game = Game()
  tap_dot(edit game, :carrot)
  one_dot = game.service.dish
  game.handle(:plate_again(entry_with_design(Design { dish: sent, warmth: :hot, table: 6 })))
  expect game.take_design_to_keep() == Design { dish: sent, warmth: :hot, table: 6 }
  expect game.service.dish == sent and (game.service.warmth, game.service.line()) == (:hot, :coast)

  game.handle(:undo)
  expect game.service.dish == one_dot and (game.service.warmth, game.service.table) == (:cold, 6)
  for input in [Input.redo, :give(:send_out)] { game.handle(input) }
  for _ in 0..60 { game.tick() }
  game.handle(:give(:take_order(9)))
  expect game.service.dish == sent and game.service.phase == :plating
  expect game.take_design_to_keep() == Design { dish: sent, warmth: :hot, table: 9 }
}

test "a stroke is kept when it ends, however it ends, and not before" {
  ending: Input = each(
    Input.give(:lift),
    :give(:leave),
    :give(:pick_tool(:tip)),
    :give(:pick_sauce(:oil)),
    :give(:press(vec2(30.0, 0.0))),
    :give(:send_out),
    :ask_chef(:crater),
    :redo,
  )
  var game = Game()
  for command in [:pick_tool(:spoon), Command.press(vec2(0.0, 0.0)), :point(vec2(9.0, 0.0))] {
    game.handle(:give(command))
    game.tick()
  }

  expect game.take_design_to_keep() is none
  plated = game.service.dish
  game.handle(ending)
  game.tick()
  expect game.take_design_to_keep()?.dish == plated
}

test "a special that's asked for is kept as the chef finishes it, and time keeps no more" {
  set_time_limit(2m)
  var game = Game()
  game.handle(:ask_chef(:folly))
  while game.chef is not none {
    expect game.take_design_to_keep() is none
    game.tick()
  }

  kept = game.take_design_to_keep() else panic("it wasn't kept")
  expect (kept.warmth, kept.table) == (:hot, 4)
  for sauce in Sauce.all {
    expect kept.dish.on_spoon(sauce) == game.service.dish.on_spoon(sauce)
  }

  for _ in 0..60 { game.tick() }
  expect game.service.dish != kept.dish and game.take_design_to_keep() is none
}

test "a special that's interrupted is kept as far as the chef had got" {
  interruption: Input = each(
    Input.take_over,
    :give(:pick_tool(:tip)),
    :give(:press(vec2(0.0, 0.0))),
    :ask_chef(:folly),
    :redo,
  )
  var game = Game()
  game.handle(:ask_chef(:crater))
  for _ in 0..60 { game.tick() }
  so_far = game.service.dish
  game.handle(interruption)
  expect so_far != Dish()
  expect game.take_design_to_keep()
    == Design { dish: so_far, warmth: :cold, table: 7, is_chefs: true }
}

test "the chef's own plate isn't kept when the player takes over and changes nothing" {
  inputs: List<Input> = each(
    [Input.take_over].list(),
    [:undo, :redo],
    [:give(:pick_sauce(:oil)), :give(:pick_tool(:tip))],
    [:give(:pick_warmth(:cold)), :give(:pick_line(:meadow)), :give(:take_back)],
    [:give(:take_order(1))],
    [:give(:press(vec2(90.0, 0.0))), :give(:lift)],
    [:ask_chef(:crater), :take_over],
  )
  var game = Game.with_chef_at_work()
  for input in inputs { game.handle(input) }
  game.tick()
  expect game.chef is none and game.take_design_to_keep() is none
}

// Whatever the player does, wherever the pointer goes, nothing panics and nothing is lost.
type Coordinate = Int where -100 <= it <= 100

type Move =
  | stroke(Tool, Sauce, Coordinate, Coordinate, Coordinate, Coordinate)
  | other(Input)
  | plate_again(Table)
  | wait

test "any play keeps every unit of every sauce" (moves: [Move; 8]) {
  set_time_limit(5m)
  var game = Game()
  for move in moves {
    match move {
      :stroke(tool, sauce, x, y, to_x, to_y) => {
        (from, to) = (vec2(F64(x), F64(y)), vec2(F64(to_x), F64(to_y)))
        for command in [Command.pick_tool(tool), :pick_sauce(sauce), :press(from), :point(to)] {
          game.handle(:give(command))
        }
      }
      :other(input) => game.handle(input)
      :plate_again(table) => game.handle(:plate_again(entry_with_score(table, 1, 0, mark: 900_000)))
      :wait => for _ in 0..6 { game.tick() }
    }
  }

  for layer in game.service.dish.layers { expect layer.cells.sum() + layer.spoon == 75 * 125_000 }
}

test "the game opens on a kept design with no time passed, and on the chef if it's bare at table 1" {
  var game = soaking_game()
  for command in [Command.take_order(8), :pick_warmth(:hot), :send_out] {
    game.handle(:give(command))
  }

  sent = game.service.sent
  for _ in 0..30 { game.tick() }
  opened = Game.opening(game.take_design_to_keep())
  expect opened.service.dish == sent and opened.service.phase == :plating and opened.chef is none
  expect (opened.service.table, opened.service.warmth) == (8, :hot)
  expect not opened.history.can_undo() and not opened.history.can_redo()

  for command in [:fresh_plate, Command.take_order(1)] { game.handle(:give(command)) }
  expect Game.opening(game.take_design_to_keep()).service == Game.with_chef_at_work().service
}

test "a bare design at any other table opens as it was kept, with no chef" {
  kept = Design {
    dish: Dish(),
    warmth: :hot,
    table: Table(each(2..10)),
    is_chefs: each(false, true),
  }

  opened = Game.opening(kept)
  expect opened.design() == kept and opened.chef is none
}

// ## The mirror

test "a mirror replaces the right half, as one step that's kept" {
  var game = Game()
  tap_dot(edit game, :beet, x: -20.0, y: -10.0)
  tap_dot(edit game, :pea, x: 25.0, y: 5.0)
  before = game.service.dish
  game.handle(:give(:mirror))
  after = game.service.dish
  expect [before, after].map(dish => dish.tally(:beet).plate) == [28_224, 56_448]
  expect after.on_spoon(:pea) == portion and depth_at(after, 20, -10) == depth_at(before, -20, -10)
  expect game.take_design_to_keep()?.dish == after
  expect (game.service.tool, game.service.sauce) == (:dot, :pea)

  game.handle(:undo)
  expect game.service.dish == before
  game.handle(:redo)
  expect game.service.dish == after
}

test "a dot just right of the middle is left with its middle column, and its left edge twice" {
  var game = Game()
  tap_dot(edit game, :carrot, x: 2.0)
  game.handle(:give(:mirror))
  row = List.filled_by(160, k => depth_at(game.service.dish, k - 80, 0))
  expect row[79..=81] == [1023, 2531, 1023] and row.count(units => units > 0) == 3
}

test "a mirror that makes no difference, or is refused, keeps nothing and leaves redo alone" {
  var game = Game()
  if each(false, true) {
    game = Game.opening(Design { dish: too_much_to_mirror(), warmth: :cold, table: 1 })
  } else {
    tap_dot(edit game, :carrot)
  }

  before = game.service.dish
  tap_dot(edit game, :carrot, x: 30.0)
  with_dot = game.service.dish
  game.handle(:undo)
  _ = game.take_design_to_keep()
  game.handle(:give(:mirror))
  expect game.service.dish == before and game.take_design_to_keep() is none
  game.handle(:redo)
  expect game.service.dish == with_dot
}

test "mirrored butter is just as melted as the butter opposite" {
  var game = Game()
  game.handle(:give(:pick_warmth(:warm)))
  tap_dot(edit game, :butter, x: -20.0)
  for _ in 0..180 { game.tick() }
  game.handle(:give(:mirror))
  dish = game.service.dish
  expect dish.melts.any(melt => 0 < melt < 1000) and game.service.warmth == :warm
  for y in -10..=10 {
    for x in 10..=30 {
      expect dish.amount(:butter, spot(x, y)) == dish.amount(:butter, spot(-x, y))
      expect dish.melts[spot(x, y)] == dish.melts[spot(-x, y)]
    }
  }
}

test "a mirror leaves a spill over either rim just as it is" {
  var game = Game()
  for (sauce, side) in [(Sauce.carrot, -1.0), (:pea, 1.0)] {
    game.handle(:give(:pick_sauce(sauce)))
    game.use(:spoon, from: vec2(45.0 * side, 0.0), to: vec2(45.0 * side, 0.0), ticks: 12)
    game.use(:swoosh, from: vec2(45.0 * side, 0.0), to: vec2(70.0 * side, 0.0))
  }

  before = game.service.dish
  expect [Sauce.carrot, :pea].all(sauce => before.tally(sauce).cloth > 0)
  game.handle(:give(:mirror))
  after = game.service.dish
  expect before.tally(:carrot).plate > 0 and before.tally(:pea).plate > 0
  expect after.tally(:carrot).plate == 2 * before.tally(:carrot).plate
  expect after.tally(:pea).plate == 0
  for cell in 0..grid.cell_count {
    if grid.is_on_plate(cell) { continue }
    expect Sauce.all.all(sauce => after.amount(sauce, cell) == before.amount(sauce, cell))
  }
}

test "a mirror ends a stroke, which stays a step of its own" {
  var game = Game()
  for command in [:pick_tool(:spoon), Command.press(vec2(-20.0, 0.0))] {
    game.handle(:give(command))
  }

  for _ in 0..20 { game.tick() }
  one_heap = game.service.dish
  game.handle(:give(:mirror))
  expect game.take_design_to_keep()?.dish == game.service.dish
  game.handle(:give(:point(vec2(-30.0, 0.0))))
  for _ in 0..60 { game.tick() }
  expect game.service.dish.tally(:carrot).plate == 2 * one_heap.tally(:carrot).plate

  game.handle(:undo)
  expect game.service.dish == one_heap
  game.handle(:undo)
  expect game.service.dish == Dish()
}

test "a mirror sends the chef away, and the dish is still the chef's" {
  var game = Game.with_chef_at_work()
  before = game.service.dish
  game.handle(:give(:mirror))
  expect game.chef is none and game.service.stroke is none and game.service.dish != before
  expect game.take_design_to_keep()
    == Design { dish: game.service.dish, warmth: :cold, table: 1, is_chefs: true }
  game.handle(:undo)
  expect game.service.dish == before
}
