// A service, and who's in charge of it: the chef or the player.
import extra/undo { History }
import ./book { Entry }
import ./chef { Chef }
import ./design { Design }
import ./flow { level }
import ./mirror { after_mirror, changes_only_right_half, refusal_of_mirror }
import ./physics { after_tick, has_settled, is_at_rest }
import ./recipes { Recipe }
import ./sauces { Sauce, portion }
import ./service { Command, Service }

pub type Input = give(Command) | ask_chef(Recipe) | plate_again(Entry) | take_over | undo | redo

// A stroke becomes an undo step when it first makes a difference, and then `stroke_has_step`.
// `to_keep` is the design after the player's latest change, until the page takes it to store.
// `too_scarce` is why a mirror was refused, until the player does more than move or lift the hand.
pub type Game {
  pub readonly service: Service,
  pub readonly chef: Chef?,
  pub readonly history: History<Design>,
  pub readonly too_scarce: Sauce? = none,
  stroke_has_step: Bool = false,
  to_keep: Design? = none,
}
  claim @history.max_steps == most_undo_steps

// Each step is a copy of the whole dish, which is about a megabyte.
const most_undo_steps = 30

// The page opens on a plate that's well under way.
const head_start = 215

pub fn Game.new() -> Game {
  Game { service: Service(), chef: none, history: History<Design>.new(most_undo_steps) }
}

pub fn Game.with_chef_at_work() -> Game {
  var game = Game(), chef = Chef(:comets, works_on: true)
  for _ in 0..head_start { chef.work(edit game.service) }
  Game { ..game, chef }
}

// The game that the page opens on.
pub fn Game.opening(take kept: Design?) -> Game {
  claim if kept is some(design)
      and (design.table != 1 or (any sauce: Sauce { design.dish.on_spoon(sauce) < portion })) {
    result.design() == design and result.service.phase is :plating and result.chef is none
  } else {
    result.chef?.works_on == true
  }

  claim result.to_keep is none

  match take kept {
    some(design) if design.table != 1 or not design.dish.is_bare() => {
      var game = Game()
      game.service.restore(design)
      game
    }
    else => Game.with_chef_at_work()
  }
}

pub fn Game.handle(edit self, input: Input) {
  // Not even undo reaches a dish that has left the kitchen.
  claim if old @service.phase is not :plating
      and input is not :give(:take_order(_) | :take_back | :fresh_plate)
      and input is not :plate_again(_) {
    identical(@service, old @service)
  }

  // A command that leaves the design as it was pushes none out of reach of undo or redo.
  claim if input is (:give(_) | :plate_again(_)) and @design().is_same_plate((old self).design()) {
    identical(@history, old @history)
  }

  // Whatever replaces or changes it saves it first, unless that's more of a stroke that's under
  // way.
  claim if input is :ask_chef(_)
      or (input is :plate_again(_) and not @design().is_same_plate((old self).design()))
      or (input is :give(command)
        and command is not :point(_)
        and not @design().is_same_plate((old self).design())) {
    identical(@history, after_recording(old @history, (old self).design()))
  }

  // A dish from the book comes back to the kitchen exactly, and undo never changes the table.
  claim if input is :plate_again(entry) {
    @design() == entry.design and @service.phase is :plating and @chef is none
  }

  claim if input is (:undo | :redo) { @service.table == old @service.table }

  claim if input is :undo and old @service.phase is :plating {
    @design().is_same_plate(after_undoing(old @history, (old self).design()))
  }

  // A mirror ends a stroke and sends the chef away, and changes only the plate's right half.
  claim if input is :give(:mirror) {
    changes_only_right_half(old @service.dish, @service.dish)
      and @service.stroke is none
      and @chef is none
      and (@service.tool, @service.sauce) == (old @service.tool, old @service.sauce)
      and (@service.warmth, @service.table) == (old @service.warmth, old @service.table)
  }

  claim if input is :give(:mirror) and old @service.phase is :plating {
    @service.phase is :plating
      and @service.dish == after_mirror(old @service.dish)
      and @too_scarce == refusal_of_mirror(old @service.dish)
  }

  // The chef's dish stays the chef's, until it's swapped for another.
  claim if old @service.is_chefs
      and input is not (:give(:fresh_plate) | :plate_again(_) | :undo | :redo) {
    @service.is_chefs
  }

  // The design is kept when the player changes it, or sends it out. A stroke counts at its end.
  claim if input is :give(:fresh_plate)
      or (input is :give(:send_out) and old @service.phase is :plating)
      or (input is (:undo | :redo | :plate_again(_) | :give(:mirror))
        and @design() != (old self).design())
      or @service.warmth != old @service.warmth
      or @service.table != old @service.table
      or (input is (:give(:take_order(_)) | :plate_again(_)) and old @service.phase is not :plating)
      or ((old self).has_stroke_to_keep() and @service.stroke is none) {
    @to_keep == @design()
  }

  claim if (old self).has_special_to_keep() and @chef is none { @to_keep is not none }

  // Someone who's only looking, or picking up a utensil, never loses the design that's kept.
  claim if not (old self).has_stroke_to_keep()
      and not (old self).has_special_to_keep()
      and match input {
        :give(:fresh_plate) => false
        :give(:send_out) => old @service.phase is not :plating
        :give(:mirror) => @design() == (old self).design()
        :give(:pick_warmth(_)) => @service.warmth == old @service.warmth
        :give(:pick_line(_)) => @service.table == old @service.table
        :give(:take_order(table)) => old @service.phase is :plating and table == old @service.table
        :plate_again(entry) =>
          old @service.phase is :plating and entry.design == (old self).design()
        :undo => not old @history.can_undo()
        :redo => not old @history.can_redo()
        else => true
      } {
    identical(@to_keep, old @to_keep)
  }

  claim never panics

  // A pointer that's only passing over doesn't interrupt the chef.
  is_passing = input is :give(:point(_) | :leave | :lift)
  if is_passing and @chef is not none { return }
  if not is_passing { @too_scarce = none }

  if @is_kept_before(input) { @keep() }
  (had_stroke, table, was_plating) = (@has_stroke_to_keep(), @service.table, @is_plating())
  is_step = @carry_out(input)
  effect = Effect {
    is_step,
    ends_stroke: had_stroke and @service.stroke is none,
    changes_table: @service.table != table,
    moves_dish: @is_plating() != was_plating,
  }

  if is_kept_after(input, effect) { @keep() }
}

pub fn Game.tick(edit self) {
  claim if old @chef is none
      and old @service.phase is :plating
      and old @service.stroke is none
      and (is_at_rest(old @service.dish, level, old @service.warmth)
        or has_settled(old @service.dish, level, old @service.warmth)) {
    identical(@service.dish, old @service.dish)
  }

  // Time alone takes no undo step.
  claim if old @chef is none and old @service.stroke is none { identical(@history, old @history) }

  // Nor does it keep anything, but for a special that was asked for, as the chef finishes it.
  claim identical(@to_keep, old @to_keep) or (old @chef?.works_on == false and @chef is none)
  claim if old @chef?.works_on == false and @chef is none { @to_keep is not none }

  // That leaves out the count of ticks, which would take billions of years to overflow.
  claim never panics except [Service.tick]

  if edit @chef is some(chef) { chef.work(edit @service) }
  if @chef?.is_done() == true {
    @keep()
    @dismiss_chef()
  }

  if not @is_stroke_idle() {
    @service.tick()
    return
  }

  // Sauce also runs and soaks by itself, so compare with what it would have done if left alone.
  before = @design()
  @service.tick()
  if @service.dish != after_tick(before.dish, level, before.warmth, @service.ticks) {
    @record_step(before)
  }
}

fn Game.design(self) -> Design { @service.design() }

fn Game.is_plating(self) -> Bool { @service.phase is :plating }

fn Game.dismiss_chef(edit self) {
  if @chef.take() is not none { @service.obey(:leave) }
}

// ## When a design is kept

// `handle` asks these two rules, before an input and after it. The only other time is in `tick`, as
// the chef finishes a special.

// A special or a stroke that an input cuts short is kept as far as it had got.
fn Game.is_kept_before(self, input: Input) -> Bool {
  @has_special_to_keep() or (@has_stroke_to_keep() and input is (:ask_chef(_) | :give(:press(_))))
}

fn is_kept_after(input: Input, effect: Effect) -> Bool {
  effect.ends_stroke or match input {
    :give(:fresh_plate) => true
    :give(:send_out) => effect.moves_dish
    :give(:pick_line(_)) => effect.changes_table
    :give(:pick_warmth(_) | :mirror) | :undo | :redo => effect.is_step
    :give(:take_order(_)) | :plate_again(_) =>
      effect.is_step or effect.changes_table or effect.moves_dish
    else => false
  }
}

// What an input did. It `is_step` if it took an undo step, or went back or forward by one. It
// `ends_stroke` only if that stroke had changed the design, and it `moves_dish` if the dish left
// the kitchen or came back.
data Effect { is_step: Bool, ends_stroke: Bool, changes_table: Bool, moves_dish: Bool }

// The player has a utensil down, which has changed the design.
fn Game.has_stroke_to_keep(self) -> Bool {
  @chef is none and @service.stroke is not none and @stroke_has_step
}

fn Game.has_special_to_keep(self) -> Bool { @chef?.has_begun_request() == true }

fn Game.keep(edit self) { @to_keep = @design() }

pub fn Game.take_design_to_keep(edit self) -> Design? { @to_keep.take() }

// ## Undo steps

// Does what an input asks, and returns whether that was a step.
fn Game.carry_out(edit self, input: Input) -> Bool {
  if input is not :ask_chef(_) { @dismiss_chef() }
  match input {
    :give(command) => @obey_player(command)
    :plate_again(entry) => {
      before = @design()
      @service.restore(entry.design)
      @record_any_change(before)
    }
    :ask_chef(recipe) => {
      @record_step(@design())
      @chef = Chef(recipe)
      true
    }
    :take_over => false
    :undo | :redo => {
      if not @is_plating() { return false }
      var design = @design()
      is_step = if input is :undo { @history.undo(edit design) } else { @history.redo(edit design) }
      @service.restore(Design { ..design, table: @service.table })
      is_step
    }
  }
}

fn Game.obey_player(edit self, command: Command) -> Bool {
  // The pointer moves on most frames, so this spares a copy of the dish wherever it can.
  if command is :point(_) and not @is_stroke_idle() {
    @service.obey(command)
    return false
  }

  if command is :press(_) { @stroke_has_step = false }
  before = @design()
  if @service.obey(command) is some(sauce) { @too_scarce = sauce }
  @record_any_change(before)
}

// The player has a utensil down, which has made no difference so far.
fn Game.is_stroke_idle(self) -> Bool {
  @chef is none and @service.stroke is not none and not @stroke_has_step
}

// Returns whether there was one.
fn Game.record_any_change(edit self, take before: Design) -> Bool {
  if @design().is_same_plate(before) { return false }
  @record_step(before)
  true
}

// A stroke that's under way shares the step, even if that's for a change of warmth.
fn Game.record_step(edit self, take before: Design) {
  @history.record(before)
  @stroke_has_step = @service.stroke is not none
}

// ## For the proofs

// One undo brings back exactly the design that a mirror replaced.
pub proof fn undo_takes_back_mirror(game: Game) {
  spec after = after_input(game, :give(:mirror))
  claim after.design() == game.design() or after_input(after, :undo).design() == game.design()
}

// A claim can't make a call that edits, so it calls these.
fn after_input(take game: Game, input: Input) -> Game {
  game.handle(input)
  game
}

fn after_recording(take history: History<Design>, take before: Design) -> History<Design> {
  history.record(before)
  history
}

fn after_undoing(take history: History<Design>, take design: Design) -> Design {
  history.undo(edit design)
  design
}
