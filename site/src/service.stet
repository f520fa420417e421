// One dinner service: a dish is plated, rides to the table and is judged.
import ./brush { Point, serves_only, takes_nothing_from_cloth }
import ./design { Design }
import ./dish { Dish }
import ./flow { Tilt, level }
import ./grid { Cell }
import ./heat { Warmth }
import ./mirror { after_mirror, mirrored }
import ./orders { Table, first_table, line_of, order_at }
import ./physics {
  after_tick, has_settled, is_at_rest, pass_tick, spares_what_holds, warms_what_holds,
}
import ./railway { Line }
import ./sauces { Sauce, portion }
import ./stroke { Stroke, Tool }
import ./verdict { Verdict, judge }

pub type Phase = plating | riding(tick: Int) | delivered(Verdict)

pub type Command =
  | pick_tool(Tool)
  | pick_sauce(Sauce)
  | pick_warmth(Warmth)
  | pick_line(Line)
  | take_order(Table)
  | point(Point)
  | leave
  | press(Point)
  | lift
  | mirror
  | send_out
  | take_back
  | fresh_plate

// `sent` is the dish as it last left the kitchen, and `is_chefs` says that the chef began it.
pub type Service {
  pub readonly dish: Dish = Dish(),
  pub readonly sent: Dish = Dish(),
  pub readonly is_chefs: Bool = false,
  pub readonly phase: Phase = :plating,
  pub readonly table: Table = 1,
  pub readonly warmth: Warmth = :cold,
  pub readonly tool: Tool = :swoosh,
  pub readonly sauce: Sauce = :carrot,
  pub readonly hand: Point? = none,
  pub readonly stroke: Stroke? = none,
  pub readonly ticks: Int = 0,
}
  // No utensil goes along on the ride.
  claim @phase is :plating or @stroke is none

  // The utensil and the sauce that are shown as picked are the ones at work.
  claim if @stroke is some(stroke) { stroke.tool == @tool and stroke.sauce == @sauce }

  // The verdict is always that on the two plates that are shown, for this table's passenger.
  claim if @phase is :delivered(verdict) {
    verdict == judge(@sent, @dish, @warmth, order_at(@table))
  }

pub fn Service.new() -> Service { Service {} }

// A dish that has left the kitchen counts as it was plated, and not as the ride has left it.
pub fn Service.design(self) -> Design {
  dish = if @phase is :plating { @dish } else { @sent }
  Design { dish, warmth: @warmth, table: @table, is_chefs: @is_chefs }
}

// Puts a design in the kitchen, in place of whatever was there or on its way.
pub fn Service.restore(edit self, take design: Design) {
  Design { dish, warmth, table, is_chefs } = take design
  @start_from(dish, is_chefs)
  (@warmth, @table) = (warmth, table)
}

pub fn Service.line(self) -> Line { line_of(@table) }

// If a mirror is refused, this returns the sauce that there's too little of.
pub fn Service.obey(edit self, command: Command) -> ignorable Sauce? {
  // What's shown as having left the kitchen really did, and nobody can touch it up on the way.
  claim if old @phase is :plating and command is :send_out {
    @phase == :riding(0) and identical(@sent, old @dish) and identical(@dish, old @dish)
  }

  claim if old @phase is not :plating and @phase is not :plating { identical(self, old self) }
  claim (old @phase is :plating and command is :send_out) or identical(@sent, old @sent)

  // It rides to the table and at the warmth that were last picked.
  claim @table == match command {
    :take_order(table) => table
    :pick_line(line) if old @phase is :plating and line != line_of(old @table) => first_table(line)
    else => old @table
  }

  claim @warmth
    == if old @phase is :plating and command is :pick_warmth(warmth) { warmth } else { old @warmth }

  // However the chef's dish is touched up, only a fresh plate makes it the player's.
  claim @is_chefs == (old @is_chefs and command is not :fresh_plate)

  // Short of starting again, nothing that the player does cleans the cloth.
  claim command is (:take_back | :fresh_plate)
    or (command is :take_order(_) and old @phase is not :plating)
    or takes_nothing_from_cloth(old @dish, @dish)

  // A utensil serves only the sauce that's picked, and one that's let go does no more.
  claim command is (:take_back | :mirror)
    or (command is :take_order(_) and old @phase is not :plating)
    or serves_only(old @sauce, old @dish, @dish)
  claim if command is (:lift | :leave | :mirror) { @stroke is none }

  // Only these change the dish. A hand that's just passing over doesn't.
  claim match command {
    :press(_) => old @phase is :plating or identical(@dish, old @dish)
    :point(_) => old @stroke is not none or identical(@dish, old @dish)
    :mirror if old @phase is :plating => @dish == after_mirror(old @dish)
    :take_back | :take_order(_) => @phase is :plating
      and identical(@dish, if old @phase is :plating { old @dish } else { old @sent })
    :fresh_plate => @phase is :plating
      and (every sauce: Sauce, cell: Cell {
        @dish.on_spoon(sauce) == portion and @dish.amount(sauce, cell) == 0
      })
    else => identical(@dish, old @dish)
  }

  match command {
    :take_back => @take_back()
    :take_order(table) => {
      @take_back()
      @table = table
    }
    :fresh_plate => @start_from(Dish(), false)
    :mirror if @phase is :plating => return @mirror()
    else => if @phase is :plating { @plate(command) }
  }

  none
}

// A plate that the chef has only cleared is still anyone's.
pub fn Service.obey_chef(edit self, command: Command) {
  claim @is_chefs or @is_untouched()

  @obey(command)
  if not @is_untouched() { @is_chefs = true }
}

pub fn Service.is_untouched(self) -> Bool { @stroke is none and @dish.is_bare() }

fn Service.take_back(edit self) {
  if @phase is not :plating { @start_from(@sent, @is_chefs) }
}

fn Service.start_from(edit self, take dish: Dish, is_chefs: Bool) {
  (@dish, @is_chefs, @phase, @stroke) = (dish, is_chefs, :plating, none)
}

fn Service.plate(edit self, command: Command) {
  proved require @phase is :plating

  match command {
    :pick_tool(tool) => if tool != @tool { (@tool, @stroke) = (tool, none) }
    :pick_sauce(sauce) => if sauce != @sauce { (@sauce, @stroke) = (sauce, none) }
    :pick_warmth(warmth) => @warmth = warmth
    :pick_line(line) => if line != @line() { @table = first_table(line) }
    :point(at) => {
      @hand = at
      if edit @stroke is some(stroke) { stroke.drag(edit @dish, at) }
    }
    :press(at) => (@hand, @stroke) = (at, Stroke.begin(edit @dish, @tool, @sauce, at))
    :lift => @stroke = none
    :leave => (@stroke, @hand) = (none, none)
    :send_out => (@sent, @phase, @stroke, @hand) = (@dish, :riding(0), none, none)
    :take_order(_) | :take_back | :fresh_plate | :mirror => {}
  }
}

fn Service.mirror(edit self) -> Sauce? {
  proved require @phase is :plating

  @stroke = none
  match mirrored(@dish) {
    :done(dish) => @dish = dish
    :too_scarce(sauce) => return sauce
  }

  none
}

pub fn Service.tilt(self) -> Tilt {
  if @phase is :riding(tick) { @line().tilt_at(tick) } else { @stroke?.tilt() else level }
}

pub fn Service.tick(edit self) {
  claim identical(@sent, old @sent) and @table == old @table and @warmth == old @warmth
  claim @is_chefs == old @is_chefs and @ticks == old @ticks + 1
  claim serves_only(old @sauce, old @dish, @dish)

  // In the kitchen and on the ride alike, time passes at the plate's own warmth.
  spec tilt_now = match old @phase {
    :riding(tick) => line_of(old @table).tilt_at(tick)
    else => (old @stroke)?.tilt() else level
  }

  claim identical(@dish, match old @phase {
    :plating => after_tick(after_dwelling(old @dish, old @stroke), tilt_now, @warmth, @ticks)
    :riding(_) => after_tick(old @dish, tilt_now, @warmth, @ticks)
    :delivered(_) => old @dish
  })

  claim if old @phase is not :delivered(_) and old @stroke is none {
    spares_what_holds(old @dish, @dish, tilt_now)
      and (@ticks % 6 != 0 or warms_what_holds(old @dish, @dish, tilt_now, @warmth))
  }

  // A ride goes through every tick of its line, and then ends.
  claim match old @phase {
    :riding(tick) if tick < @line().ticks() => @phase == :riding(tick + 1)
    :riding(_) => @phase is :delivered(_)
    else => @phase == old @phase
  }

  claim if old @phase is :plating
      and old @stroke is none
      and (is_at_rest(old @dish, level, @warmth) or has_settled(old @dish, level, @warmth)) {
    identical(@dish, old @dish)
  }

  @ticks += 1

  // A delivered dish is held still, so that it matches its verdict.
  if @phase is :delivered(_) { return }
  if edit @stroke is some(stroke) { stroke.dwell(edit @dish) }
  tilt = @tilt()
  pass_tick(edit @dish, tilt, @warmth, @ticks)
  if @phase is :riding(tick) {
    @phase = if tick < @line().ticks() { :riding(tick + 1) } else { :delivered(@judge()) }
  }
}

fn Service.judge(self) -> Verdict { judge(@sent, @dish, @warmth, order_at(@table)) }

// A claim can't make a call that edits, so it calls this.
fn after_dwelling(take dish: Dish, take stroke: Stroke?) -> Dish {
  if edit stroke is some(held) { held.dwell(edit dish) }
  dish
}
