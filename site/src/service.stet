// One dinner service: a dish is plated, rides to the table and is judged.
import ./brush { Point }
import ./dish { Dish }
import ./flow { Tilt, level }
import ./heat { Warmth }
import ./physics { is_at_rest, pass_tick }
import ./railway { Line }
import ./sauces { Sauce }
import ./stroke { Stroke, Tool }
import ./verdict { Verdict, judge, order_on }

pub type Phase = plating | riding(tick: Int) | delivered(Verdict)

pub type Command =
  | pick_tool(Tool)
  | pick_sauce(Sauce)
  | pick_warmth(Warmth)
  | pick_line(Line)
  | point(Point)
  | leave
  | press(Point)
  | lift
  | send_out
  | take_back
  | fresh_plate

// `sent` is the dish as it last left the kitchen.
pub type Service {
  pub readonly dish: Dish = Dish(),
  pub readonly sent: Dish = Dish(),
  pub readonly phase: Phase = :plating,
  pub readonly line: Line = :meadow,
  pub readonly warmth: Warmth = :cold,
  pub readonly tool: Tool = :swoosh,
  pub readonly sauce: Sauce = :carrot,
  pub readonly hand: Point? = none,
  pub readonly stroke: Stroke? = none,
  pub readonly ticks: Int = 0,
}

pub fn Service.new() -> Service { Service {} }

pub fn Service.obey(edit self, command: Command) {
  // What's shown as having left the kitchen really did, and nobody can touch it up on the way.
  claim if old @phase is :plating and command is :send_out {
    @phase == :riding(0) and identical(@sent, old @dish) and identical(@dish, old @dish)
  }

  claim if old @phase is not :plating and @phase is not :plating { identical(self, old self) }

  match command {
    :take_back if @phase is not :plating => @start_from(@sent)
    :fresh_plate => @start_from(Dish())
    else => if @phase is :plating { @plate(command) }
  }
}

pub fn Service.start_from(edit self, take dish: Dish) {
  (@dish, @phase, @stroke) = (dish, :plating, none)
}

fn Service.plate(edit self, command: Command) {
  match command {
    :pick_tool(tool) => @tool = tool
    :pick_sauce(sauce) => @sauce = sauce
    :pick_warmth(warmth) => @warmth = warmth
    :pick_line(line) => @line = line
    :point(at) => {
      @hand = at
      if edit @stroke is some(stroke) { stroke.drag(edit @dish, at) }
    }
    :press(at) => (@hand, @stroke) = (at, Stroke.begin(edit @dish, @tool, @sauce, at))
    :lift => @stroke = none
    :leave => (@stroke, @hand) = (none, none)
    :send_out => (@sent, @phase, @stroke, @hand) = (@dish, :riding(0), none, none)
    :take_back | :fresh_plate => {}
  }
}

pub fn Service.tilt(self) -> Tilt {
  if @phase is :riding(tick) { @line.tilt_at(tick) } else { @stroke?.tilt() else level }
}

pub fn Service.tick(edit self) {
  claim identical(@sent, old @sent)
  claim if old @phase is :plating
      and old @stroke is none
      and is_at_rest(old @dish, level, @warmth) {
    identical(@dish, old @dish)
  }

  @ticks += 1

  // A delivered dish is held still, so that it matches its verdict.
  if @phase is :delivered(_) { return }
  if edit @stroke is some(stroke) { stroke.dwell(edit @dish) }
  tilt = @tilt()
  pass_tick(edit @dish, tilt, @warmth, @ticks)
  if @phase is :riding(tick) {
    @phase = if tick < @line.ticks() { :riding(tick + 1) } else { :delivered(@judge()) }
  }
}

fn Service.judge(self) -> Verdict { judge(@sent, @dish, @warmth, order_on(@line)) }
