// One dinner service: the dish, the hand that plates it, and what the player can tell them to do.
import ./brush { Point }
import ./dish { Dish }
import ./flow { level }
import ./heat { Warmth }
import ./physics { pass_tick }
import ./sauces { Sauce }
import ./stroke { Stroke, Tool }

pub type Command = pick_tool(Tool) | pick_sauce(Sauce) | point(Point) | press | lift

pub type Service {
  pub readonly dish: Dish = Dish(),
  pub readonly tool: Tool = :swoosh,
  pub readonly sauce: Sauce = :carrot,
  pub readonly warmth: Warmth = :cold,
  pub readonly hand: Point? = none,
  pub readonly stroke: Stroke? = none,
  pub readonly ticks: Int = 0,
}

pub fn Service.new() -> Service { Service {} }

pub fn Service.obey(edit self, command: Command) {
  match command {
    :pick_tool(tool) => @tool = tool
    :pick_sauce(sauce) => @sauce = sauce
    :point(at) => {
      @hand = at
      if edit @stroke is some(stroke) { stroke.drag(edit @dish, at) }
    }
    :press => if @hand is some(at) { @stroke = Stroke.begin(edit @dish, @tool, @sauce, at) }
    :lift => @stroke = none
  }
}

pub fn Service.tick(edit self) {
  if edit @stroke is some(stroke) { stroke.dwell(edit @dish) }
  pass_tick(edit @dish, level, @warmth, @ticks)
  @ticks += 1
}
