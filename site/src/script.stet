// A recipe is written as the commands that a player would give, with a pause wherever a tick goes
// by. So the chef has the same utensils as the player, and keeps the same rules.
import vectors { vec2 }
import ./brush { Point }
import ./sauces { Sauce }
import ./service { Command }
import ./stroke { Tool }

pub type Cue = give(Command) | pause

pub type Script { pub readonly cues: List<Cue> = [], hand: Point = vec2(30.0, 50.0) }

// How many cells the hand covers in a tick, on the plate and above it.
const drawing_pace = 1.5
const reaching_pace = 3.0

pub fn Script.new() -> Script { Script {} }

pub fn Script.give(edit self, command: Command) { @cues.push(:give(command)) }

pub fn Script.wait(edit self, ticks: Size) { @cues.grow_by(ticks, :pause) }

pub fn Script.pick_up(edit self, tool: Tool, sauce: Sauce) {
  @give(:pick_tool(tool))
  @give(:pick_sauce(sauce))
  @wait(10)
}

// Presses at one place, and holds still there.
pub fn Script.dab(edit self, at: Point, ticks: Size = 4) { @draw([at], hold: ticks) }

pub fn Script.draw(edit self, path: [Point], hold: Size = 0) {
  start = path.first() else return
  @move_to(start, reaching_pace)
  @give(:press(start))
  @wait(hold)
  for point in path[1..] { @move_to(point, drawing_pace) }
  @give(:lift)
}

fn Script.move_to(edit self, goal: Point, pace: F64) {
  (start, ticks) = (@hand, ((goal - @hand).length() / pace).round().to_int_clamped(1, 200))
  for tick in 1..=ticks {
    @give(:point(start.mix(goal, F64(tick) / F64(ticks))))
    @wait(1)
  }

  @hand = goal
}

// A place by its distance from the middle of the plate, and its degrees clockwise from the right.
pub fn polar(radius: F64, degrees: F64) -> Point {
  vec2(degrees.to_radians().cos(), degrees.to_radians().sin()) * radius
}

// A curve around the middle of the plate, whose radius may change on the way.
pub fn arc(radius: F64, from: F64, to: F64, end_radius: F64? = none) -> List<Point> {
  steps = ((to - from).abs().to_radians() * radius / drawing_pace).to_int_clamped(1, 500)
  List.filled_by(steps + 1, step => {
    progress = F64(step) / F64(steps)
    polar(radius + ((end_radius else radius) - radius) * progress, from + (to - from) * progress)
  })
}
