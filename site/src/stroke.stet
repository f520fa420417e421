// One use of a utensil, from when it touches the plate until it lifts.
import ./brush { Point, leaves_cloth_alone, serves_only, takes_nothing_from_cloth }
import ./dish { Dish }
import ./flow { Tilt, lean, level }
import ./grid { plate_radius }
import ./sauces { Sauce }

pub table Tool | label: Str | hint: Str {
  spoon        | "Spoon"    | "Hold to heap or pour, and drag to lay a wall."
  swoosh       | "Swoosh"   | "Press a dollop down and sweep it out into a tail."
  dot          | "Dot"      | "Tap for a dot, hold for a larger one, or drag for a row."
  skewer       | "Skewer"   | "Draw it through dots and pools to feather them."
  scoop        | "Scoop"    | "Take sauce off the plate and back to its spoon."
  tip          | "Tip"      | "Press near an edge to tip the plate, and try your design."
}

// These are in cells.
const wall_radius = 4.6
const dollop_radius = 10.5
const dot_radius = 3.3
const dot_spacing = 10.0
const scoop_radius = 6.5

// `length` is how many cells it has traveled, and `rest` is how many ticks it has since stood
// still.
pub type Stroke {
  pub readonly tool: Tool,
  pub readonly sauce: Sauce,
  pub readonly at: Point,
  length: F64 = 0.0,
  rest: F64 = 0.0,
}

pub fn Stroke.begin(edit dish: Dish, tool: Tool, sauce: Sauce, at: Point) -> Stroke {
  claim leaves_cloth_alone(old dish, dish) and serves_only(sauce, old dish, dish)

  if tool == :swoosh and brush.is_bare(dish, at) { brush.heap(edit dish, sauce, at, dollop_radius) }

  var stroke = Stroke { tool, sauce, at }
  stroke.dwell(edit dish)
  stroke
}

// Call this on each tick. A heap grows for as long as the utensil stands over it.
pub fn Stroke.dwell(edit self, edit dish: Dish) {
  claim leaves_cloth_alone(old dish, dish) and serves_only(old @sauce, old dish, dish)

  growth = 1.0 - (-max(@rest - 6.0, 0.0) / 45.0).exp()
  @rest += 1.0
  match @tool {
    :spoon => brush.heap(edit dish, @sauce, @at, wall_radius + growth * 7.0)
    :dot if @length < 3.0 => brush.heap(edit dish, @sauce, @at, dot_radius + growth * 3.5)
    :scoop => brush.scoop(edit dish, @at, scoop_radius)
    else => {}
  }
}

// Goes toward a place a cell at a time, so that a quick flick leaves no gaps.
pub fn Stroke.drag(edit self, edit dish: Dish, to: Point) {
  // A swoosh or a skewer can push sauce over the rim, but nothing can fetch it back.
  claim takes_nothing_from_cloth(old dish, dish)
  claim old @tool is (:swoosh | :skewer) or leaves_cloth_alone(old dish, dish)
  claim serves_only(old @sauce, old dish, dish)

  heading = (to - @at).normalize() else return
  for _ in 0..(to - @at).length().to_int_clamped(0, 1000) {
    @at += heading
    @length += 1.0
    @rest = 0.0
    @touch(edit dish, heading)
  }
}

fn Stroke.touch(self, edit dish: Dish, heading: Point) {
  match @tool {
    :spoon => brush.heap(edit dish, @sauce, @at, wall_radius)
    :swoosh => brush.smear(edit dish, @at, heading, swoosh_radius(@length))
    :dot => if @length % dot_spacing == 0.0 { brush.heap(edit dish, @sauce, @at, dot_radius) }
    :skewer => brush.comb(edit dish, @at, heading)
    :scoop => brush.scoop(edit dish, @at, scoop_radius)
    :tip => {}
  }
}

// Tipping the plate by its rim is about as steep as the wildest bend.
pub fn Stroke.tilt(self) -> Tilt {
  if @tool != :tip { return level }
  downhill = @at * (5.5 * plate_radius / max(@at.length(), plate_radius))
  Tilt { x: lean(downhill.x), y: lean(downhill.y) }
}

// The wrist turns as it sweeps, until only the spoon's tip is touching.
fn swoosh_radius(length: F64) -> F64 { max(9.0 - length * 0.08, 2.0) }
