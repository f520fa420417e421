// The player's hand, which a pointer or the keyboard can move and press.
import vectors { vec2 }
import ./brush { Point }
import ./grid { Direction, plate_radius }
import ./measure
import ./service { Command }
import ./session { tell }

// There's one utensil, so while a finger or the space bar holds it down, the others are ignored.
type Holder = pointer(id: Int) | keyboard

var holder: Holder? = none
var place: Point = vec2(0.0, 0.0)
var arrows: List<Direction> = []

fn is_free_for(who: Holder) -> Bool { (@holder else who) == who }

fn press(who: Holder, at: Point) {
  if not is_free_for(who) { return }
  (@holder, @place) = (who, at)
  tell(:press(at))
}

fn point(who: Holder, at: Point) {
  if not is_free_for(who) { return }
  @place = at
  tell(:point(at))
}

fn let_go(who: Holder, command: Command) {
  if not is_free_for(who) { return }
  @holder = none
  tell(command)
}

// ## The pointer

pub fn pointer_down(event: PointerEvent) {
  if event.button == 0 and measure.on_plate(event) is some(at) { press(:pointer(event.id), at) }
}

pub fn pointer_move(event: PointerEvent) {
  if measure.on_plate(event) is some(at) { point(:pointer(event.id), at) }
}

pub fn pointer_up(event: PointerEvent) { let_go(:pointer(event.id), :lift) }

pub fn pointer_gone(event: PointerEvent) { let_go(:pointer(event.id), :leave) }

// ## The keyboard

// The arrows go just past the rim, so that a swoosh can run off the edge.
const reach = plate_radius + 5.0
const time_per_cell = 33ms

table arrow_for(key: Str) -> Direction? {
  "ArrowLeft"  => :left
  "ArrowRight" => :right
  "ArrowUp"    => :up
  "ArrowDown"  => :down
  else         => none
}

pub fn key_down(event: KeyEvent) {
  if event.ctrl or event.alt or event.meta { return }
  if event.key == " " {
    event.prevent_default()
    if not event.repeat { press(:keyboard, @place) }
  } else if arrow_for(event.key) is some(arrow) {
    event.prevent_default()
    session.send(:take_over)
    if not @arrows.has(arrow) { @arrows.push(arrow) }
  }
}

pub fn key_up(event: KeyEvent) {
  if event.key == " " { let_go(:keyboard, :lift) }
  @arrows.retain(arrow => arrow_for(event.key) != arrow)
}

// A key that's let go after the focus has left is never reported.
pub fn focus_gone() {
  @arrows.clear()
  let_go(:keyboard, :leave)
}

task follow_arrows {
  run while not @arrows.is_empty()

  loop {
    heading = vec2(F64(@arrows.sum(arrow => arrow.dx)), F64(@arrows.sum(arrow => arrow.dy)))
    next = @place + heading.normalize_or_zero()
    point(:keyboard, next * (reach / max(next.length(), reach)))
    await sleep(time_per_cell)
  }
}
