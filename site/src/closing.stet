// A press that closes a sheet or a menu reaches nothing that lay beneath, even if it's doubled.
// Such a press is *spent*. Each press is judged once, by `admit`, and its events come in this
// order:
// 1. pointerdown. The page passes each one to `admit`. Only the canvas acts this early, and it does
//    so only if the press is admitted.
// 2. mousedown and click, on which every other control acts. `listen` hears these first, and stops
//    those of a press that wasn't admitted.
import browser
import page
import vectors { Vec2, vec2 }

// The second half of even a slow double click comes this soon after the first, and this near to it.
const most_ms_apart = 900.0
const most_pixels_apart = 48.0

// The page hears no press inside the menu of lines, so one that was made there could be anywhere.
type Place = at(Vec2<F64>) | in_line_menu

// The last press that was made with a sheet or a menu open. Its time is the event's own, since a
// busy page may hear of it late.
data FirstHalf { time: F64, place: Place }

var first_half: FirstHalf? = none
var is_line_menu_open = false
var is_press_spent = false

// Returns whether a press that's beginning counts. It goes no further up the page, so that a press
// on the canvas isn't judged again, as its own second half.
pub fn admit(event: PointerEvent) -> ignorable Bool {
  event.stop_propagation()
  @is_press_spent = @is_line_menu_open or is_second_half(event)
  if is_covered() or @is_line_menu_open { note_first_half(event) }
  @is_line_menu_open = false
  not @is_press_spent
}

// The time to a second half runs from when the first is let go.
pub fn pointer_up(event: PointerEvent) {
  if is_covered() { note_first_half(event) }
}

// A sheet or the menu of specials is open. It takes the press that closes it, and stays until the
// click, so nothing beneath hears that press.
fn is_covered() -> Bool { page.exists("dialog, [role=menu]") }

fn place_of(event: PointerEvent) -> Vec2<F64> { vec2(event.client_x, event.client_y) }

fn note_first_half(event: PointerEvent) {
  @first_half = FirstHalf { time: event.time_stamp, place: :at(place_of(event)) }
}

fn is_second_half(event: PointerEvent) -> Bool {
  first = @first_half else return false
  is_near = match first.place {
    :at(place) => (place_of(event) - place).length() <= most_pixels_apart
    :in_line_menu => true
  }

  is_near and event.time_stamp - first.time <= most_ms_apart and not is_covered()
}

// The window hears these before any control does. It can't do `admit`'s job too, since in a page
// test its events' times aren't on the test's clock.
pub fn listen() {
  window.on_mousedown(event => stop_if_spent(event), capture: true)
  window.on_click(event => stop_if_spent(event), capture: true)
  window.on_pointermove(event => find_place(vec2(event.client_x, event.client_y)), capture: true)
  window.on_keyup(_ => key_up(), capture: true)
}

// A click that comes from a key has a count of 0, and is no part of the last press.
fn stop_if_spent(event: MouseEvent) {
  if @is_press_spent and event.detail > 0 {
    event.stop_propagation()
    event.prevent_default()
  }
}

// ## The menu of lines

// With `:is`, a browser that doesn't know `:open` finds nothing, where it would otherwise throw.
fn has_open_select() -> Bool { page.exists("select:is(:open)") }

// It's the browser's own menu, and the page isn't told when it closes. So any frame on which it's
// open may be that of a first half. A press outside it arrives once it has closed, but before the
// next frame.
task watch_line_menu {
  loop {
    now = await Window.next_frame()
    @is_line_menu_open = has_open_select()
    if @is_line_menu_open { @first_half = FirstHalf { time: now, place: :in_line_menu } }
  }
}

// The pointer's first move after the menu has closed shows where the line was picked.
fn find_place(place: Vec2<F64>) {
  if edit @first_half is some(first) and first.place is :in_line_menu { first.place = :at(place) }
}

// Whoever closed the menu by a key isn't in the middle of a double click.
fn key_up() {
  @is_line_menu_open = has_open_select()
  if @first_half?.place is some(:in_line_menu) { @first_half = none }
}
