// A press that closes a sheet or a menu reaches nothing that lay beneath, even if it's doubled.
// This hears every press on the page, so no sheet or button has to see to that itself.
import browser
import page
import vectors { Vec2, vec2 }

// The second half of even a slow double click comes this soon after the first, and this near to it.
const most_ms_apart = 900.0
const most_pixels_apart = 48.0

// The last press that was made with a sheet or a menu open. Its time is the event's own, since a
// busy page may hear of it late.
data Closing { time: F64, place: Vec2<F64>? }

var closing: Closing? = none
var is_line_menu_open = false
var is_press_spent = false

fn is_covered() -> Bool { page.exists("dialog, [role=menu]") }

fn place_of(event: PointerEvent) -> Vec2<F64> { vec2(event.client_x, event.client_y) }

// Whether a press that's beginning belongs to closing something, and so should do nothing else.
pub fn is_spent(event: PointerEvent) -> Bool {
  if @is_line_menu_open { return true }
  first = @closing else return false
  place = place_of(event)
  not is_covered()
    and event.time_stamp - first.time <= most_ms_apart
    and (place - (first.place else place)).length() <= most_pixels_apart
}

fn note_press(event: PointerEvent) {
  @closing = Closing { time: event.time_stamp, place: place_of(event) }
}

pub fn pointer_down(event: PointerEvent) {
  @is_press_spent = is_spent(event)
  if is_covered() or @is_line_menu_open { note_press(event) }
  @is_line_menu_open = false
}

pub fn pointer_up(event: PointerEvent) {
  if is_covered() { note_press(event) }
}

// These come before any control's own handlers.
pub fn listen() {
  window.on_mousedown(event => stop_if_spent(event), capture: true)
  window.on_click(event => stop_if_spent(event), capture: true)
  window.on_pointermove(event => find_place(vec2(event.client_x, event.client_y)), capture: true)
  window.on_keyup(_ => key_up(), capture: true)
}

// A click that comes from a key has a count of 0.
fn stop_if_spent(event: MouseEvent) {
  if @is_press_spent and event.detail > 0 {
    event.stop_propagation()
    event.prevent_default()
  }
}

// ## The menu of lines

// With `:is`, a browser that doesn't know `:open` finds nothing, where it would otherwise throw.
fn has_open_select() -> Bool { page.exists("select:is(:open)") }

// It's the browser's own menu. The page isn't told when it closes, and hears no press inside it.
// A press outside it arrives once it has already closed.
task watch_line_menu {
  loop {
    now = await Window.next_frame()
    @is_line_menu_open = has_open_select()
    if @is_line_menu_open { @closing = Closing { time: now, place: none } }
  }
}

// Until the pointer stirs, it could be anywhere.
fn find_place(place: Vec2<F64>) {
  if edit @closing is some(first) and first.place is none { first.place = place }
}

// Whoever closed the menu by a key isn't in the middle of a double click.
fn key_up() {
  @is_line_menu_open = has_open_select()
  if @closing is some(first) and first.place is none { @closing = none }
}
