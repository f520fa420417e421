// A press that closes a sheet or a menu, and the second half of a double click or tap that does.
import test_tabs { BoundingBox, BrowserTab, css, wait }
import ../book { entry_with_design }
import ../design { Design }
import ../helpers { dot_of_beet }
import ./tabs {
  Pointer, is_chef_plating, open_page, place, point_at, store_entry, stored_design, table_in,
  tap_dot, wait_for_frame,
}

with test_tabs

// This also picks the swoosh, with carrot, so that any press on the plate shows.
fn clear_plate(tab: BrowserTab) {
  for key in ["f", "1", "w"] { tab.press(key) }
}

fn middle_of(box: BoundingBox) -> (F64, F64) { (box.x + box.width / 2.0, box.y + box.height / 2.0) }

// This presses whatever is at that place in the window.
fn press_at(tab: BrowserTab, pointer: Pointer, at: (F64, F64)) {
  top = css(if tab.count(css("dialog")) > 0 { "dialog" } else { "html" })
  box = tab.bounding_box(top)
  if pointer == :finger {
    tab.finger_down(top, at.0 - box.x, at.1 - box.y)
    tab.finger_up()
  } else {
    tab.point_at(top, at.0 - box.x, at.1 - box.y)
    tab.pointer_down()
    tab.pointer_up()
  }
}

fn double_press(tab: BrowserTab, pointer: Pointer, button: Str) {
  tab.focus(button)
  at = middle_of(tab.bounding_box(button))
  for _ in 0..2 {
    press_at(tab, pointer, at)
    wait(140ms)
  }
}

fn beet_kept(tab: BrowserTab) -> Int { stored_design(tab)?.dish.tally(:beet).plate else 0 }

// All that a press could change. The chef changes things too, but any press would end that.
fn state_of(tab: BrowserTab) -> (List<Text>, Text?) {
  parts = `.utensils, .slip, dialog, [role=menu], [aria-pressed="true"], :focus`
  (tab.texts(css(if is_chef_plating(tab) { ".hint" } else { parts })), tab.stored(:local, "design"))
}

type Ending = picked | picked_and_moved_away | escaped

// ## Sheets

test "a double click on 'Plate it again' brings back the entry and nothing more" {
  set_time_limit(10m)
  tab = open_page(window: (1920, 1080))
  clear_plate(tab)
  design = Design { dish: dot_of_beet(), warmth: :cold, table: 3 }
  store_entry(tab, entry_with_design(design))
  tab.reload()
  tab.click("Guest book")
  double_press(tab, :mouse, "Plate it again for table 3")
  expect stored_design(tab) == design
}

test "a double click or tap on 'Take the order' leaves the plate bare" {
  set_time_limit(10m)
  (pointer, width, height) = each((Pointer.mouse, 1920, 1080), (:finger, 390, 760))
  tab = open_page(pointer: pointer, window: (width, height))
  clear_plate(tab)
  for table in reverse 1..=9 {
    tab.click("Guest book")
    double_press(tab, pointer, "Take the order at table {table}")
    expect table_in(tab) == "Table {table}" and stored_design(tab)?.dish.is_bare() == true
  }
}

test "a double click on the ledger's 'Close' keeps Redo, and a second later quick taps work" {
  set_time_limit(10m)
  tab = open_page(window: (1920, 1080))
  clear_plate(tab)
  tap_dot(tab, "Beet gel", 0.0, 0.0)
  for button in ["Undo", "Ledger"] { tab.click(button) }
  close = middle_of(tab.bounding_box("Close"))
  double_press(tab, :mouse, "Close")
  expect stored_design(tab)?.dish.is_bare() == true and tab.is_enabled("Redo")

  tab.press("ctrl+shift+z")
  wait(720ms)
  for at in [close, place(tab, -20.0, 0.0), place(tab, 20.0, 0.0)] {
    before = beet_kept(tab)
    press_at(tab, :mouse, at)
    wait(100ms)
    expect before > 0 and 25_000 < beet_kept(tab) - before < 30_000
  }
}

test "just after a click closes a sheet, a press elsewhere or a key works as usual" {
  set_time_limit(10m)
  tab = open_page(window: (1920, 1080))
  clear_plate(tab)
  tab.click("Ledger")
  double_press(tab, :mouse, "Close")
  tab.press_in("Hot", "enter")
  press_at(tab, :mouse, place(tab, -30.0, -30.0))
  expect stored_design(tab)?.warmth == :hot and stored_design(tab)?.dish.is_bare() == false
}

// ## The menu of lines

test "a click on the plate that closes the menu of lines uses no utensil" {
  set_time_limit(10m)
  pointer = each(Pointer.all)
  tab = open_page(pointer: pointer, window: (1280, 800))
  clear_plate(tab)
  for at in [middle_of(tab.bounding_box("Line")), place(tab, 0.0, 0.0)] {
    press_at(tab, pointer, at)
    wait(1s)
  }

  expect stored_design(tab)?.dish.is_bare() == true
  press_at(tab, pointer, place(tab, 0.0, 0.0))
  expect stored_design(tab)?.dish.is_bare() == false
}

// A test can't press inside the browser's own menu. To the page, that looks as it does when the
// menu loses the focus.
test "just after the menu of lines closes, only a press that could be a second half is ignored" {
  set_time_limit(10m)
  ending = each(Ending.all)
  tab = open_page(window: (1280, 800))
  clear_plate(tab)
  tab.click("Line")
  wait(1s)
  if ending == :escaped { tab.press("escape") } else { tab.focus("Hot") }
  wait(140ms)
  if ending == :picked_and_moved_away { point_at(tab, 30.0, 0.0) }
  press_at(tab, :mouse, place(tab, 0.0, 0.0))
  expect stored_design(tab)?.dish.is_bare() == (ending == :picked)
}

// ## Every way of closing

test "wherever a press closes a sheet or a menu, it uses no utensil, and a second does nothing" {
  set_time_limit(20m)
  (pointer, width, height) = each((Pointer.mouse, 1920, 1080), (:finger, 390, 760))
  tab = open_page(pointer: pointer, window: (width, height))
  clear_plate(tab)
  beneath = [css("#plate"), "Gravy", "Scoop", "Hot", "Send it out", "Specials", "Guest book"]
  places = beneath.map(target => middle_of(tab.bounding_box(target)))
  for (opener, closer) in [
    ("Guest book", "Take the order at table 2"),
    ("Ledger", "Close"),
    ("How to play", "Close"),
    ("Line", "Line"),
    ("Specials", "Two comets"),
  ] {
    for round in 0..=places.size {
      tab.click(opener)
      wait(600ms)
      at = places.get(round) else {
        tab.focus(closer)
        middle_of(tab.bounding_box(closer))
      }

      press_at(tab, pointer, at)
      wait(400ms)
      if tab.count(css("dialog, [role=menu]")) > 0 {
        tab.press("escape")
      } else {
        once = state_of(tab)

        // A hand shakes a little.
        press_at(tab, pointer, (at.0 + 3.0, at.1 - 3.0))
        wait_for_frame()
        expect (opener, round, state_of(tab)) == (opener, round, once)
      }

      expect stored_design(tab)?.dish.is_bare() == true
      if is_chef_plating(tab) { tab.press("f") }
      wait(600ms)
    }
  }
}
