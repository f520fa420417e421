// Where the page's parts lie, in windows of all sizes, with a mouse and with a finger.
import test_tabs { BoundingBox, BrowserTab, css, wait }
import ../book { entry_with_score }
import ../dish { Dish }
import ../helpers { dot_of_beet, lay_disc, too_much_to_mirror, worst_dish }
import ./tabs {
  Pointer, ask_for_special, both_unstored, choose_in_book, design_unreadable, design_unstored,
  open_at, open_page, send_out, table_in, wait_for_frame,
}

with test_tabs

// These go from a small phone's to a desktop's, either way round.
fn windows() -> List<(Int, Int)> {
  var sizes = List<(Int, Int)>()
  for long in [568, 620, 667, 740, 800, 844, 881, 1024, 1440] {
    for short in [320, 375, 430, 521, 601, 768] { sizes.extend([(long, short), (short, long)]) }
  }

  sizes
}

// Buttons in a row touch, so this leaves out a pixel all round.
fn inside_of(box: BoundingBox) -> BoundingBox {
  BoundingBox { x: box.x + 1.0, y: box.y + 1.0, width: box.width - 2.0, height: box.height - 2.0 }
}

// The slip scrolls if it's too tall, so it counts as one part. It's never too wide.
fn fits(tab: BrowserTab, width: Int, height: Int) -> Bool {
  tab.resize(width, height)
  slip = tab.bounding_box(css(".slip"))
  others = tab.bounding_boxes(
    css("#wall > *, .notice, .spoons button, .utensils button, .hint, .stage figure")
  )
  if others.any(box => box.overlaps(slip)) { return false }

  boxes = (others + [slip]).map(inside_of)
  for i, box in boxes {
    if box.x < 0.0 or box.x + box.width > F64(width) { return false }
    if box.y < 0.0 or box.y + box.height > F64(height) { return false }
    if boxes[..i].any(other => other.overlaps(box)) { return false }
  }

  tab.bounding_box(css("#plate")).width >= 100.0 and not tab.overflows_horizontally(css(".slip"))
}

fn windows_that_dont_fit(tab: BrowserTab) -> List<(Int, Int)> {
  windows().filter(((width, height)) => not fits(tab, width, height))
}

// All of it is within the slip, and "Send it out" doesn't lie over it.
fn is_in_view(tab: BrowserTab, target: Str) -> Bool {
  (box, slip) = (tab.bounding_box(target), tab.bounding_box(css(".slip")))
  box.y >= slip.y
    and box.y + box.height <= slip.y + slip.height
    and (target == "Send it out" or not inside_of(box).overlaps(tab.bounding_box("Send it out")))
}

fn plate_in_window(tab: BrowserTab, width: Int) -> BoundingBox {
  tab.resize(width, 700)
  tab.bounding_box(css("#plate"))
}

// ## The whole page

test "in any window from a small phone's up, nothing is covered or cut off" {
  set_time_limit(10m)
  tab = open_page(pointer: each(Pointer.all))
  ask_for_special(tab, "Tempting fate")
  expect windows_that_dont_fit(tab) == []
  tab.press("o")
  wait_for_frame()
  expect tab.is_visible("Take it back") and windows_that_dont_fit(tab) == []
  wait(26s)
  expect tab.is_visible("Touch it up") and windows_that_dont_fit(tab) == []
}

test "in any window, the longest order and the longest bill fit" {
  set_time_limit(10m)
  tab = open_at(9, worst_dish(), pointer: each(Pointer.all))
  expect tab.count(css(".order li")) == 7 and windows_that_dont_fit(tab) == []
  send_out(tab)
  expect tab.count(css(".checks small")) == 3 and windows_that_dont_fit(tab) == []
}

test "on a phone, the plate stays where it is as the slip's figures grow" {
  set_time_limit(10m)
  var heap = Dish()
  lay_disc(edit heap, :carrot, 0, 0, 20, 1500)
  tab = open_at(9, heap, pointer: each(Pointer.all))
  widths = List.filled_by(12, k => 320 + k * 10)
  plate_at = widths.map(width => plate_in_window(tab, width))
  tab.press("f")
  wait_for_frame()
  expect widths.map(width => plate_in_window(tab, width)) == plate_at
}

// ## The controls

test "on a phone that's held upright, the controls are on the screen" {
  set_time_limit(10m)
  tab = open_page(window: (390, 760), has_gpu: true)
  tab.click("Fresh plate")
  for target in ["Butter", "Mirror", "Tip", "Send it out", "Specials", css("#plate")] {
    box = tab.bounding_box(target)
    expect box.x >= 0.0 and box.x + box.width <= 390.0 and box.y + box.height <= 760.0
  }
}

test "on a small tablet that's held sideways, the utensils and the hint are in view" {
  set_time_limit(10m)
  tab = open_page(pointer: :finger, window: (962, 601))
  tab.press("f")
  for (width, height) in [(962, 601), (900, 700)] {
    expect (width, fits(tab, width, height), tab.is_visible(css(".hint"))) == (width, true, true)
  }
}

test "in a narrow window, the utensils close up to share one row with Undo, Redo and Mirror" {
  set_time_limit(10m)
  tab = open_page()
  for (width, height) in [(375, 667), (390, 760), (412, 800), (620, 320), (640, 360), (881, 601)] {
    tab.resize(width, height)
    is_one_row = (tab.bounding_box("Mirror").y - tab.bounding_box("Tip").y).abs() < 4.0
    expect (width, is_one_row) == (width, true)
  }
}

// ## The slip

test "'Send it out' is in view at every table, without scrolling" {
  set_time_limit(10m)
  tab = open_at(1, worst_dish(), pointer: each(Pointer.all))
  for table in 1..=9 {
    choose_in_book(tab, "Take the order at table {table}")
    expect table_in(tab) == "Table {table}"
    for (width, height) in [
      (667, 375), (844, 390), (568, 320), (320, 568), (340, 568), (320, 601), (962, 601),
      (1024, 601),
    ] {
      expect fits(tab, width, height)
      expect (table, width, is_in_view(tab, "Send it out")) == (table, width, true)
    }
  }
}

test "on a phone that's held sideways, the rest of table 9's slip is reached by scrolling or Tab" {
  set_time_limit(10m)
  tab = open_at(9, worst_dish(), pointer: each(Pointer.all))
  (width, height) = each((667, 375), (844, 390), (568, 320))
  tab.resize(width, height)
  expect not is_in_view(tab, "Fresh plate")
  tab.scroll_by(css(".slip"), 0.0, 1000.0)
  for target in [css(".order li:last-child"), "Hot", "Send it out", "Fresh plate", "Specials"] {
    expect (target, is_in_view(tab, target)) == (target, true)
  }

  tab.scroll_by(css(".slip"), 0.0, -1000.0)
  tab.focus("Line")
  for target in ["Cold", "Warm", "Hot", "Send it out", "Fresh plate", "Specials"] {
    tab.press("tab")
    expect (target, tab.is_focused(target), is_in_view(tab, target)) == (target, true, true)
  }
}

// ## Notices

test "in any window, neither notice of the design covers the plate or a control" {
  set_time_limit(10m)
  tab = open_page(pointer: each(Pointer.all), stored: [("design", "")])
  expect tab.is_visible(design_unreadable) and windows_that_dont_fit(tab) == []
  tab.set_storage_full(true)
  tab.press("f")
  expect tab.is_visible(design_unstored) and windows_that_dont_fit(tab) == []
}

test "in any window, the longest notice covers nothing on the bill's page" {
  set_time_limit(10m)
  tab = open_at(2, dot_of_beet(), pointer: each(Pointer.all))
  tab.set_storage_full(true)
  send_out(tab)
  expect tab.is_visible(both_unstored) and windows_that_dont_fit(tab) == []
}

test "the notice of a refused mirror covers nothing" {
  set_time_limit(10m)
  tab = open_at(1, too_much_to_mirror())
  tab.click("Mirror")
  expect tab.has_text(css(".notice"), "to mirror the plate")
  for (width, height) in [(568, 320), (320, 568), (960, 640)] { expect fits(tab, width, height) }
}

// ## The guest book

test "in any window, the book is on the screen and none of it is cut off at the side" {
  set_time_limit(10m)
  entries = [3, 9].map(table => ("book/{table}", entry_with_score(table, 3, 100).write()))
  tab = open_page(pointer: each(Pointer.all), has_gpu: true, stored: entries + [("book/8", "")])
  tab.click("Guest book")
  for (width, height) in windows() {
    tab.resize(width, height)
    book = tab.bounding_box(css(".book"))
    parts = tab.bounding_boxes(css(".book :is(hgroup, button, .passenger, .wanted, .best > *)"))
    is_on_screen = book.x >= 0.0
      and book.y >= 0.0
      and book.x + book.width <= F64(width)
      and book.y + book.height <= F64(height)
    is_whole = parts.all(box => box.x >= book.x and box.x + box.width <= book.x + book.width)
    is_clear = List
      .filled_by(parts.size, i => parts[..i].all(box => not box.overlaps(inside_of(parts[i]))))
      .all(clear => clear)
    expect (width, height, is_on_screen, is_whole, is_clear) == (width, height, true, true, true)
  }
}
