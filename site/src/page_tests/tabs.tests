// What the page's tests share: opening a tab, playing in it, and reading back what it says.
import test_tabs { BrowserTab, becomes_true, css, open_blank_tab, wait }
import ../book { Entry }
import ../design { Design }
import ../dish { Dish }
import ../heat { Warmth }
import ../kept
import ../orders { Table }

// ## Opening the page

// For a finger, the look has larger controls.
pub type Pointer = mouse | finger

// Every frame has to run, so few of them make a quick test. At four ticks to a frame, this is the
// fewest at which the game keeps up with the clock.
const frames_per_second = 15

// The page only shows a change on its next frame, and this is a little longer than one.
pub fn wait_for_frame() { wait(70ms) }

// With nothing `stored`, it opens on the chef. A GPU is drawn in software, which is slow, so it
// only draws while a test calls `look`.
pub fn open_page(
  pointer: Pointer = :mouse,
  window: (Int, Int) = (960, 640),
  has_gpu: Bool = false,
  stored: [(Text, Text)] = [],
) -> BrowserTab {
  tab = open_blank_tab()
  if pointer == :finger { tab.add_touch_screen() }
  if has_gpu { tab.add_gpu() }
  tab.resize(window.0, window.1)
  tab.set_frame_rate(frames_per_second)
  for (key, text) in stored { tab.store(:local, key, text) }
  tab.visit("/")
  if has_gpu { tab.set_gpu_drawing(false) }
  tab
}

// Pouring an exact amount by pointer is slow in a test, so this opens on a design that was kept.
pub fn open_at(
  table: Table,
  dish: Dish,
  warmth: Warmth = :cold,
  pointer: Pointer = :mouse,
) -> BrowserTab {
  open_page(pointer: pointer, stored: [("design", kept.write(Design { dish, warmth, table }))])
}

pub fn reopen_at(tab: BrowserTab, table: Table, dish: Dish) {
  tab.store(:local, "design", kept.write(Design { dish, warmth: :cold, table }))
  tab.reload()
}

// ## Playing

// The place on the page that's x and y cells from the middle of a plate.
pub fn place(tab: BrowserTab, x: F64, y: F64, plate: Str = "#plate") -> (F64, F64) {
  box = tab.bounding_box(css(plate))
  (box.x + box.width * (0.5 + x / 120.0), box.y + box.height * (0.5 + y / 120.0))
}

pub fn point_at(tab: BrowserTab, x: F64, y: F64) {
  (page_x, page_y) = place(tab, x, y)
  tab.point_at(css("canvas"), page_x, page_y)
}

pub fn spoon_out(tab: BrowserTab, sauce: Str, x: F64, y: F64, time: Duration = 100ms) {
  for button in [sauce, "Spoon"] { tab.click(button) }
  point_at(tab, x, y)
  tab.pointer_down()
  wait(time)
  tab.pointer_up()
}

pub fn tap_dot(tab: BrowserTab, sauce: Str, x: F64, y: F64) {
  for button in [sauce, "Dot"] { tab.click(button) }
  point_at(tab, x, y)
  tab.pointer_down()
  tab.pointer_up()
}

pub fn ask_for_special(tab: BrowserTab, special: Str) {
  for button in ["Specials", special] { tab.click(button) }
  wait_for_frame()
}

pub fn wait_for_chef(tab: BrowserTab) { expect becomes_true(40s, () => not is_chef_plating(tab)) }

// This waits for the bill.
pub fn send_out(tab: BrowserTab) {
  tab.click("Send it out")
  expect becomes_true(30s, () => tab.is_visible("Touch it up"))
}

pub fn choose_in_book(tab: BrowserTab, button: Str) {
  tab.click("Guest book")
  tab.click(button)
}

pub fn hold(tab: BrowserTab, key: Str, time: Duration) {
  tab.key_down(key)
  wait(time)
  tab.key_up(key)
}

pub fn tab_to(tab: BrowserTab, target: Str) {
  for _ in 0..40 {
    if tab.is_focused(target) { return }
    tab.press("tab")
  }

  panic("Tab never reaches {target}")
}

// ## What the page says

pub fn is_chef_plating(tab: BrowserTab) -> Bool {
  tab.has_text(css(".hint"), "The chef is plating")
}

pub fn table_in(tab: BrowserTab) -> Text {
  wait_for_frame()
  tab.texts(css("h2")).join("").cut(':').0
}

pub fn reception_in(tab: BrowserTab) -> Text { tab.texts(css(".reception")).join("") }

pub fn ledger_of(tab: BrowserTab) -> List<Text> {
  tab.click("Ledger")
  wait_for_frame()
  rows = tab.texts(css("tbody tr"))
  tab.click("Close")
  rows
}

// A ledger row's plate, spoon, cloth and total, in tenths of a milliliter.
pub fn figures_in(row: Str) -> List<Int> {
  row.replace("a drop", "0.0").replace(".", "").words().list().filter_map(word => word.to_int())
}

// The ledger's figure for each sauce on the plate, in tenths of a milliliter.
pub fn plated_in(tab: BrowserTab) -> List<Int> { ledger_of(tab).map(row => figures_in(row)[0]) }

// The total, and then each table's entry.
pub fn book_in(tab: BrowserTab) -> List<Text> {
  tab.click("Guest book")
  var stars = tab.texts(css(".book .total"))
  for table in 1..=9 {
    row = ".book tbody tr:nth-child({table})"
    if tab.count(css("{row} .stars")) == 0 { continue }
    words = tab.texts(css("{row} .best")).join("").replace("★", "").replace("☆", "")
    stars.push("{table}: {tab.name_of(css("{row} .stars"))}, {words.trim()}")
  }

  tab.click("Close")
  stars
}

// ## The browser's storage

pub const design_unreadable = "The last design couldn't be brought back."
pub const design_unstored = "This design won't outlast a reload, since the browser won't store it."

pub const both_unstored =
  "This design and a guest book entry won't outlast a reload. The browser won't store them."

pub fn stored_design(tab: BrowserTab) -> Design? { kept.read(try tab.stored(:local, "design")) }

pub fn stored_entry(tab: BrowserTab, table: Table) -> Entry? {
  Entry.read(try tab.stored(:local, "book/{table}"), table)
}

pub fn store_entry(tab: BrowserTab, entry: Entry, is_heard: Bool = true) {
  tab.store(:local, "book/{entry.table()}", entry.write(), is_heard: is_heard)
}
