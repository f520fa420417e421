// The guest book: its pages, its entries, and how they're stored.
import test_tabs { BrowserTab, css, role, wait }
import ../book { entry_with_design, entry_with_score }
import ../design { Design }
import ../helpers { cream_and_oil, disc_of, dot_of_beet }
import ../orders { Table }
import ./colors { name_of }
import ./tabs {
  ask_for_special, book_in, both_unstored, choose_in_book, is_chef_plating, open_at, open_page,
  plated_in, reception_in, reopen_at, send_out, spoon_out, store_entry, stored_design, stored_entry,
  tab_to, table_in, tap_dot, wait_for_chef, wait_for_frame,
}

with test_tabs

const entered = "Entered in the guest book."
const outdone = "The guest book keeps this table's earlier entry."
const chefs = "The chef began this one, and the chef's plates aren't entered in the guest book."
const entry_unreadable = "A guest book entry couldn't be brought back."

const entry_unstored =
  "A guest book entry won't outlast a reload, since the browser won't store it."

// The picture shows the whole grid, which is 160 cells across.
fn name_in_picture(tab: BrowserTab, table: Table, x: F64) -> Text {
  picture = "The plate that was sent to table {table}"
  width = tab.bounding_box(role(:img, picture)).width
  name_of(tab.color_at(role(:img, picture), width * (0.5 + x / 160.0), width / 2.0))
}

fn choose_by_keyboard(tab: BrowserTab, button: Str) {
  for target in ["Guest book", button] {
    tab_to(tab, target)
    tab.press("enter")
  }
}

fn plate_three_heaps(tab: BrowserTab) {
  tab.press("f")
  for (sauce, x) in [("Carrot purée", -26.0), ("Pea purée", 0.0), ("Beet gel", 26.0)] {
    spoon_out(tab, sauce, x, 0.0, 1500ms)
  }
}

// ## Its pages and buttons

test "an empty book lists the nine orders, and any of them can be taken" {
  set_time_limit(10m)
  tab = open_at(1, dot_of_beet())
  expect book_in(tab) == ["0 of 27 stars"]
  tab.click("Guest book")
  rows = tab.texts(css(".book tbody tr"))
  expect rows.size == 9 and tab.count(css(".book tbody button")) == 9
  expect rows[0]
    == "1. Miss Aldous Meadow Local Serving now Carrot purée 8 ml, Pea purée 5 ml, Beet gel 1 ml No entry yet Take the order"
  expect rows[5]
    == "6. Doctor Banerjee Coast Express Carrot purée 10 ml, Herb oil 12 ml A hot plate · A clean rim No entry yet Take the order"

  tab.click("Take the order at table 5")
  expect stored_design(tab) == Design { dish: dot_of_beet(), warmth: :cold, table: 5 }
  tab.reload()
  expect tab.texts(css("h2")) == ["Table 5: Madame Lenoir would like"]
  expect tab.value("Line") == "coast"
}

test "the book shows each entry's own plate, after a better one comes and the GPU is lost" {
  set_time_limit(10m)
  tab = open_page(has_gpu: true)
  store_entry(tab, entry_with_design(Design {
    dish: disc_of(:carrot, -22),
    warmth: :cold,
    table: 1,
  }))

  store_entry(tab, entry_with_design(Design { dish: disc_of(:pea, 22), warmth: :cold, table: 2 }))
  tab.set_gpu_drawing(true)
  tab.click("Guest book")
  expect [-22.0, 22.0].map(x => name_in_picture(tab, 1, x)) == ["carrot", "china"]
  expect [-22.0, 22.0].map(x => name_in_picture(tab, 2, x)) == ["china", "green"]

  store_entry(
    tab,
    entry_with_design(Design { dish: disc_of(:carrot, 22), warmth: :cold, table: 1 }, held: 81),
  )
  wait_for_frame()
  expect [-22.0, 22.0].map(x => name_in_picture(tab, 1, x)) == ["china", "carrot"]

  tab.lose_gpu(missing_for: 1s)
  wait(2200ms)
  expect [-22.0, 22.0].map(x => name_in_picture(tab, 2, x)) == ["china", "green"]
}

test "by keyboard, an entry is plated again, undone, sent out and taken back for another table" {
  set_time_limit(10m)
  sent = Design { dish: disc_of(:carrot, 0), warmth: :hot, table: 6 }
  tab = open_at(1, dot_of_beet())
  store_entry(tab, entry_with_design(sent, stars: 1))
  choose_by_keyboard(tab, "Plate it again for table 6")
  wait_for_frame()
  expect stored_design(tab) == sent and tab.count(css("dialog")) == 0
  expect tab.value("Line") == "coast" and tab.attribute("Hot", "aria-pressed") == "true"

  tab.press("ctrl+z")
  expect stored_design(tab) == Design { dish: dot_of_beet(), warmth: :cold, table: 6 }
  for key in ["ctrl+shift+z", "o"] { tab.press(key) }
  wait(5s)
  expect tab.is_visible("Take it back")
  choose_by_keyboard(tab, "Take the order at table 9")
  wait(30s)
  for _ in 0..2 {
    expect stored_design(tab) == Design { ..sent, table: 9 }
    expect tab.texts(css("h2")) == ["Table 9: Maestro Bellini would like"]
    expect book_in(tab) == ["1 of 27 stars", "6: 1 of 3 stars, 80% in place"]
    tab.reload()
  }
}

// ## Earning an entry

test "a dish is stored as it arrives, if it beats the entry that's there" {
  set_time_limit(10m)
  tab = open_at(2, dot_of_beet(), :warm)
  store_entry(tab, entry_with_score(2, 2, 99))
  send_out(tab)
  entry = stored_entry(tab, 2) else panic("it wasn't stored")
  expect reception_in(tab) == entered and (entry.stars, entry.held) == (2, 100)
  expect entry.design == Design { dish: dot_of_beet(), warmth: :warm, table: 2 }

  tab.reload()
  tab.click("Cold")
  send_out(tab)
  expect reception_in(tab) == outdone and stored_entry(tab, 2) == entry

  tab.click("Next plate")
  send_out(tab)
  expect reception_in(tab) == "It takes a star to get into the guest book."
}

test "table 2's entry stays for a worse dish and goes for a better, and the next plate is table 3's" {
  set_time_limit(10m)
  tab = open_at(2, cream_and_oil(20.0).dish)
  expect tab.texts(css(".order .met"))
    == ["Cream, 3.1 of 3 ml", "Herb oil, 2.1 of 2 ml", "Cream, gravy and oil kept apart"]
  wait(2s)
  send_out(tab)
  first_book = ["2 of 27 stars", "2: 2 of 3 stars, 54% in place"].map(line => "{line}")
  expect reception_in(tab) == entered and book_in(tab) == first_book
  tab.click("Next plate")
  expect table_in(tab) == "Table 2"

  reopen_at(tab, 2, cream_and_oil(5.0).dish)
  send_out(tab)
  expect tab.name_of(css(".stars")) == "1 of 3 stars"
  expect tab.texts(css(".checks small")) == ["Unmet: cream, gravy and oil kept apart"]
  expect reception_in(tab) == outdone and book_in(tab) == first_book

  reopen_at(tab, 2, cream_and_oil(20.0, has_rings: true).dish)
  wait(2s)
  send_out(tab)
  expect reception_in(tab) == entered
  expect book_in(tab) == ["3 of 27 stars", "2: 3 of 3 stars, 84% in place"]
  tab.click("Next plate")
  expect table_in(tab) == "Table 3" and plated_in(tab).sum() == 0
}

test "the chef's plate is never entered, touched up, reloaded or undone, and the player's is" {
  set_time_limit(20m)
  tab = open_at(9, dot_of_beet())
  ask_for_special(tab, "Two comets")
  expect table_in(tab) == "Table 1"
  wait_for_chef(tab)
  tap_dot(tab, "Beet gel", 48.0, 0.0)
  for round in 0..3 {
    if round > 0 {
      tab.click(if round == 1 { "Touch it up" } else { "Next plate" })
    }

    if round == 1 { tab.reload() }
    if round == 2 { tab.press("ctrl+z") }
    expect table_in(tab) == "Table 1"
    send_out(tab)
    expect tab.name_of(css(".stars")) == "3 of 3 stars" and book_in(tab) == ["0 of 27 stars"]
    expect reception_in(tab) == chefs
  }

  plate_three_heaps(tab)
  send_out(tab)
  expect reception_in(tab) == entered and book_in(tab)[0] == "3 of 27 stars"

  // Only "Next plate" moves on.
  tab.press("f")
  expect table_in(tab) == "Table 1"
}

test "taking an order on a first visit stops the chef, whose plate it still is after a reload" {
  set_time_limit(10m)
  tab = open_page()
  choose_in_book(tab, "Take the order at table 3")
  expect table_in(tab) == "Table 3" and not is_chef_plating(tab) and tab.is_disabled("Undo")
  plated = plated_in(tab)
  wait(5s)
  expect plated[0] > 0 and plated[1] > 0 and plated_in(tab) == plated

  tab.reload()
  send_out(tab)
  expect tab.name_of(css(".stars")) == "2 of 3 stars" and reception_in(tab) == chefs
  expect book_in(tab) == ["0 of 27 stars"]
}

// ## Two tabs

test "two tabs fill one book, and neither worsens the other's entry" {
  set_time_limit(20m)
  first = open_at(2, cream_and_oil(20.0, has_rings: true).dish)
  second = open_at(2, dot_of_beet())
  send_out(first)
  expect book_in(second)[0] == "3 of 27 stars"
  send_out(second)
  expect second.name_of(css(".stars")) == "2 of 3 stars" and reception_in(second) == outdone

  choose_in_book(second, "Take the order at table 1")
  plate_three_heaps(second)
  send_out(second)
  second.click("Next plate")
  expect table_in(second) == "Table 3"
  for tab in [first, second] {
    tab.reload()
    expect book_in(tab).map(line => "{line.cut(',').0}")
      == ["6 of 27 stars", "1: 3 of 3 stars", "2: 3 of 3 stars"]
  }
}

test "two tabs whose dishes arrive together leave the better one in the book" {
  set_time_limit(20m)
  tabs = [open_at(2, dot_of_beet()), open_at(2, cream_and_oil(20.0, has_rings: true).dish)]
  for tab in (if each(false, true) { tabs.list() } else { tabs.reversed() }) { tab.press("o") }
  wait(21s)
  expect stored_entry(tabs[0], 2)?.stars == 3
  for tab in tabs { expect book_in(tab)[0] == "3 of 27 stars" }
}

test "a tab that never heard of another's better entry doesn't replace it" {
  set_time_limit(10m)
  tab = open_at(2, dot_of_beet())
  store_entry(tab, entry_with_score(2, 3, 80), is_heard: false)
  send_out(tab)
  expect reception_in(tab) == outdone and stored_entry(tab, 2) == entry_with_score(2, 3, 80)
}

test "an entry that another tab overwrites with a worse one at the same moment is put back" {
  set_time_limit(10m)
  tab = open_at(2, dot_of_beet())
  for entry in [entry_with_score(2, 3, 80), entry_with_score(2, 2, 99)] {
    store_entry(tab, entry)
    wait(200ms)
  }

  expect stored_entry(tab, 2) == entry_with_score(2, 3, 80)
}

// ## Damaged text and full storage

test "an entry that storage had no room for is stored along with the next" {
  set_time_limit(10m)
  tab = open_at(2, dot_of_beet())
  tab.set_storage_full(true)
  send_out(tab)
  expect reception_in(tab) == entered and stored_entry(tab, 2) is none
  expect tab.texts(css(".notice")) == [both_unstored]

  tab.set_storage_full(false)
  tab.click("Touch it up")
  tab.type("Line", "coast")
  wait_for_frame()
  expect tab.texts(css(".notice")) == [entry_unstored]
  send_out(tab)
  expect tab.count(css(".notice")) == 0
  expect stored_entry(tab, 2)?.stars == 2 and stored_entry(tab, 4)?.stars == 2
}

test "one notice tells of a damaged design and a damaged entry, until the player's next change" {
  set_time_limit(10m)
  tab = open_page(stored: [("design", ""), ("book/9", "")])
  expect tab.texts(css(".notice"))
    == ["The last design and a guest book entry couldn't be brought back."]
  tab.press("f")
  expect tab.count(css(".notice")) == 0
  tab.reload()
  expect tab.texts(css(".notice")) == [entry_unreadable]
}

test "a damaged entry costs nothing else, and nor does one that storage has no room for" {
  set_time_limit(10m)
  tab = open_at(3, dot_of_beet())
  for table in [1, 2] { store_entry(tab, entry_with_score(table, 3, 80)) }
  tab.store(:local, "book/2", entry_with_score(2, 3, 80).write().replace("-12880,1,", "-12880,2,"))
  tab.reload()
  first_book = ["3 of 27 stars", "1: 3 of 3 stars, 80% in place"].map(line => "{line}")
  expect tab.texts(css(".notice")) == [entry_unreadable] and book_in(tab) == first_book
  expect table_in(tab) == "Table 3" and not is_chef_plating(tab)
  tab.click("Guest book")
  expect tab.texts(css(".best"))[1] == "This entry couldn't be brought back."
  tab.click("Close")

  tab.set_storage_full(true)
  send_out(tab)
  expect book_in(tab)[1..] == [
    "1: 3 of 3 stars, 80% in place",
    "3: 2 of 3 stars, 100% in place It won't outlast a reload.",
  ]
  expect tab.has_text(css(".notice"), "guest book entry won't outlast a reload")
  expect stored_entry(tab, 1) == entry_with_score(1, 3, 80)
  tab.reload()
  expect book_in(tab) == first_book
}
