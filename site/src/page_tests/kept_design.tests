// The design that outlasts a reload.
import crc
import test_tabs { BrowserTab, css, wait }
import ../dish { Dish }
import ../helpers { cream_and_oil, lay_disc, lay_slab, sample_before_tables, sample_design, spot }
import ../kept
import ../sauces { Sauce }
import ./colors { color_on_plate, look, name_of }
import ./tabs {
  ask_for_special, choose_in_book, design_unreadable, design_unstored, figures_in, is_chef_plating,
  ledger_of, open_at, open_page, plated_in, point_at, send_out, spoon_out, stored_design, table_in,
  tap_dot, wait_for_chef, wait_for_frame,
}

with test_tabs

// All that the page says of a design.
fn design_shown(tab: BrowserTab) -> List<Text> {
  ledger_of(tab) + tab.texts(css(`.warmth [aria-pressed="true"]`)) + [tab.value("Line")]
}

type Change =
  | stroke_let_go
  | stroke_left
  | stroke_ended_by_key
  | undo
  | redo
  | fresh_plate_undone
  | warmth
  | line
  | special_finished
  | special_interrupted

fn make_change(tab: BrowserTab, change: Change) {
  match change {
    :stroke_let_go => spoon_out(tab, "Carrot purée", -30.0, 0.0)
    :stroke_left | :stroke_ended_by_key => {
      for key in [if change == :stroke_left { "2" } else { "3" }, "s"] { tab.press(key) }
      tab.focus(css("canvas"))
      tab.key_down("space")
      wait(200ms)
      tab.press(if change == :stroke_left { "tab" } else { "d" })
      tab.key_up("space")
    }
    :undo | :redo => {
      spoon_out(tab, "Butter", if change == :undo { 30.0 } else { 0.0 }, 30.0)
      spoon_out(tab, "Butter", if change == :undo { 30.0 } else { 0.0 }, -30.0)
      tab.press("ctrl+z")
      if change == :redo { tab.press("ctrl+shift+z") }
    }
    :fresh_plate_undone => {
      spoon_out(tab, "Carrot purée", -30.0, 20.0)
      for key in ["f", "ctrl+z"] { tab.press(key) }
    }
    :warmth => tab.click("Warm")
    :line => tab.type("Line", "coast")
    :special_finished | :special_interrupted => {
      tab.click("Specials")
      tab.click(if change == :special_finished { "Two comets" } else { "Crater lake" })
      wait(1s)
      if change == :special_finished { wait_for_chef(tab) } else { tab.press("t") }
    }
  }
}

type Damage = cut_off | other_text | one_more_gravy

fn damaged(text: Str, damage: Damage) -> Text {
  match damage {
    :cut_off => text.first_bytes(text.size / 2)
    :other_text => "Leaves on the line"
    :one_more_gravy => {
      // Gravy is the fifth sauce, and none is on this plate.
      var parts = text.split_text(`"cells":`).map(part => "{part}")
      parts[5] = parts[5].replace("[-25600]", "[-12880,1,-12719]")
      parts.join(`"cells":`)
    }
  }
}

// ## What's stored

test "the stored text is a checksum, and then the design" {
  set_time_limit(10m)
  tab = open_page()
  tab.click("Fresh plate")
  choose_in_book(tab, "Take the order at table 5")
  tab.press_in("Hot", "enter")
  text = tab.stored(:local, "design") else panic("nothing is stored")
  expect text.starts_with(
    `457873674 {"line":"coast","table":5,"is_chefs":false,"warmth":"hot","layers":[`
  )
  expect crc.crc32(0, text["457873674 ".size..]) == 457_873_674
}

test "a dot from an empty spoon lands nothing, is no step, and stores nothing" {
  set_time_limit(10m)
  var dish = Dish()
  lay_slab(edit dish, :carrot, -30, -37, (50, 75), 2500)
  expect dish.tally(:carrot).plate == 75 * 125_000
  tab = open_at(1, dish)
  stored = tab.stored(:local, "design")

  // With storage full, even keeping the same design again would show, as a notice.
  tab.set_storage_full(each(false, true))
  tap_dot(tab, "Carrot purée", 45.0, 0.0)
  wait_for_frame()
  expect tab.is_disabled("Undo") and tab.count(css(".notice")) == 0
  expect tab.stored(:local, "design") == stored

  tab.set_storage_full(false)
  tab.click("Send it out")
  expect stored_design(tab)?.dish.amount(:carrot, spot(45, 0)) == 0
}

// ## What comes back

test "a reload brings back the heap, the warmth and the line, and so does a second" {
  set_time_limit(10m)
  tab = open_page(has_gpu: true)
  tab.click("Fresh plate")
  spoon_out(tab, "Carrot purée", -20.0, 10.0, 1s)
  tab.click("Warm")
  tab.type("Line", "alpine")
  ledger = ledger_of(tab)
  expect not ledger[0].starts_with("Carrot purée 0.0 ml")
  for _ in 0..2 {
    tab.reload()
    tab.set_gpu_drawing(false)
    expect ledger_of(tab) == ledger and not is_chef_plating(tab)
    expect tab.attribute("Warm", "aria-pressed") == "true"
    expect tab.texts(css("h2")) == ["Table 7: The Countess would like"]
    expect tab.is_disabled("Undo") and tab.is_disabled("Redo")
    look(tab)
    expect name_of(color_on_plate(tab, -20.0, 10.0)) == "carrot"
    expect name_of(color_on_plate(tab, 10.0, -20.0)) == "china"
  }
}

test "whatever the player did last, a reload shows the design as they left it" {
  set_time_limit(10m)
  tab = open_page()
  tab.click("Fresh plate")
  var last = design_shown(tab)
  for change in Change.all {
    make_change(tab, change)
    design = design_shown(tab)
    expect (change, design) != (change, last)
    tab.reload()
    expect (change, design_shown(tab), is_chef_plating(tab)) == (change, design, false)
    last = design
  }
}

test "a dish that was riding or delivered comes back as it left the kitchen" {
  set_time_limit(10m)
  tab = open_page()
  ask_for_special(tab, "Crater lake")
  wait_for_chef(tab)
  tab.click("Send it out")
  first_sent = tab.stored(:local, "design")
  wait(10s)
  expect tab.texts(css(".stretch")) == ["Spiral Tunnel"]
  tab.reload()
  expect tab.is_visible("Send it out") and tab.stored(:local, "design") == first_sent
  ledger = ledger_of(tab)
  expect ledger.all(row => row.ends_with(" 0.0 ml 75.0 ml")) and tab.count(css(".order .met")) == 2

  tab.click("Send it out")
  second_sent = tab.stored(:local, "design")
  wait(30s)
  expect tab.name_of(css(".stars")) == "3 of 3 stars"
  tab.reload()
  expect tab.stored(:local, "design") == second_sent and second_sent != first_sent
  expect ledger_of(tab) == ledger and not is_chef_plating(tab)
}

test "a stain is kept too, and a fresh plate at table 1 opens on the chef" {
  set_time_limit(10m)
  tab = open_page()
  for key in ["f", "1", "w"] { tab.press(key) }
  point_at(tab, 45.0, 0.0)
  tab.pointer_down()
  point_at(tab, 70.0, 0.0)
  tab.pointer_up()
  wait(2s)
  ledger = ledger_of(tab)
  expect figures_in(ledger[0])[2] > 0
  tab.reload()
  wait(2s)
  expect ledger_of(tab) == ledger

  for key in ["f", "ctrl+z"] { tab.press(key) }
  tab.reload()
  expect ledger_of(tab) == ledger

  tab.click("Fresh plate")
  tab.reload()
  expect tab.has_text(css(".hint"), "The chef is plating “Two comets”")
}

// Emptying the spoons by hand takes minutes in a test, so the page starts with them just emptied.
// A dish that's sent before the page's first frame is kept again exactly as it opened.
test "a plate with all seven spoons on it comes back cell for cell" {
  set_time_limit(10m)
  var emptied = Dish()
  for at, sauce in Sauce.all { lay_disc(edit emptied, sauce, at * 6 - 18, 0, 47, 1400) }
  tab = open_at(4, emptied, :hot)
  wait(500ms)
  tab.press("o")
  text = tab.stored(:local, "design") else panic("nothing is stored")
  sent = kept.read(text)?.dish else panic("it can't be read")
  expect Sauce.all.all(sauce => sent.on_spoon(sauce) == 0) and sent.layers != emptied.layers
  expect Sauce.all.any(sauce => sent.tally(sauce).cloth > 0)
  expect sent.melts.any(melt => 0 < melt < 1000)

  wait(200ms)
  tab.reload()
  tab.press("o")
  wait_for_frame()
  expect tab.is_visible("Take it back") and tab.stored(:local, "design") == text
}

test "a reload just after 'Next plate' keeps the table and the warmth, except at table 1" {
  set_time_limit(10m)
  tab = open_at(2, cream_and_oil(20.0, has_rings: true).dish)
  wait(2s)
  send_out(tab)
  for button in ["Next plate", "Warm"] { tab.click(button) }
  tab.reload()
  expect table_in(tab) == "Table 3" and tab.attribute("Warm", "aria-pressed") == "true"
  expect plated_in(tab).sum() == 0 and not is_chef_plating(tab) and tab.count(css(".notice")) == 0

  choose_in_book(tab, "Take the order at table 1")
  tab.reload()
  expect is_chef_plating(tab)
}

// A dish that's sent before the page's first frame is kept again exactly as it opened.
test "a design from before there were tables opens as the player's, at table 4, with no notice" {
  set_time_limit(10m)
  tab = open_page(stored: [("design", sample_before_tables)])
  expect tab.texts(css("h2")) == ["Table 4: Captain Reyes would like"]
  expect tab.count(css(".notice")) == 0
  tab.press("o")
  expect stored_design(tab) == sample_design()
    and tab.stored(:local, "design") != sample_before_tables
}

// ## Two tabs

test "the chef's plates in one tab don't replace the player's from another" {
  set_time_limit(10m)
  (first, second) = (open_page(), open_page())
  second.click("Fresh plate")
  tap_dot(second, "Beet gel", 0.0, 0.0)
  wait(45s)
  expect first.has_text(css(".hint"), "The chef is plating “Crater lake”")
  first.reload()
  expect plated_in(first) == [0, 0, 2, 0, 0, 0, 0] and not is_chef_plating(first)
}

test "of two tabs' designs the later is kept, and neither plate changes" {
  set_time_limit(10m)
  (first, second) = (open_page(), open_page())
  for tab in [first, second] { tab.click("Fresh plate") }

  // This tab is hidden before its next frame, and comes back after the other has plated.
  tap_dot(first, "Beet gel", 0.0, 0.0)
  first.hide()
  for x in [-20.0, 20.0] { tap_dot(second, "Beet gel", x, 0.0) }
  wait(1s)
  first.show()
  wait(1s)
  expect (plated_in(first)[2], plated_in(second)[2]) == (2, 4)
  first.reload()
  expect plated_in(first)[2] == 4
}

// ## Damaged text and full storage

test "a damaged design isn't used, the page says so, and the next is kept as usual" {
  set_time_limit(10m)
  tab = open_page()
  tab.click("Fresh plate")
  tap_dot(tab, "Beet gel", 0.0, 0.0)
  for damage in Damage.all {
    text = damaged(tab.stored(:local, "design") else panic("nothing is stored"), damage)
    tab.store(:local, "design", text)
    tab.reload()
    wait(1s)
    expect is_chef_plating(tab) and tab.texts(css(".notice")) == [design_unreadable]
    expect tab.stored(:local, "design") == text

    tab.click("Fresh plate")
    tap_dot(tab, "Beet gel", 0.0, 0.0)
    expect tab.count(css(".notice")) == 0
    tab.reload()
    expect plated_in(tab) == [0, 0, 2, 0, 0, 0, 0] and tab.count(css(".notice")) == 0
  }
}

test "while the browser's storage is full, play goes on and the page says so" {
  set_time_limit(10m)
  tab = open_page()
  expect tab.count(css(".notice")) == 0
  tab.set_storage_full(true)
  tab.click("Fresh plate")
  tap_dot(tab, "Beet gel", -20.0, 0.0)
  expect plated_in(tab)[2] == 2 and tab.texts(css(".notice")) == [design_unstored]

  tab.set_storage_full(false)
  tap_dot(tab, "Beet gel", 20.0, 0.0)
  expect tab.count(css(".notice")) == 0
  tab.reload()
  expect plated_in(tab)[2] == 4
}
