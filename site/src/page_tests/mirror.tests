// The Mirror button and its key.
import test_tabs { BrowserTab, becomes_true, css, wait }
import ../dish { Dish }
import ../helpers { disc_of, lay_disc, lay_slab, too_much_to_mirror }
import ../sauces { Sauce }
import ./colors { color_on_plate, look, name_of }
import ./tabs {
  design_unstored, ledger_of, open_at, open_page, plated_in, point_at, stored_design, tap_dot,
  wait_for_frame,
}

with test_tabs

// What shows where the dot of beet is tapped, opposite that, and where the dot of pea is.
fn dots_shown(tab: BrowserTab) -> List<Text> {
  point_at(tab, 60.0, 50.0)
  look(tab)
  [(-20.0, -10.0), (20.0, -10.0), (25.0, 5.0)].map(
    ((x, y)) => "{name_of(color_on_plate(tab, x, y))}"
  )
}

test "Mirror draws the right half to match, and that's undone, redone and reloaded" {
  set_time_limit(10m)
  tab = open_page(has_gpu: true)
  tab.click("Fresh plate")
  tap_dot(tab, "Beet gel", -20.0, -10.0)
  tap_dot(tab, "Pea purée", 25.0, 5.0)
  tab.click("Mirror")
  expect dots_shown(tab) == ["beet", "beet", "china"] and plated_in(tab) == [0, 0, 4, 0, 0, 0, 0]
  tab.click("Undo")
  expect dots_shown(tab) == ["beet", "china", "green"]
  tab.click("Redo")
  tab.reload()
  tab.set_gpu_drawing(false)
  expect dots_shown(tab) == ["beet", "beet", "china"] and plated_in(tab) == [0, 0, 4, 0, 0, 0, 0]
}

test "M ends a stroke, and does nothing on the ride or once the bill has come" {
  set_time_limit(10m)
  tab = open_page()
  for key in ["f", "1", "s"] { tab.press(key) }
  point_at(tab, -20.0, 0.0)
  tab.pointer_down()
  wait(500ms)
  tab.press("m")
  wait(1s)
  tab.pointer_up()
  both = stored_design(tab)?.dish else panic("it wasn't kept")
  tab.press("ctrl+z")
  heap = stored_design(tab)?.dish else panic("it wasn't kept")
  expect both.tally(:carrot).plate == 2 * heap.tally(:carrot).plate and not heap.is_bare()
  tab.press("ctrl+z")
  expect plated_in(tab).sum() == 0

  for key in ["ctrl+shift+z", "o"] { tab.press(key) }
  ledger = ledger_of(tab)
  for shown in ["Take it back", "Touch it up"] {
    expect becomes_true(30s, () => tab.is_visible(shown))
    tab.press("m")
    expect ledger_of(tab) == ledger and tab.is_visible(shown) and stored_design(tab)?.dish == heap
  }
}

test "however long M is held over running gravy, one undo brings back the design" {
  set_time_limit(10m)
  var dish = disc_of(:gravy, -5)
  lay_disc(edit dish, :pea, 40, 0, 3, 1000)
  tab = open_at(1, dish)
  tab.key_down("m")
  for _ in 0..5 {
    wait_for_frame()
    tab.key_repeat("m")
  }

  tab.key_up("m")
  expect plated_in(tab)[1] == 0
  tab.press("ctrl+z")
  expect plated_in(tab)[1] == 2 and tab.is_disabled("Undo")
}

test "a mirror that needs more sauce than there is says so, and works once some is scooped up" {
  set_time_limit(10m)
  refusal = "There isn't enough carrot purée left to mirror the plate."
  tab = open_at(1, too_much_to_mirror())
  (ledger, stored) = (ledger_of(tab), tab.stored(:local, "design"))
  tab.click("Mirror")
  point_at(tab, -22.0, 0.0)
  expect ledger_of(tab) == ledger and tab.stored(:local, "design") == stored
  expect tab.is_disabled("Undo") and tab.texts(css(".notice")) == [refusal]

  tab.click("Scoop")
  expect tab.count(css(".notice")) == 0
  point_at(tab, -22.0, -20.0)
  tab.pointer_down()
  point_at(tab, -22.0, 20.0)
  tab.pointer_up()
  tab.click("Mirror")
  expect plated_in(tab)[0] > 450 and plated_in(tab)[2] == 0 and tab.count(css(".notice")) == 0
}

test "a refused mirror names the first sauce that's short, and hides another notice for a while" {
  set_time_limit(10m)
  var dish = Dish()
  for (sauce, y) in [(Sauce.pea, -28), (:butter, 4)] {
    lay_slab(edit dish, sauce, -45, y, (40, 25), 5000)
  }

  tab = open_at(1, dish)
  tab.set_storage_full(true)
  tab.type("Line", "coast")
  expect tab.texts(css(".notice")) == [design_unstored]
  tab.click("Mirror")
  expect tab.texts(css(".notice")) == ["There isn't enough pea purée left to mirror the plate."]
  tab.click("Scoop")
  expect tab.texts(css(".notice")) == [design_unstored]
  expect plated_in(tab) == [0, 400, 0, 0, 0, 0, 400]
}
