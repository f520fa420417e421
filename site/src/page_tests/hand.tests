// Plating by mouse, finger and keyboard, and taking over from the chef.
import test_tabs { BrowserTab, css, wait }
import ../stroke { Tool }
import ../views/help
import ./colors { color_on_plate, look, name_of }
import ./tabs { ask_for_special, hold, is_chef_plating, open_page, place, point_at, wait_for_frame }

with test_tabs

// The plate is the first thing that Tab reaches.
fn go_to_fresh_plate(tab: BrowserTab) {
  for key in ["f", "1", "tab"] { tab.press(key) }
}

// ## The pointer

test "the page opens on the chef at work, who steps aside when the plate is touched" {
  set_time_limit(10m)
  tab = open_page(has_gpu: true)
  look(tab)
  expect tab.texts(css(".hint"))
    == ["The chef is plating “Two comets”. Touch the plate to take over."]
  expect name_of(color_on_plate(tab, -20.0, -24.0)) == "carrot"
  expect name_of(color_on_plate(tab, 20.0, 24.0)) == "green"

  point_at(tab, 0.0, 30.0)
  tab.pointer_down()
  wait_for_frame()
  expect tab.texts(css(".hint")) == ["Tap for a dot, hold for a larger one, or drag for a row."]

  tab.pointer_up()
  ask_for_special(tab, "Sunflower")
  expect tab.texts(css("h2")) == ["Table 4: Captain Reyes would like"]
  expect tab.attribute("Warm", "aria-pressed") == "true"
}

test "on a phone, a finger plates" {
  set_time_limit(10m)
  tab = open_page(has_gpu: true)
  tab.click("Fresh plate")
  tab.resize(390, 760)
  tab.tap("Pea purée")
  tab.tap("Spoon")
  (from, to) = (place(tab, -30.0, 0.0), place(tab, 30.0, 0.0))
  tab.finger_down(css("canvas"), from.0, from.1)

  // A second finger that brushes the plate meanwhile does nothing.
  stray = place(tab, 0.0, 30.0)
  tab.finger_down(css("canvas"), stray.0, stray.1, finger: 2)
  tab.finger_up(finger: 2)
  tab.finger_move(css("canvas"), to.0, to.1)
  tab.finger_up()
  look(tab)
  expect name_of(color_on_plate(tab, 0.0, 1.0)) == "green"
  expect name_of(color_on_plate(tab, 0.0, 30.0)) == "china"
}

// ## The keyboard

test "the arrows take over from the chef, and draw the way that they point" {
  set_time_limit(10m)
  tab = open_page(has_gpu: true)
  tab.press("tab")
  expect is_chef_plating(tab) and tab.is_visible(css(".keys"))
  hold(tab, "up", 660ms)
  expect not is_chef_plating(tab)

  for key in ["f", "s", "3"] { tab.press(key) }
  tab.key_down("space")
  hold(tab, "left", 1s)
  tab.key_up("space")
  hold(tab, "down", 1s)
  look(tab)
  colors = [(-15.0, -20.0), (15.0, -20.0), (-30.0, -5.0)].map(
    ((x, y)) => "{name_of(color_on_plate(tab, x, y))}"
  )
  expect colors == ["beet", "china", "china"]
}

test "an order can be filled with the keyboard alone" {
  set_time_limit(10m)
  tab = open_page()
  go_to_fresh_plate(tab)
  tab.press("s")
  for (sauce, arrow) in [("1", "left"), ("2", "right"), ("3", "down")] {
    tab.press(sauce)
    hold(tab, arrow, 800ms)
    hold(tab, "space", 2s)
  }

  expect tab.texts(css(".order .met"))
    == ["Carrot purée, 11.3 of 8 ml", "Pea purée, 8.0 of 5 ml", "Beet gel, 4.5 of 1 ml"]
}

// Only a stroke that makes a difference to the dish leaves nothing to redo.
test "every utensil works from the keyboard, in every direction" {
  set_time_limit(10m)
  tab = open_page()
  go_to_fresh_plate(tab)
  tab.press("s")
  tab.press("5")
  hold(tab, "space", 1s)
  tab.press("1")
  for tool in Tool.all {
    tab.press(help.letter_for(tool))
    for (arrow, back) in [("left", "right"), ("right", "left"), ("up", "down"), ("down", "up")] {
      tab.press("f")
      tab.press("ctrl+z")
      wait_for_frame()
      expect tab.is_enabled("Redo")

      tab.key_down("space")
      hold(tab, arrow, 400ms)
      tab.key_up("space")
      hold(tab, back, 400ms)
      expect (tool, arrow, tab.is_disabled("Redo")) == (tool, arrow, true)
      tab.press("ctrl+z")
    }
  }
}

test "keys that are still down when the focus leaves the plate stop pouring" {
  set_time_limit(10m)
  tab = open_page()
  go_to_fresh_plate(tab)
  tab.press("s")
  tab.key_down("space")
  tab.key_down("right")
  wait(300ms)
  tab.press("tab")
  wait_for_frame()
  left = tab.texts(css(".spoons .carrot small"))
  wait(1s)
  expect left != ["stiff, 75.0 ml"] and tab.texts(css(".spoons .carrot small")) == left
}

test "a mouse that's jogged doesn't drag the keyboard's stroke, or end it" {
  set_time_limit(10m)
  tab = open_page()
  go_to_fresh_plate(tab)
  tab.press("s")
  hold(tab, "space", 1s)
  undisturbed = tab.texts(css(".spoons .carrot small"))
  tab.press("f")
  tab.key_down("space")
  point_at(tab, 40.0, 0.0)
  tab.hover("Send it out")
  wait(1s)
  tab.key_up("space")
  expect tab.texts(css(".spoons .carrot small")) == undisturbed
    and undisturbed != ["stiff, 75.0 ml"]
}
