// How a sheet opens and closes, and what the help says.
import test_tabs { BrowserTab, css }
import ./tabs { Pointer, open_page, tab_to }

with test_tabs

fn shows_in_sheet(tab: BrowserTab, part: Str) -> Bool {
  (box, sheet) = (tab.bounding_boxes(css("dialog {part}"))[0], tab.bounding_box(css("dialog")))
  box.y >= sheet.y and box.y + min(box.height, 40.0) <= sheet.y + sheet.height
}

test "each button on the sill opens its sheet at the heading every time, and keys close it" {
  set_time_limit(10m)
  tab = open_page(pointer: each(Pointer.all), window: (1280, 800))
  tab.press("f")
  for (width, height) in [(390, 664), (320, 568), (568, 320), (844, 390), (1366, 650)] {
    tab.resize(width, height)
    for nth in 1..=tab.count(css("#wall button")) {
      button = css("#wall button:nth-of-type({nth})")
      for key in ["escape", "enter"] {
        tab.press_in(button, "enter")
        is_at_top = shows_in_sheet(tab, "h2") and shows_in_sheet(tab, "p")
        expect (width, nth, is_at_top) == (width, nth, true)

        tab.scroll_by(css("dialog"), 0.0, 5000.0)
        if key == "enter" { tab_to(tab, "Close") }
        tab.press(key)
        expect tab.count(css("dialog")) == 0 and tab.is_focused(button)
      }
    }
  }
}

test "on a phone, a click opens the help at its heading and its first paragraph" {
  set_time_limit(10m)
  tab = open_page(pointer: :finger, window: (390, 664))
  tab.press("f")
  tab.click("How to play")
  expect shows_in_sheet(tab, "h2") and shows_in_sheet(tab, "p")
}

test "the help explains the stars, and lists the keys" {
  set_time_limit(10m)
  tab = open_page()
  tab.click("How to play")
  expect tab.has_text(css("dialog"), "one for a clean tablecloth")
    and tab.has_text(css("dialog dl"), "Skewer")
  expect tab.texts(css("dialog dl")).join("").contains(" Mirror M ")
  expect tab.has_text(css("dialog"), "Letting liquids settle")
}
