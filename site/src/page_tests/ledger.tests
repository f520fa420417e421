// The ledger's account of where each sauce is.
import test_tabs { css, wait }
import ./tabs { ask_for_special, figures_in, open_page, point_at, wait_for_chef, wait_for_frame }

with test_tabs

test "the ledger accounts for all of each sauce" {
  set_time_limit(10m)
  tab = open_page(has_gpu: true)
  tab.click("Fresh plate")
  tab.press("2")
  tab.press("w")
  point_at(tab, 0.0, 0.0)
  tab.pointer_down()
  tab.pointer_up()
  tab.click("Ledger")
  wait_for_frame()
  expect tab.texts(css("tbody tr"))[..2]
    == ["Carrot purée 0.0 ml 75.0 ml 0.0 ml 75.0 ml", "Pea purée 7.1 ml 67.9 ml 0.0 ml 75.0 ml"]

  tab.click("Close")
  tab.press("ctrl+z")
  wait_for_frame()
  expect tab.texts(css(".spoons .pea small")) == ["soft, 75.0 ml"]
}

test "the bill and the ledger show a spill, and the next plate has none" {
  set_time_limit(10m)
  tab = open_page()
  ask_for_special(tab, "Tempting fate")
  wait_for_chef(tab)
  tab.press("o")
  wait(26s)
  expect tab.texts(css(".checks li")) == [
    "Not as ordered Short: pea purée",
    "4% in place, under 75% The ordered sauces set this figure.",
    "Spilled 1.6 ml",
  ]
  expect tab.count(css(".checks .met")) == 0 and tab.count(css(".stars .earned")) == 0
  tab.click("Ledger")
  expect tab.texts(css("tbody tr"))[3..6] == [
    "Cream 5.5 ml 69.5 ml a drop 75.0 ml",
    "Gravy 5.7 ml 68.2 ml 1.1 ml 75.0 ml",
    "Herb oil 6.8 ml 67.7 ml 0.5 ml 75.0 ml",
  ]

  tab.click("Close")
  tab.click("Next plate")
  tab.click("Ledger")
  wait_for_frame()
  expect tab.texts(css("tbody tr")).count(row => row.ends_with(" 0.0 ml 75.0 ml 0.0 ml 75.0 ml"))
    == 7
}

test "each row of the ledger adds up, all through a ride that spills" {
  set_time_limit(10m)
  tab = open_page()
  ask_for_special(tab, "Tempting fate")
  wait_for_chef(tab)
  tab.press("o")
  tab.click("Ledger")
  for _ in 0..26 {
    wait(1s)
    rows = tab.texts(css("tbody tr"))
    expect rows.size == 7
    for row in rows {
      [plate, spoon, cloth, total] = figures_in(row) else panic("not four figures: {row}")
      expect (row, plate + spoon + cloth, total) == (row, 750, 750)
    }
  }
}
