// The first plate that README.md shows a newcomer.
import test_tabs { becomes_true, css, wait }
import ./tabs { book_in, choose_in_book, open_page, point_at, send_out }

with test_tabs

// The chef is plating at first, then riding, and then at work for another table.
test "the first plate earns three stars, whenever it's begun and however long the spoon is held" {
  set_time_limit(10m)
  (watching, overheld) = each((0s, 0s), (20s, 300ms), (45s, 5s))
  tab = open_page()
  wait(watching)
  choose_in_book(tab, "Take the order at table 1")
  for button in ["Fresh plate", "Spoon"] { tab.click(button) }
  for done, (sauce, x) in [("Carrot purée", -30.0), ("Pea purée", 0.0), ("Beet gel", 30.0)] {
    tab.click(sauce)
    point_at(tab, x, 0.0)
    tab.pointer_down()
    expect becomes_true(2s, () => tab.count(css(".order .met")) == done + 1)
    wait(overheld)
    tab.pointer_up()
  }

  send_out(tab)
  expect tab.name_of(css(".stars")) == "3 of 3 stars" and book_in(tab)[0] == "3 of 27 stars"
}
