// What the slip says: the order, the journey and the bill.
import test_tabs { css, wait }
import ../book { entry_with_design }
import ../helpers { dot_of_beet, specks, worst_dish }
import ../kept { Kept }
import ./tabs {
  ask_for_special, book_in, ledger_of, open_at, open_page, reopen_at, send_out, store_entry,
  stored_entry, wait_for_chef, wait_for_frame,
}

with test_tabs

// ## The order

test "the order is ticked off as it's filled, and a dish that holds earns three stars" {
  set_time_limit(10m)
  tab = open_page()
  ask_for_special(tab, "Sunflower")
  expect tab.texts(css(".order li"))
    == ["Pea purée, 0.0 of 12 ml", "Butter, 0.0 of 3 ml", "A warmed plate"]
  expect tab.texts(css(".order .met")) == ["A warmed plate"]
  wait_for_chef(tab)
  expect tab.count(css(".order .met")) == 3
  tab.click("Cold")
  wait_for_frame()
  expect tab.texts(css(".order .met")) == ["Pea purée, 13.7 of 12 ml", "Butter, 3.9 of 3 ml"]

  tab.click("Warm")
  tab.click("Send it out")
  wait(26s)
  expect tab.texts(css(".checks .met"))
    == ["As ordered", "88% in place The ordered sauces set this figure.", "Nothing spilled"]
  expect tab.name_of(css(".stars")) == "3 of 3 stars" and tab.count(css(".stars .earned")) == 3

  tab.click("Touch it up")
  wait_for_frame()
  expect tab.count(css(".order .met")) == 3
}

test "the slip shows each amount and wish, and the bill names all that was short or unmet" {
  set_time_limit(10m)
  tab = open_at(9, worst_dish())
  expect tab.texts(css("h2")) == ["Table 9: Maestro Bellini would like"]
  expect tab.value("Line") == "alpine"
  expect tab.texts(css(".order li")) == [
    "Carrot purée, <0.1 of 20 ml",
    "Cream, <0.1 of 3 ml",
    "Gravy, 1.5 of 3 ml",
    "Herb oil, <0.1 of 3 ml",
    "A warmed plate",
    "Cream, gravy and oil kept apart",
    "A clean rim",
  ]
  expect tab.count(css(".order .met")) == 0

  send_out(tab)
  expect tab.texts(css(".checks small")) == [
    "Short: carrot purée, cream, gravy, herb oil",
    "Unmet: a warmed plate; cream, gravy and oil kept apart; a clean rim",
    "The ordered sauces set this figure.",
  ]

  tab.click("Next plate")
  wait_for_frame()
  expect tab.texts(css(".order .met")) == ["Cream, gravy and oil kept apart", "A clean rim"]
}

test "the slip overlooks a trace, and an entry that a trace once earned stays in the book" {
  set_time_limit(10m)
  tab = open_at(3, specks(1249, 1249))
  expect tab.texts(css(".order .met")) == ["No purée"]
  design = Kept { dish: specks(12, 0), warmth: :cold, table: 1 }
  store_entry(tab, entry_with_design(design, stars: 2, held: 100))
  reopen_at(tab, 3, specks(1249, 1250))
  expect tab.count(css(".order .met")) == 0
  expect book_in(tab) == ["2 of 27 stars", "1: 2 of 3 stars, 100% in place"]
}

// ## The bill

test "on the bill and in the book, an earned star is solid and an unearned one is hollow" {
  set_time_limit(10m)
  tab = open_at(1, dot_of_beet())
  send_out(tab)
  tab.click("Guest book")
  expect [".score", ".book"].map(part => tab.texts(css("{part} .stars span")).join(""))
    == ["★★☆", "★★☆"]

  for button in ["Close", "Next plate"] { tab.click(button) }
  send_out(tab)
  expect tab.texts(css(".stars span")).join("") == "☆☆☆"
}

test "a plate of traces earns what a bare one does, though the ledger shows them" {
  set_time_limit(10m)
  tab = open_at(1, specks(1249, 1249))
  send_out(tab)
  expect tab.name_of(css(".stars")) == "0 of 3 stars" and tab.count(css(".outcomes li")) == 0
  expect tab.has_text(css("blockquote"), "Very minimal.") and stored_entry(tab, 1) is none
  expect ledger_of(tab)[..2]
    == ["Carrot purée a drop 75.0 ml 0.0 ml 75.0 ml", "Pea purée a drop 75.0 ml 0.0 ml 75.0 ml"]

  reopen_at(tab, 1, specks(1250, 1249))
  send_out(tab)
  expect tab.texts(css(".outcomes li")) == ["Carrot purée 100%"]
  expect book_in(tab) == ["2 of 27 stars", "1: 2 of 3 stars, 100% in place"]
}
