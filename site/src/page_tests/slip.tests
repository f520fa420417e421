// What the slip says: the order, the journey and the bill.
import test_tabs { css, wait }
import ../book { entry_with_design }
import ../design { Design }
import ../dish { Dish }
import ../helpers { dot_of_beet, lay_slab, specks, spot, worst_dish }
import ./tabs {
  ask_for_special, book_in, ledger_of, open_at, open_page, plated_in, reception_in, reopen_at,
  send_out, store_entry, stored_entry, table_in, wait_for_chef, wait_for_frame,
}

with test_tabs

// ## The order

test "the order is ticked off as it's filled, and a dish that holds earns three stars" {
  set_time_limit(10m)
  tab = open_page()
  ask_for_special(tab, "Sunflower")
  expect tab.texts(css(".order li"))
    == ["Pea purée, 0.0 of 12 ml", "Butter, 0.0 of 3 ml", "A warmed plate"]
  expect tab.texts(css(".order .met")) == ["A warmed plate"]
  wait_for_chef(tab)
  expect tab.count(css(".order .met")) == 3
  tab.click("Cold")
  wait_for_frame()
  expect tab.texts(css(".order .met")) == ["Pea purée, 13.7 of 12 ml", "Butter, 3.9 of 3 ml"]

  tab.click("Warm")
  tab.click("Send it out")
  wait(26s)
  expect tab.texts(css(".checks .met"))
    == ["As ordered", "88% in place The ordered sauces set this figure.", "Nothing spilled"]
  expect tab.name_of(css(".stars")) == "3 of 3 stars" and tab.count(css(".stars .earned")) == 3

  tab.click("Touch it up")
  wait_for_frame()
  expect tab.count(css(".order .met")) == 3
}

test "the slip shows each amount and wish, and the bill names all that was short or unmet" {
  set_time_limit(10m)
  tab = open_at(9, worst_dish())
  expect tab.texts(css("h2")) == ["Table 9: Maestro Bellini would like"]
  expect tab.value("Line") == "alpine"
  expect tab.texts(css(".order li")) == [
    "Carrot purée, <0.1 of 20 ml",
    "Cream, <0.1 of 3 ml",
    "Gravy, 1.5 of 3 ml",
    "Herb oil, <0.1 of 3 ml",
    "A warmed plate",
    "Cream, gravy and oil kept apart",
    "A clean rim",
  ]
  expect tab.count(css(".order .met")) == 0

  send_out(tab)
  expect tab.texts(css(".checks small")) == [
    "Short: carrot purée, cream, gravy, herb oil",
    "Unmet: a warmed plate; cream, gravy and oil kept apart; a clean rim",
    "The ordered sauces set this figure.",
  ]

  tab.click("Next plate")
  wait_for_frame()
  expect tab.texts(css(".order .met")) == ["Cream, gravy and oil kept apart", "A clean rim"]
}

test "the slip overlooks a trace, and an entry that a trace once earned stays in the book" {
  set_time_limit(10m)
  tab = open_at(3, specks(1249, 1249))
  expect tab.texts(css(".order .met")) == ["No purée"]
  design = Design { dish: specks(12, 0), warmth: :cold, table: 1 }
  store_entry(tab, entry_with_design(design, stars: 2, held: 100))
  reopen_at(tab, 3, specks(1249, 1250))
  expect tab.count(css(".order .met")) == 0
  expect book_in(tab) == ["2 of 27 stars", "1: 2 of 3 stars, 100% in place"]
}

test "the menu of lines says how wild each one is, in a window that's at least 420 wide" {
  set_time_limit(10m)
  tab = open_page(window: (420, 760))
  expect tab.texts(css("option"))
    == ["Meadow Local (gentle)", "Coast Express (lively)", "Alpine Spiral (wild)"]
  tab.resize(419, 760)
  expect tab.texts(css("option")) == ["Meadow Local", "Coast Express", "Alpine Spiral"]
}

// ## The journey

test "a dish that's taken back in mid-ride is as it was sent, and nothing is stored or earned" {
  set_time_limit(10m)
  var pool = Dish()
  lay_slab(edit pool, :gravy, -12, -12, (25, 25), 3000)
  tab = open_at(7, pool)
  tab.click("Send it out")
  sent = tab.stored(:local, "design")
  wait(10s)
  expect tab.texts(css(".stretch")) == ["Spiral Tunnel"] and plated_in(tab)[4] < 150

  if each(false, true) { tab.click("Take it back") } else { tab.press("b") }
  expect table_in(tab) == "Table 7" and tab.is_visible("Send it out")
  expect ledger_of(tab)[4] == "Gravy 15.0 ml 60.0 ml 0.0 ml 75.0 ml"
  expect tab.stored(:local, "design") == sent and book_in(tab) == ["0 of 27 stars"]
}

// ## The bill

test "the millpond and the engine each earn one star from the Countess" {
  set_time_limit(10m)
  (special, short, held) = each(
    ("The millpond", "carrot purée", "64% in place, under 75%"),
    ("Full steam", "gravy", "69% in place, under 75% The ordered sauces set this figure."),
  )
  tab = open_page()
  ask_for_special(tab, special)
  wait_for_chef(tab)
  send_out(tab)
  expect tab.name_of(css(".stars")) == "1 of 3 stars"
  expect tab.texts(css(".checks li")) == ["Not as ordered Short: {short}", held, "Nothing spilled"]
  expect tab.texts(css("blockquote > *"))
    == ["“One can see what the chef meant, before the bends.”", "The Countess"]
}

test "on the bill and in the book, an earned star is solid and an unearned one is hollow" {
  set_time_limit(10m)
  tab = open_at(1, dot_of_beet())
  send_out(tab)
  tab.click("Guest book")
  expect [".score", ".book"].map(part => tab.texts(css("{part} .stars span")).join(""))
    == ["★★☆", "★★☆"]

  for button in ["Close", "Next plate"] { tab.click(button) }
  send_out(tab)
  expect tab.texts(css(".stars span")).join("") == "☆☆☆"
}

test "a plate of traces earns what a bare one does, though the ledger shows them" {
  set_time_limit(10m)
  tab = open_at(1, specks(1249, 1249))
  send_out(tab)
  expect tab.name_of(css(".stars")) == "0 of 3 stars" and tab.count(css(".outcomes li")) == 0
  expect tab.has_text(css("blockquote"), "Very minimal.") and stored_entry(tab, 1) is none
  expect ledger_of(tab)[..2]
    == ["Carrot purée a drop 75.0 ml 0.0 ml 75.0 ml", "Pea purée a drop 75.0 ml 0.0 ml 75.0 ml"]

  reopen_at(tab, 1, specks(1250, 1249))
  send_out(tab)
  expect tab.texts(css(".outcomes li")) == ["Carrot purée 100%"]
  expect book_in(tab) == ["2 of 27 stars", "1: 2 of 3 stars, 100% in place"]
}

test "a trace on the plate and a drop on the cloth earn no star" {
  set_time_limit(10m)
  var dish = specks(1249, 0)
  dish.pour(:gravy, spot(61, 0), 400)
  tab = open_at(1, dish)
  send_out(tab)
  expect tab.name_of(css(".stars")) == "0 of 3 stars"
  expect tab.texts(css("blockquote p")) == ["“Very minimal. Is the next course a plate as well?”"]
  expect tab.texts(css(".checks li"))[1..] == ["0% in place, under 75%", "Spilled a drop"]
  expect reception_in(tab) == "It takes a star to get into the guest book."
}
