// What the GPU draws. These open the page on one that's drawn in software, and look at its pixels.
import test_tabs { BrowserTab, TestColor, css, wait }
import ../stroke { Tool }
import ../views/help
import ./colors { color_on_plate, look, name_of }
import ./tabs { hold, open_page, place, point_at, spoon_out }

with test_tabs

// A serving spoon's bowl is at the left end of its button. `off` is a share of the button's height.
fn color_in_spoon(tab: BrowserTab, sauce: Str, off: F64 = 0.0) -> TestColor {
  box = tab.bounding_box(sauce)
  tab.color_at(css("canvas"), box.x + box.width * 0.19, box.y + box.height * (0.5 + off))
}

// A skewer is only a pixel or two wide, so this takes a patch of them.
fn colors_around(tab: BrowserTab, x: F64, y: F64) -> List<TestColor> {
  (page_x, page_y) = place(tab, x, y)
  List.filled_by(16, k => {
    tab.color_at(css("canvas"), page_x + F64(k % 4) * 2.0, page_y + F64(k / 4) * 2.0)
  })
}

fn contrast(a: TestColor, b: TestColor) -> Int {
  max((a.r - b.r).abs(), max((a.g - b.g).abs(), (a.b - b.b).abs()))
}

// y runs from 0 to 1 down the wall, and x is in the wall's heights from its middle.
fn color_on_wall(tab: BrowserTab, x: F64, y: F64) -> TestColor {
  wall = tab.bounding_box(css("#wall"))
  tab.color_at(css("canvas"), wall.width / 2.0 + x * wall.height, y * wall.height)
}

// x and y are in radii of the saucer, from halfway between it and the glass.
fn color_in_setting(tab: BrowserTab, x: F64, y: F64) -> TestColor {
  box = tab.bounding_box(css("#setting"))
  radius = min(box.width * 0.4, box.height * 0.2)
  tab.color_at(
    css("canvas"),
    box.x + box.width / 2.0 + x * radius,
    box.y + box.height / 2.0 + y * radius,
  )
}

// ## The plate and the utensils

test "the plate lies on the cloth, and each sauce shows where it's spooned" {
  set_time_limit(10m)
  tab = open_page(has_gpu: true)
  tab.click("Fresh plate")
  servings = [
    ("Carrot purée", -30.0, -15.0, "carrot"),
    ("Pea purée", -10.0, -15.0, "green"),
    ("Beet gel", 10.0, -15.0, "beet"),
    ("Butter", 30.0, -15.0, "butter"),
    ("Cream", -26.0, 15.0, "cream"),
    ("Gravy", 0.0, 15.0, "brown"),
    ("Herb oil", 26.0, 15.0, "green"),
  ]

  for (sauce, x, y, _) in servings { spoon_out(tab, sauce, x, y) }
  point_at(tab, 60.0, 50.0)
  look(tab)
  for (_, x, y, color) in servings { expect name_of(color_on_plate(tab, x, y)) == color }
  expect name_of(color_on_plate(tab, 0.0, -35.0)) == "china"
  expect name_of(color_on_plate(tab, 58.05, 0.0)) == "navy"
  expect name_of(color_on_plate(tab, -55.0, -50.0)) == "linen"
}

test "each spoon shows its sauce, and empties as it's used" {
  set_time_limit(10m)
  tab = open_page(has_gpu: true)
  tab.click("Fresh plate")
  look(tab)
  colors = ["Carrot purée", "Pea purée", "Beet gel", "Cream", "Gravy", "Herb oil", "Butter"].map(
    sauce => "{name_of(color_in_spoon(tab, sauce, off: 0.15))}"
  )
  expect colors == ["carrot", "green", "beet", "cream", "brown", "green", "butter"]
  expect tab.texts(css(".spoons .carrot small")) == ["stiff, 75.0 ml"]

  tab.click("Carrot purée")
  tab.click("Spoon")
  point_at(tab, -40.0, -30.0)
  tab.pointer_down()
  for y in [-30.0, -15.0, 0.0, 15.0, 30.0] {
    point_at(tab, 40.0, y)
    point_at(tab, -40.0, y + 7.0)
  }

  tab.pointer_up()
  look(tab)
  expect tab.texts(css(".spoons .carrot small")) == ["stiff, 0.0 ml"]
  expect name_of(color_in_spoon(tab, "Carrot purée", off: 0.15)) != "carrot"
}

test "the utensil follows the pointer, with its sauce in it" {
  set_time_limit(10m)
  tab = open_page(has_gpu: true)
  tab.click("Fresh plate")
  tab.click("Beet gel")
  tab.click("Spoon")
  point_at(tab, 20.0, -10.0)
  look(tab)
  expect name_of(color_on_plate(tab, 20.0, -10.0)) == "beet"
  point_at(tab, -20.0, 20.0)
  look(tab)
  expect name_of(color_on_plate(tab, 20.0, -10.0)) == "china"
}

test "every utensil shows where the hand is before it's pressed, on china and on the dark rim" {
  set_time_limit(20m)
  tab = open_page(has_gpu: true)
  tab.click("Fresh plate")
  places = [(20.0, -10.0), (-40.0, -41.0)]
  look(tab)
  bare = places.map(((x, y)) => colors_around(tab, x, y))
  for tool in Tool.all {
    tab.press(help.letter_for(tool))
    for at, (x, y) in places {
      point_at(tab, x, y)
      look(tab)
      colors = colors_around(tab, x, y)
      shows = List.filled_by(16, k => contrast(colors[k], bare[at][k])).any(step => step > 40)
      expect (tool, x, shows) == (tool, x, true)
    }
  }
}

test "Tip marks where the hand is, and the plate stays level until it's pressed" {
  set_time_limit(10m)
  tab = open_page(has_gpu: true)
  for key in ["f", "t", "tab"] { tab.press(key) }
  hold(tab, "right", 1s)
  look(tab)
  expect name_of(color_on_plate(tab, 31.0, 0.0)) != "china"
  expect name_of(color_on_plate(tab, -31.0, 0.0)) == "china"
  for x in [-58.05, 58.05] { expect name_of(color_on_plate(tab, x, 0.0)) == "navy" }
}

test "on a hot plate, butter melts into a golden pool that runs when the plate is tipped" {
  set_time_limit(10m)
  tab = open_page(has_gpu: true)
  tab.click("Fresh plate")
  spoon_out(tab, "Butter", 0.0, 0.0, 500ms)
  point_at(tab, 60.0, 50.0)
  look(tab)
  expect name_of(color_on_plate(tab, 13.0, 0.0)) == "china"

  tab.click("Hot")
  wait(8s)
  look(tab)
  pool = color_on_plate(tab, 13.0, 0.0)
  expect name_of(pool) == "butter" and pool.b < 110
  expect name_of(color_on_plate(tab, 34.0, 0.0)) == "china"

  // The plate slides toward the hand, which leaves bare cloth where its far rim was.
  tab.click("Tip")
  point_at(tab, 58.0, 0.0)
  tab.pointer_down()
  wait(1500ms)
  look(tab)
  expect name_of(color_on_plate(tab, -59.3, 0.0)) == "linen"
  tab.pointer_up()
  wait(1s)
  look(tab)
  expect name_of(color_on_plate(tab, 34.0, 0.0)) == "butter"
}

test "gravy that's poured over the rim stains the cloth" {
  set_time_limit(10m)
  tab = open_page(has_gpu: true)
  tab.click("Fresh plate")
  spoon_out(tab, "Gravy", -55.0, 0.0, 1s)
  point_at(tab, 60.0, 50.0)
  look(tab)
  expect name_of(color_on_plate(tab, -63.0, 0.0)) == "brown"
  expect name_of(color_on_plate(tab, 66.0, 0.0)) == "linen"
}

// ## The carriage and the ride

test "the window shows fields on one line and the sea on another, between red curtains" {
  set_time_limit(10m)
  tab = open_page(has_gpu: true)
  tab.click("Fresh plate")
  look(tab)
  (field, curtain) = (color_on_wall(tab, 0.6, 0.68), color_on_wall(tab, 1.8, 0.3))
  expect field.g > field.b + 25
  expect curtain.r > 60 and curtain.g < 40

  tab.type("Line", "coast")
  wait(2s)
  look(tab)
  sea = color_on_wall(tab, 0.6, 0.68)
  expect sea.b > sea.r + 30
}

test "a delivered plate appears beside the one that left the kitchen" {
  set_time_limit(20m)
  tab = open_page(has_gpu: true)
  tab.click("Fresh plate")
  spoon_out(tab, "Carrot purée", -25.0, -25.0, 1s)
  spoon_out(tab, "Gravy", 5.0, 10.0, 400ms)
  tab.type("Line", "alpine")
  wait(100ms)
  expect tab.texts(css("h2")) == ["Table 7: The Countess would like"]
  expect tab.texts(css(".order li")) == ["Carrot purée, 7.7 of 15 ml", "Gravy, 0.9 of 8 ml"]

  start = tab.bounding_box(css(".train"))
  tab.click("Send it out")
  wait(6s)
  expect tab.texts(css(".stretch")) == ["Devil's Elbow"]
  expect tab.bounding_box(css(".train")).x > start.x + 30.0
  expect tab.texts(css(".lean")) == ["Leaning 16° toward the aisle"]

  // The wine and the olives have gone to the aisle's side, and the horizon has sunk in the window.
  look(tab)
  horizon = color_on_wall(tab, 0.6, 0.42)
  expect horizon.b > horizon.g - 10
  wine = color_in_setting(tab, -0.15, -0.8)
  expect wine.r > wine.g + 40 and wine.g < 90
  expect name_of(color_in_setting(tab, 0.1, 0.85)) == "china"
  expect color_in_setting(tab, 0.05, 1.9).b < 150

  // In the Spiral Tunnel, only the lamp over the plate is lit.
  wait(4s)
  look(tab)
  expect color_on_wall(tab, 0.6, 0.68).g < 80 and color_on_plate(tab, -100.0, 50.0).b < 110
  expect color_on_plate(tab, 25.0, -25.0).r > 190

  wait(20s)
  expect tab.texts(css("figcaption")) == ["As it left the kitchen", "As it reached the table"]
  expect tab.bounding_box(css("#sent")).x < tab.bounding_box(css("#plate")).x
  look(tab)
  expect name_of(color_on_plate(tab, -25.0, -25.0, "#sent")) == "carrot"
  expect name_of(color_on_plate(tab, -25.0, -25.0)) == "carrot"
  expect name_of(color_on_plate(tab, 5.0, 10.0, "#sent")) == "brown"
  expect name_of(color_on_plate(tab, 5.0, 28.0, "#sent")) == "china"
  expect name_of(color_on_plate(tab, 5.0, 28.0)) != "china"
  expect tab.texts(css(".outcomes li")) == ["Carrot purée 100%", "Gravy 15%"]
  expect tab.texts(css(".checks li"))
    == ["Not as ordered Short: carrot purée, gravy", "57% in place, under 75%", "Nothing spilled"]
  expect tab.name_of(css(".stars")) == "1 of 3 stars"
}

// ## Without a GPU

test "a browser with no GPU is told so" {
  set_time_limit(10m)
  tab = open_page()
  expect tab.is_visible("This page needs WebGPU.")
}

test "the dish is still there after the browser takes the GPU away" {
  set_time_limit(10m)
  tab = open_page(has_gpu: true)
  tab.click("Fresh plate")
  spoon_out(tab, "Beet gel", 0.0, 0.0)
  point_at(tab, 60.0, 50.0)
  tab.lose_gpu(missing_for: 1s)
  wait(3s)
  look(tab)
  expect name_of(color_on_plate(tab, 0.0, 0.0)) == "beet"
}
