import vectors
import ./dish { Dish }
import ./helpers { deliver, pour, service_at, spot }

// These two make entries that no ride has earned, which only this module can do.

// For a test in which only the score matters. The plate has `mark` units of beet, to tell it by.
pub fn entry_with_score(table: Table, stars: Stars, held: Percent, mark: Size = 1) -> Entry {
  var dish = Dish()
  dish.pour(:beet, spot(0, 0), mark)
  entry_with_design(Design { dish, warmth: :cold, table }, stars: stars, held: held)
}

// For a test that looks at the design, or plates it again.
pub fn entry_with_design(design: Design, stars: Stars = 3, held: Percent = 80) -> Entry {
  Entry { design, stars, held }
}

test "a dish that arrives is an entry as it was sent, with what it earned" {
  set_time_limit(2m)
  var service = service_at(2, :warm)
  pour(edit service, :oil, 2.1)
  sent = service.dish
  expect Entry.earned_by(service) is none
  verdict = deliver(edit service, after_seconds: 0)
  expect service.dish != sent and verdict.stars() == 1
  expect Entry.earned_by(service) == Entry {
    design: Design { dish: sent, warmth: :warm, table: 2 },
    stars: 1,
    held: verdict.held,
  }
}

test "a dish with no stars is no entry, and nor is one that the chef began" {
  set_time_limit(2m)
  var bare = Service(), chefs = Service()
  chefs.obey_chef(:press(vectors.vec2(0.0, 0.0)))
  expect (deliver(edit bare).stars(), deliver(edit chefs).stars()) == (0, 2)
  expect Entry.earned_by(bare) is none and Entry.earned_by(chefs) is none
}

fn replaces_two_stars_at_54(stars: Stars, held: Percent) -> Bool {
  var book = Book()
  (first, second) = (entry_with_score(2, 2, 54), entry_with_score(2, stars, held, mark: 2))
  expect book.enter(first)
  is_entered = book.enter(second)
  expect book.at(2) == some(if is_entered { second } else { first })
  is_entered
}

test replaces_two_stars_at_54 {
  3, 0   => true
  2, 55  => true
  2, 54  => false
  2, 53  => false
  1, 100 => false
}

test "the book adds up each table's best stars" {
  var book = Book()
  expect book.stars() == 0
  for entry in [
    entry_with_score(1, 3, 80), entry_with_score(9, 1, 20), entry_with_score(9, 2, 10),
    entry_with_score(1, 1, 99),
  ] {
    _ = book.enter(entry)
  }

  expect book.stars() == 5 and book.at(5) is none
}

fn next_after(table: Table, stars: Int, is_chefs: Bool, done: [Table]) -> Table {
  var book = Book()
  _ = book.enter(entry_with_score(4, 2, 100))
  for full in done { _ = book.enter(entry_with_score(full, 3, 75)) }
  book.next_table(table, stars, is_chefs)
}

test next_after {
  2, 3, false, [2]                         => 3
  2, 3, false, [2, 3]                      => 4
  8, 3, false, [8, 9, 1]                   => 2
  9, 3, false, [9]                         => 1
  2, 3, false, [2, 3, 4, 5, 6, 7, 8, 9]    => 1
  2, 3, false, [1, 2, 3, 4, 5, 6, 7, 8, 9] => 2
  2, 2, false, [2]                         => 2
  1, 3, true, [1]                          => 1
}

test "an entry reads back at its own table, and at no other" (
  table: Table,
  stars: Stars,
  held: Percent,
) {
  entry = entry_with_score(table, stars, held)
  expect Entry.read(entry.write(), table) == entry
  expect Entry.read(entry.write(), table % 9 + 1) is none
}

const bare_layer = `{"spoon":9375000,"cells":[-25600]}`

const sample_body = `{"stars":2,"held":54,"design":`
  + `{"line":"meadow","table":2,"is_chefs":false,"warmth":"cold","layers":[`
  + "{bare_layer},{bare_layer},"
  + `{"spoon":9374999,"cells":[-12880,1,-12719]}`
  + ",{bare_layer}".repeat(4)
  + `],"melts":[-25600]}}`

test "an entry with any one character changed isn't read" {
  text = seal(sample_body)
  expect entry_with_score(2, 2, 54).write() == text
  for at in 0..text.size {
    for other in ["0", "3", " "] {
      damaged = "{text.first_bytes(at)}{other}{text[at + 1..].utf8_lossy()}"
      expect damaged == text or Entry.read(damaged, 2) is none
    }
  }
}

test "even under a good checksum, only the player's whole dish with a real score is read" {
  (right, wrong) = each(
    (",1,", ",2,"),
    ("false", "true"),
    (`"stars":2`, `"stars":0`),
    (`"stars":2`, `"stars":4`),
    (`"held":54`, `"held":101`),
  )
  expect Entry.read(seal(sample_body), 2) == entry_with_score(2, 2, 54)
  expect Entry.read(seal(sample_body.replace(right, wrong)), 2) is none
}

test "a kept design isn't an entry" {
  expect Entry.read(kept.write(entry_with_score(2, 2, 54).design), 2) is none
}
