import ./helpers { sample_before_tables, sample_body, sample_design }
import ./sauces { Sauce }

test "any design reads back as it was written" (
  pours: [(Sauce, Cell, Units)],
  melts: [(Cell, Melt)],
  warmth: Warmth,
  table: Table,
  is_chefs: Bool,
) {
  set_time_limit(2m)
  var dish = Dish()
  for (sauce, cell, units) in pours { dish.pour(sauce, cell, units) }
  for (cell, melt) in melts { dish.set_melt(cell, melt) }
  design = Design { dish, warmth, table, is_chefs }
  expect read(write(design)) == design
}

// A browser has room for about five million characters.
test "the fullest design reads back, and takes under a megabyte" {
  set_time_limit(2m)
  var dish = Dish()
  for cell in 0..cell_count {
    for sauce in Sauce.all {
      dish.pour(sauce, cell, if cell % 4 == 0 { 1100 } else { 100 })
    }

    dish.set_melt(cell, 1000)
  }

  design = Design { dish, warmth: :hot, table: 9 }
  expect write(design).size < 1_000_000 and read(write(design)) == design
}

test "a design from before there were tables still reads, as the player's at its line's first table" {
  expect read(sample_before_tables) == sample_design()
}

test "text that's cut short, or that has any one character changed, isn't read" {
  text = write(sample_design())
  for at in 0..text.size {
    expect read(text.first_bytes(at)) is none
    for other in ["0", "7", "-", " ", "é"] {
      damaged = "{text.first_bytes(at)}{other}{text[at + 1..].utf8_lossy()}"
      expect damaged == text or read(damaged) is none
    }
  }
}

test "a unit that has moved to the next cell is noticed, though the sauce still comes to 75 ml" {
  text = write(sample_design())
  expect text.contains("16,5") and read(text.replace("16,5", "15,6")) is none
}

test "even under a good checksum, only a whole dish with 75 ml of each sauce is read" {
  (right, wrong) = each(
    ("-400,14", "-400,15"),
    ("-400,14", "-400,13"),
    ("9374990", "9374991"),
    ("16,5", "22,-1"),
    ("[10,-25599]", "[10,-25598]"),
    ("[10,-25599]", "[10,-25600]"),
    ("[10,-25599]", "[10,-99999999999]"),
    (`{"spoon":9374990,"cells":[10,-25599]},`, ""),
    (`"layers":[`, `"layers":[{"spoon":9375000,"cells":[-25600]},`),
    ("-601,400", "-601,1001"),
    ("-601,400", "-600,400"),
    ("coast", "moon"),
    (`"coast"`, `"coast","table":3`),
    (`"coast"`, `"alpine","table":10`),
  )
  expect read(seal(sample_body)) == sample_design()
  expect read(seal(sample_body.replace(right, wrong))) is none
}

test "text that would fill the memory with layers is refused" {
  set_time_limit(2m)
  layers = `{"spoon":9375000,"cells":[-25600]},`.repeat(100_000)
  expect read(seal(sample_body.replace(`"layers":[`, `"layers":[` + layers))) is none
}
