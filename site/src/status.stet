// The little that the views need to know about a service. It's worked out again on each frame.
import ./flow { Tilt }
import ./game { Game }
import ./heat { Warmth }
import ./layer { Tally }
import ./orders { Helping, Table, Wish, order_at }
import ./railway { Line }
import ./recipes { Recipe }
import ./sauces { Sauce, portion, units_per_ml }
import ./service { Phase }
import ./stroke { Tool }

pub data Status {
  phase: Phase,
  table: Table,
  line: Line,
  warmth: Warmth,
  is_chefs: Bool,
  tool: Tool,
  sauce: Sauce,
  tilt: Tilt,
  tallies: List<Tally>,
  wishes_met: List<Wish>,
  special: Recipe?,
  can_undo: Bool,
  can_redo: Bool,
}

pub fn Status.of(game: Game) -> Status {
  service = game.service
  wishes = order_at(service.table).wishes
  Status {
    phase: service.phase,
    table: service.table,
    line: service.line(),
    warmth: service.warmth,
    is_chefs: service.is_chefs,
    tool: service.tool,
    sauce: service.sauce,
    tilt: service.tilt(),
    tallies: Sauce.all.map(sauce => service.dish.tally(sauce)),
    wishes_met: wishes.filter(wish => wish.is_met(service.dish, service.warmth)),
    special: game.chef?.recipe,
    can_undo: game.history.can_undo(),
    can_redo: game.history.can_redo(),
  }
}

pub fn Status.tally(self, sauce: Sauce) -> Tally { @tallies[Int(sauce)] }

pub fn Status.lean_text(self) -> Text {
  degrees = railway.degrees(@tilt)
  if degrees == 0 { return "Level" }
  way = if @tilt.x.abs() > @tilt.y.abs() {
    if @tilt.x > 0 { "forward" } else { "back" }
  } else {
    if @tilt.y > 0 { "toward the aisle" } else { "toward the window" }
  }

  "Leaning {degrees}° {way}"
}

const units_per_tenth = units_per_ml / 10

// Where a sauce is, as the page words it.
pub data Reading { plate: Text, spoon: Text, cloth: Text, total: Text }

pub fn Status.reading(self, sauce: Sauce) -> Reading {
  tally = @tally(sauce)
  tenths = in_tenths(tally)
  Reading {
    plate: tenths_text(tenths.plate, tally.plate),
    spoon: tenths_text(tenths.spoon, tally.spoon),
    cloth: tenths_text(tenths.cloth, tally.cloth),
    total: ml_text(tally.plate + tally.spoon + tally.cloth),
  }
}

// How much of a helping is on the plate, as in "3.1 of 8 ml". "A drop" would be too wide.
pub fn Status.amount_against(self, helping: Helping) -> Text {
  plate = @reading(helping.sauce).plate
  "{plate.strip_suffix(" ml") else "<0.1"} of {helping.ml} ml"
}

// Figures that are each rounded by themselves needn't add up, so this rounds down running totals.
fn in_tenths(tally: Tally) -> Tally {
  require tally.plate >= 0 and tally.spoon >= 0 and tally.cloth >= 0
  require tally.plate + tally.spoon + tally.cloth == portion

  // No sauce seems to be made or lost, and an empty place is shown as empty.
  claim result.plate + result.spoon + result.cloth == 750
  claim is_near(result.plate, tally.plate)
    and is_near(result.spoon, tally.spoon)
    and is_near(result.cloth, tally.cloth)

  // The plate only seems to have a helping if it has.
  claim every ml in 1..=75 { (result.plate >= ml * 10) == (tally.plate >= ml * 125_000) }

  plate = tally.plate / units_per_tenth
  served = (tally.plate + tally.cloth) / units_per_tenth
  Tally { plate, spoon: portion / units_per_tenth - served, cloth: served - plate }
}

spec fn is_near(tenths: Int, units: Int) -> Bool { (tenths * 12_500 - units).abs() < 12_500 }

pub fn ml_text(units: Int) -> Text {
  tenths_text((units + units_per_tenth / 2) / units_per_tenth, units)
}

// However little sauce there is, it's never shown as nothing.
fn tenths_text(tenths: Int, units: Int) -> Text {
  if units > 0 and tenths == 0 { "a drop" } else { "{tenths / 10}.{tenths % 10} ml" }
}

expect [0, 1, 12_500, 1_562_499].map(ml_text) == ["0.0 ml", "a drop", "0.1 ml", "12.5 ml"]

test "a plate that's a unit short of 8 ml doesn't read as 8" {
  tallies: List<Tally> = [Tally { plate: 999_999, spoon: 8_375_001, cloth: 0 }]
  status = Status { ..Status.of(Game()), tallies }
  expect status.amount_against(Helping { sauce: :carrot, ml: 8 }) == "7.9 of 8 ml"
  expect status.reading(:carrot)
    == Reading { plate: "7.9 ml", spoon: "67.1 ml", cloth: "0.0 ml", total: "75.0 ml" }
}

test "a lean is named by the way that it mostly goes" {
  (tilt, text) = each(
    (Tilt { x: 8 }, "Level"),
    (Tilt { x: 360 }, "Leaning 20° forward"),
    (Tilt { x: -80, y: 60 }, "Leaning 6° back"),
    (Tilt { x: -60, y: 80 }, "Leaning 6° toward the aisle"),
    (Tilt { y: -300 }, "Leaning 17° toward the window"),
  )
  expect Status { ..Status.of(Game()), tilt }.lean_text() == text
}
