// The little that the views need to know about a service. It's worked out again on each frame.
import ./flow { Tilt }
import ./game { Game }
import ./heat { Warmth }
import ./layer { Tally }
import ./railway { Line }
import ./recipes { Recipe }
import ./sauces { Sauce, units_per_ml }
import ./service { Phase }
import ./stroke { Tool }

pub data Status {
  phase: Phase,
  line: Line,
  warmth: Warmth,
  tool: Tool,
  sauce: Sauce,
  tilt: Tilt,
  tallies: List<Tally>,
  special: Recipe?,
  can_undo: Bool,
  can_redo: Bool,
}

pub fn Status.of(game: Game) -> Status {
  service = game.service
  Status {
    phase: service.phase,
    line: service.line,
    warmth: service.warmth,
    tool: service.tool,
    sauce: service.sauce,
    tilt: service.tilt(),
    tallies: Sauce.all.map(sauce => service.dish.tally(sauce)),
    special: game.chef?.recipe,
    can_undo: game.history.can_undo(),
    can_redo: game.history.can_redo(),
  }
}

pub fn Status.tally(self, sauce: Sauce) -> Tally { @tallies[Int(sauce)] }

pub fn Status.lean_text(self) -> Text {
  degrees = railway.degrees(@tilt)
  if degrees == 0 { return "Level" }
  way = if @tilt.x.abs() > @tilt.y.abs() {
    if @tilt.x > 0 { "forward" } else { "back" }
  } else {
    if @tilt.y > 0 { "toward the aisle" } else { "toward the window" }
  }

  "Leaning {degrees}° {way}"
}

// A trace is never shown as nothing.
pub fn ml_text(units: Int) -> Text {
  tenths = (units * 10 + units_per_ml / 2) / units_per_ml
  if units > 0 and tenths == 0 { "a drop" } else { "{tenths / 10}.{tenths % 10} ml" }
}

expect [0, 1, 12_500, 1_562_499].map(ml_text) == ["0.0 ml", "a drop", "0.1 ml", "12.5 ml"]

test "a lean is named by the way that it mostly goes" {
  (tilt, text) = each(
    (Tilt { x: 8 }, "Level"),
    (Tilt { x: 360 }, "Leaning 20° forward"),
    (Tilt { x: -80, y: 60 }, "Leaning 6° back"),
    (Tilt { x: -60, y: 80 }, "Leaning 6° toward the aisle"),
    (Tilt { y: -300 }, "Leaning 17° toward the window"),
  )
  expect Status { ..Status.of(Game()), tilt }.lean_text() == text
}
