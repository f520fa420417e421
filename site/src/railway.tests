fn steepest(line: Line) -> Int {
  List.filled_by(line.ticks(), tick => degrees(line.tilt_at(tick))).max() else 0
}

expect Line.all.map(line => line.ticks() / ticks_per_second) == [20, 25, 28]
expect Line.all.map(steepest) == [7, 12, 20]

test "a ride starts and ends level, and never jerks" {
  line = each(Line.all)
  expect line.tilt_at(0) == level and line.tilt_at(line.ticks()) == level
  for tick in 0..line.ticks() {
    (now, next) = (line.tilt_at(tick), line.tilt_at(tick + 1))
    expect (next.x - now.x).abs() < 10 and (next.y - now.y).abs() < 10
  }
}

test "the table leans into a bend, and the map turns the same way" {
  // Millpond Curve, from 3 to 8 seconds, bends to the right. That's down the page.
  expect Line.meadow.stretch_at(330)?.0.name == "Millpond Curve"
  expect 75 < Line.meadow.tilt_at(330).y < 105
  expect Line.meadow.waypoints()[40].y > 5.0
}
