fn steepest(line: Line) -> Int {
  List.filled_by(line.ticks(), tick => degrees(line.tilt_at(tick))).max() else 0
}

expect Line.all.map(line => line.ticks() / ticks_per_second) == [20, 25, 28]
expect Line.all.map(steepest) == [7, 12, 20]

test "a ride starts and ends level, and never jerks" {
  line = each(Line.all)
  expect line.tilt_at(0) == level and line.tilt_at(line.ticks()) == level
  for tick in 0..line.ticks() {
    (now, next) = (line.tilt_at(tick), line.tilt_at(tick + 1))
    expect (next.x - now.x).abs() < 10 and (next.y - now.y).abs() < 10
  }
}

test "the table leans into a bend, and the map turns the same way" {
  // Millpond Curve, from 3 to 8 seconds, bends to the right. That's down the page.
  expect Line.meadow.stretch_at(330)?.0.name == "Millpond Curve"
  expect 75 < Line.meadow.tilt_at(330).y < 105
  expect Line.meadow.waypoints()[40].y > 5.0
}

test "half way through each stretch, the table has that stretch's lean, give or take its rocking" {
  line = each(Line.all)
  var start = 0
  for stretch in line.stretches {
    tilt = line.tilt_at(start + stretch.seconds * 30)
    expect tilt.x == stretch.tilt.x and (tilt.y - stretch.tilt.y).abs() <= 14
    start += stretch.seconds * 60
  }
}

test "pulling away sends sauce to the left, and the brakes send it to the right" {
  line = each(Line.all)
  expect line.tilt_at(90).x < 0 and line.tilt_at(line.ticks() - 90).x > 0
}
