import vectors { vec2 }
import ./helpers { center_of, deliver, hold_spoon }

test "a heap of puree survives the wildest line" {
  set_time_limit(2m)
  var service = Service()
  hold_spoon(edit service, :carrot, ticks: 10)
  service.obey(:pick_line(:alpine))
  verdict = deliver(edit service, after_seconds: 0)
  expect verdict.held > 90 and verdict.spilled == 0
}

test "on the same line, a loose pool of gravy runs over the rim" {
  set_time_limit(2m)
  var service = Service()
  hold_spoon(edit service, :gravy, ticks: 200, at: vec2(15.0, 15.0))
  service.obey(:pick_line(:alpine))
  verdict = deliver(edit service, after_seconds: 0)
  expect verdict.held < 40 and verdict.spilled > 0
}

test "a warm plate melts butter on the ride, and a cold one doesn't" {
  set_time_limit(2m)
  warmth = each(Warmth.all)
  var service = Service()
  hold_spoon(edit service, :butter, ticks: 10)
  service.obey(:pick_warmth(warmth))
  verdict = deliver(edit service, after_seconds: 0)
  expect service.sent.melts.sum() == 0
  if warmth == :cold {
    expect service.dish == service.sent and verdict.held == 100
  } else {
    expect service.dish.melts.max() == 1000 and verdict.held < 50
  }
}

test "a dish that's taken back is as it left the kitchen" {
  var service = Service()
  hold_spoon(edit service, :oil, ticks: 30)
  plated = service.dish
  service.obey(:send_out)
  for _ in 0..300 { service.tick() }
  expect service.dish != plated
  service.obey(:take_back)
  expect service.dish == plated and service.phase == :plating
}

test "a spoon that's down when the dish leaves stops pouring" {
  var service = Service()
  hold_spoon(edit service, :gravy, ticks: 1)
  service.obey(:press(vec2(0.0, 0.0)))
  service.obey(:send_out)
  left = service.dish.on_spoon(:gravy)
  service.obey(:press(vec2(0.0, 0.0)))
  for _ in 0..30 { service.tick() }
  expect service.dish.on_spoon(:gravy) == left
}

test "once beet is picked, a spoon that was down pours no more carrot" {
  var service = Service()
  for command in [:pick_tool(:spoon), Command.press(vec2(0.0, 0.0)), :pick_sauce(:beet)] {
    service.obey(command)
  }

  left = service.dish.on_spoon(:carrot)
  service.obey(:point(vec2(30.0, 0.0)))
  expect service.dish.on_spoon(:carrot) == left
}

test "tipping the plate runs the oil toward the hand, until it's let go" {
  var service = Service()
  hold_spoon(edit service, :oil, ticks: 30)
  service.obey(:pick_tool(:tip))
  service.obey(:press(vec2(-500.0, 0.0)))
  expect service.tilt() == Tilt { x: -330 }
  for _ in 0..60 { service.tick() }
  expect center_of(service.dish, :oil).0 < -5.0
  service.obey(:lift)
  expect service.tilt() == level
}

test "changing the line picks its first table, and picking the same line doesn't" {
  var service = Service()
  service.obey(:take_order(6))
  service.obey(:pick_line(:coast))
  expect (service.table, service.line()) == (6, :coast)
  service.obey(:pick_line(:alpine))
  expect (service.table, service.line()) == (7, :alpine)
}

test "taking an order in mid-ride first takes the dish back" {
  var service = Service()
  hold_spoon(edit service, :oil, ticks: 30)
  plated = service.dish
  service.obey(:send_out)
  for _ in 0..300 { service.tick() }
  service.obey(:take_order(9))
  expect service.dish == plated and (service.phase, service.table) == (:plating, 9)
}
