import vectors { vec2 }
import ./verdict { Verdict }

fn Game.plate_special(edit self, recipe: Recipe) {
  @handle(:ask_chef(recipe))
  while @chef is not none { @tick() }
}

fn Game.ride(edit self) -> Verdict {
  @handle(:give(:send_out))
  loop {
    if @service.phase is :delivered(verdict) { return verdict }
    @tick()
  }
}

test "each passenger's order can earn three stars" {
  set_time_limit(5m)
  var game = Game()
  game.plate_special(each(Recipe.comets, Recipe.crater, Recipe.sunflower))
  verdict = game.ride()
  expect (verdict.is_as_ordered, verdict.has_held(), verdict.spilled) == (true, true, 0)
}

test "left alone, the chef sends a dish out and then starts the next" {
  set_time_limit(5m)
  var game = Game(), has_delivered = false
  for _ in 0..45 * 60 {
    game.handle(:give(:point(vec2(0.0, 0.0))))
    game.tick()
    if game.service.phase is :delivered(_) { has_delivered = true }
  }

  expect has_delivered and game.service.phase == :plating
  expect game.chef?.recipe == Recipe.crater
}

test "the chef lifts the utensil on being interrupted" {
  var game = Game()
  game.handle(:ask_chef(:crater))
  while game.service.stroke is none { game.tick() }
  game.handle(:give(:pick_sauce(:oil)))
  expect game.chef is none and game.service.stroke is none
}

test "the millpond's soft dam gives way on the line that the crater's survives" {
  set_time_limit(5m)
  var game = Game()
  game.plate_special(:millpond)
  pea = game.ride().outcomes.first_where(outcome => outcome.sauce == :pea) else panic("no pea")
  expect pea.held < 60
}
