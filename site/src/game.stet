// A service, and who's in charge of it: the chef or the player.
import ./chef { Chef }
import ./recipes { Recipe }
import ./service { Command, Service }

pub type Input = give(Command) | ask_chef(Recipe)

pub type Game { pub readonly service: Service, pub readonly chef: Chef? }

// The page opens on a plate that's well under way.
const head_start = 215

pub fn Game.new() -> Game {
  var service = Service(), chef = Chef(:comets, works_on: true)
  for _ in 0..head_start { chef.work(edit service) }
  Game { service, chef }
}

pub fn Game.handle(edit self, input: Input) {
  match input {
    // A pointer that's only passing over doesn't interrupt the chef.
    :give(:point(_) | :leave | :lift) if @chef is not none => {}
    :give(command) => {
      @dismiss_chef()
      @service.obey(command)
    }
    :ask_chef(recipe) => @chef = Chef(recipe)
  }
}

fn Game.dismiss_chef(edit self) {
  if @chef.take() is not none { @service.obey(:leave) }
}

pub fn Game.tick(edit self) {
  if edit @chef is some(chef) { chef.work(edit @service) }
  if @chef?.is_done() == true { @chef = none }
  @service.tick()
}
