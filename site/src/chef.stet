// The chef plates a special on request. Until the player first does something, the chef also sends
// each one out, and goes on to the next.
import ./physics { ticks_per_second }
import ./recipes { Recipe }
import ./script { Cue }
import ./service { Service }

pub type Chef {
  pub readonly recipe: Recipe,
  cues: List<Cue>,
  next: Size = 0,
  pub readonly works_on: Bool,
}
  // So a chef who's done has always begun.
  claim @cues.size > 0

// How long a dish is left to be looked at, before it's sent and after it arrives.
const admiring_ticks = 2 * ticks_per_second
const dining_ticks = 8 * ticks_per_second

pub fn Chef.new(recipe: Recipe, works_on: Bool = false) -> Chef {
  var script = recipe.script()
  if works_on {
    script.wait(admiring_ticks)
    script.give(:send_out)
    script.wait(recipe.line.ticks() + dining_ticks)
  }

  Chef { recipe, cues: script.cues, works_on }
}

pub fn Chef.is_done(self) -> Bool { @next >= @cues.size }

// What's on the plate is a special that the player asked for, or the start of one.
pub fn Chef.has_begun_request(self) -> Bool { not @works_on and @next > 0 }

// Gives the commands for one tick.
pub fn Chef.work(edit self, edit service: Service) {
  // Whatever the chef has had a hand in is marked as the chef's.
  claim identical(service, old service) or service.is_chefs or service.is_untouched()

  while @cues.get(@next) is some(cue) {
    @next += 1
    :give(command) = cue else break
    service.obey_chef(command)
  }

  if @is_done() and @works_on {
    self = Chef(Recipe.all[(Int(@recipe) + 1) % Recipe.all.size], works_on: true)
  }
}
