// Runs the game, frame by frame, while the page is open. Views send it inputs, and read its status.
import ./game { Game, Input }
import ./guest_book
import ./kept_design
import ./physics { ticks_per_second }
import ./sauces { Sauce }
import ./scene/scene { Scene }
import ./screen
import ./service { Command }
import ./status { Status }

// The status follows each frame, and a refused mirror's sauce follows each input.
pub var status = Status.of(Game())
pub var too_scarce: Sauce? = none
var inputs: List<Input> = []

pub fn send(input: Input) { @inputs.push(input) }

pub fn tell(command: Command) { send(:give(command)) }

// A frame usually lasts a whole number of ticks, give or take a little. With nothing in hand, one
// that came a little early would be a tick short and the next a tick over, so sauce would judder.
const ticks_in_hand = 0.25

// A hidden tab gets no frames, and a slow device can't catch up, so a frame has at most this many.
// It drops the rest, apart from what's kept in hand.
const most_ticks_per_frame = 4.0

// An input doesn't wait for a frame, since the page may be hidden or reloaded before there is one.
fn next_frame_or_input() -> F64? {
  await race(
    () => some(await Window.next_frame()),
    () => {
      await until not @inputs.is_empty()
      none
    },
  )
}

task serve {
  guest_book.bring_back()
  var game = Game.opening(kept_design.bring_back()), scene = Scene()
  @status = Status.of(game)
  var last_frame = await Window.next_frame(), ticks_due = ticks_in_hand
  loop {
    frame = await next_frame_or_input()
    for input in replace(edit @inputs, []) { game.handle(input) }
    @too_scarce = game.too_scarce
    if frame is some(now) {
      ticks_passed = (now - last_frame) / 1000.0 * ticks_per_second
      ticks_due = min(ticks_due + ticks_passed, most_ticks_per_frame + ticks_in_hand)
      last_frame = now
      while ticks_due >= 1.0 {
        was_riding = game.service.phase is :riding(_)
        game.tick()
        if was_riding and game.service.phase is :delivered(_) { guest_book.offer(game.service) }
        scene.tick(game.service)
        ticks_due -= 1.0
      }

      @status = Status.of(game)
      screen.draw(edit scene, game.service)
    }

    if game.take_design_to_keep() is some(design) { kept_design.store(design) }
  }
}
