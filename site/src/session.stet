// Runs the service while the page is open. Views send it commands, and read its status.
import browser
import gpu
import graphics
import ./design { Design }
import ./game { Game, Input }
import ./guest_book
import ./kept
import ./measure
import ./physics { ticks_per_second }
import ./sauces { Sauce }
import ./scene/scene { Scene }
import ./service { Command }
import ./status { Status }

// A notice is about the design, the guest book, or both. There's room for one at a time.
table unreadable(design: Bool, entry: Bool) -> Str? {
  true  | false => "The last design couldn't be brought back."
  false | true  => "A guest book entry couldn't be brought back."
  true  | true  => "The last design and a guest book entry couldn't be brought back."
  false | false => none
}

table unstored(design: Bool, entry: Bool) -> Str? {
  true  | false => "This design won't outlast a reload, since the browser won't store it."
  false | true  => "A guest book entry won't outlast a reload, since the browser won't store it."
  true  | true  => "This design and a guest book entry won't outlast a reload. The browser won't store them."
  false | false => none
}

fn unmirrored(sauce: Sauce) -> Text {
  "There isn't enough {sauce.label.lower_ascii()} left to mirror the plate."
}

pub var status = Status.of(Game())
pub var has_gpu: Bool? = none
var opening_notice: Text? = none
var is_design_unstored = false
var too_scarce: Sauce? = none
var screen: HTMLCanvasElement? = none
var inputs: List<Input> = []

live storage_notice: Text? =
  unstored(@is_design_unstored, not guest_book.unstored.is_empty()) else @opening_notice

pub live notice: Text? = @too_scarce.map(unmirrored) else @storage_notice

pub fn show_on(canvas: HTMLCanvasElement) { @screen = canvas }

pub fn send(input: Input) { @inputs.push(input) }

pub fn tell(command: Command) { send(:give(command)) }

// A browser may take its GPU away, as after a long sleep, and then have none for a while. The dish
// is kept on the CPU, so it isn't lost.
task find_gpu {
  loop {
    @has_gpu = await gpu.start()
    if @has_gpu == true {
      await gpu.lost()
      @has_gpu = none
    }

    await sleep(2s)
  }
}

// This is read only as the page opens, so another tab's design never changes this one's plate.
const storage_key = "design"

fn bring_back() -> Design? {
  guest_book.bring_back()
  text = Storage.get(:local, storage_key)
  design = if text is some(found) { kept.read(found) } else { none }
  @opening_notice =
    unreadable(text is not none and design is none, not guest_book.damaged.is_empty())
  design
}

fn store(design: Design) {
  claim before Storage.set(_, key, _) { key == "design" }

  @is_design_unstored = not Storage.set(:local, storage_key, kept.write(design))
  @opening_notice = none
}

// A hidden tab gets no frames, and a slow device can't catch up, so a frame has at most this many.
const most_ticks_per_frame = 4.25

// An input doesn't wait for a frame, since the page may be hidden or reloaded before there is one.
fn next_frame_or_input() -> F64? {
  await race(
    () => some(await Window.next_frame()),
    () => {
      await until not @inputs.is_empty()
      none
    },
  )
}

task serve {
  var game = Game.opening(bring_back()), scene = Scene()
  @status = Status.of(game)
  var last_frame = await Window.next_frame(), ticks_due = 0.25
  loop {
    frame = await next_frame_or_input()
    for input in replace(edit @inputs, []) { game.handle(input) }
    @too_scarce = game.too_scarce
    if frame is some(now) {
      ticks_due =
        min(ticks_due + (now - last_frame) / 1000.0 * ticks_per_second, most_ticks_per_frame)
      last_frame = now
      while ticks_due >= 1.0 {
        was_riding = game.service.phase is :riding(_)
        game.tick()
        if was_riding and game.service.phase is :delivered(_) { guest_book.offer(game.service) }
        scene.tick(game.service)
        ticks_due -= 1.0
      }

      @status = Status.of(game)
      if @has_gpu == true and @screen is some(canvas) and measure.layout() is some(layout) {
        graphics.resize_to_display(canvas)
        scene.draw(canvas, game.service, layout)
      }
    }

    if game.take_design_to_keep() is some(design) { store(design) }
  }
}
