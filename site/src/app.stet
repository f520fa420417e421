// The page: a canvas that fills the window, with the controls laid over it.
import browser
import icons { Icon }
import widgets/shortcuts
import widgets/tooltips
import ./measure
import ./service { Command }
import ./session { tell }
import ./views/help { Help }
import ./views/ledger { Ledger }
import ./views/station { Spoons, Utensils }
import ./views/ticket { Ticket }

// There's one utensil, so while a finger is down, the others are ignored.
var pressing: Int? = none

fn is_holding_utensil(event: PointerEvent) -> Bool { (@pressing else event.id) == event.id }

fn press(event: PointerEvent) {
  if event.button == 0 and is_holding_utensil(event) and measure.on_plate(event) is some(at) {
    @pressing = event.id
    tell(:press(at))
  }
}

fn point(event: PointerEvent) {
  if is_holding_utensil(event) and measure.on_plate(event) is some(at) { tell(:point(at)) }
}

fn let_go(event: PointerEvent, command: Command) {
  if not is_holding_utensil(event) { return }
  @pressing = none
  tell(command)
}

type Sheet = ledger | help

view Page() {
  var sheet: Sheet? = none
  var listener = shortcuts.Listener()
  live is_delivered = session.status.phase is :delivered(_)

  <main
    class.delivered={@is_delivered}
    on.keydown={if @listener.press(event, help.keys()) is some(input) { session.send(input) }}
  >
    <canvas
      role="img"
      aria-label="A plate of sauces on a table in a dining car. Press and drag on the plate to decorate it."
      on.mount={session.show_on(element)}
      on.pointerdown={press(event)}
      on.pointermove={point(event)}
      on.pointerup={let_go(event, :lift)}
      on.pointercancel={let_go(event, :leave)}
      on.pointerleave={let_go(event, :leave)}
    ></canvas>
    <header id="wall">
      <button
        class="icon"
        aria-label="Ledger"
        data-tip="Where the sauce is"
        on.click={@sheet = :ledger}
      >
        <Icon name={icons.scale}/>
      </button>
      <h1>"Sauce in the Dining Car"</h1>
      <button
        class="icon"
        aria-label="How to play"
        data-tip="How to play"
        on.click={@sheet = :help}
      >
        <Icon name={icons.circle_question_mark}/>
      </button>
    </header>
    <div class="stage">
      if @is_delivered {
        <figure><div id="sent"></div><figcaption>"As it left the kitchen"</figcaption></figure>
      }
      <figure>
        <div id="plate"></div>
        if @is_delivered { <figcaption>"As it reached the table"</figcaption> }
      </figure>
      if session.has_gpu == false { <p class="alert warning">"This page needs WebGPU."</p> }
    </div>
    if session.status.phase is :plating {
      <Spoons/>
      <Utensils/>
    }
    if session.status.phase is :riding(_) { <div id="setting"></div> }
    <Ticket/>
    <tooltips.Tooltips/>
    if @sheet == :ledger { <Ledger on.close={@sheet = none}/> }
    if @sheet == :help { <Help on.close={@sheet = none}/> }
  </main>
}
