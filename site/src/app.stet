// The page: a canvas that fills the window, with the controls laid over it.
import browser
import widgets/tooltips
import ./measure
import ./session { tell }
import ./views/station { Spoons, Utensils }
import ./views/ticket { Ticket }

fn point(event: PointerEvent) {
  if measure.on_plate(event) is some(at) { tell(:point(at)) }
}

fn press(event: PointerEvent) {
  if event.button == 0 and measure.on_plate(event) is some(at) { tell(:press(at)) }
}

view Page() {
  live is_delivered = session.status.phase is :delivered(_)

  <main class.delivered={@is_delivered}>
    <canvas
      role="img"
      aria-label="A plate of sauces on a table in a dining car. Press and drag on the plate to decorate it."
      on.mount={session.show_on(element)}
      on.pointerdown={press(event)}
      on.pointermove={point(event)}
      on.pointerup={tell(:lift)}
      on.pointercancel={tell(:leave)}
      on.pointerleave={tell(:leave)}
    ></canvas>
    <header id="wall"><h1>"Sauce in the Dining Car"</h1></header>
    <div class="stage">
      if @is_delivered {
        <figure><div id="sent"></div><figcaption>"As it left the kitchen"</figcaption></figure>
      }
      <figure>
        <div id="plate"></div>
        if @is_delivered { <figcaption>"As it reached the table"</figcaption> }
      </figure>
      if session.has_gpu == false { <p class="alert warning">"This page needs WebGPU."</p> }
    </div>
    if session.status.phase is :plating {
      <Spoons/>
      <Utensils/>
    }
    if session.status.phase is :riding(_) { <div id="setting"></div> }
    <Ticket/>
    <tooltips.Tooltips/>
  </main>
}
