// The page: a canvas that fills the window, with the controls laid over it.
import browser
import icons { Icon }
import widgets/shortcuts
import widgets/tooltips
import ./closing
import ./guest_book
import ./hand
import ./kept_design
import ./notices
import ./screen
import ./session
import ./views/book_pages { BookPages }
import ./views/help { Help }
import ./views/ledger { Ledger }
import ./views/slip/slip { Slip }
import ./views/station { Spoons, Utensils }

// No other code can replace or erase the design that's kept, or an entry in the guest book.
claim never uses Storage.set except [kept_design.store, guest_book.write]

type Sheet = ledger | book | help

view Page() {
  var sheet: Sheet? = none
  var listener = shortcuts.Listener()
  live is_delivered = session.status.phase is :delivered(_)

  fn press_key(key: KeyEvent) {
    input = @listener.press(key, help.keys()) else return

    // Running sauce never stays quite symmetrical, so each repeat of M would be another undo step.
    if not (key.repeat and input is :give(:mirror)) { session.send(input) }
  }

  <main
    class.delivered={@is_delivered}
    on.mount={closing.listen()}
    on.pointerdown={closing.admit(event)}
    on.pointerup={closing.pointer_up(event)}
    on.keydown={press_key(event)}
  >
    <canvas
      role="application"
      tabindex="0"
      aria-label="A plate of sauces on a table in a dining car. Press and drag on the plate to decorate it, or use the arrow keys and hold Space."
      on.mount={screen.show_on(element)}
      on.pointerdown={if closing.admit(event) { hand.pointer_down(event) }}
      on.pointermove={hand.pointer_move(event)}
      on.pointerup={hand.pointer_up(event)}
      on.pointercancel={hand.pointer_gone(event)}
      on.pointerleave={hand.pointer_gone(event)}
      on.keydown={hand.key_down(event)}
      on.keyup={hand.key_up(event)}
      on.blur={hand.focus_gone()}
    ></canvas>
    <header id="wall">
      <button
        class="icon"
        aria-label="Ledger"
        data-tip="Where the sauce is"
        on.click={@sheet = :ledger}
      >
        <Icon name={icons.scale}/>
      </button>
      <button
        class="icon"
        aria-label="Guest book"
        data-tip="The guest book"
        on.click={@sheet = :book}
      >
        <Icon name={icons.book_open}/>
      </button>
      <h1>"Sauce in the Dining Car"</h1>
      <button
        class="icon"
        aria-label="How to play"
        data-tip="How to play"
        on.click={@sheet = :help}
      >
        <Icon name={icons.circle_question_mark}/>
      </button>
    </header>
    if notices.notice is some(notice) {
      <p class="notice alert warning" role="alert">{notice}</p>
    }
    <div class="stage">
      if @is_delivered {
        <figure><div id="sent"></div><figcaption>"As it left the kitchen"</figcaption></figure>
      }
      <figure>
        <div id="plate"></div>
        if @is_delivered { <figcaption>"As it reached the table"</figcaption> }
      </figure>
      if session.status.phase is :plating { <p class="keys">"Arrows move, and Space presses"</p> }
      if screen.has_gpu == false { <p class="alert warning">"This page needs WebGPU."</p> }
    </div>
    if session.status.phase is :plating {
      <Spoons/>
      <Utensils/>
    }
    if session.status.phase is :riding(_) { <div id="setting"></div> }
    <Slip/>
    <tooltips.Tooltips/>
    if @sheet == :ledger { <Ledger on.close={@sheet = none}/> }
    if @sheet == :book { <BookPages on.close={@sheet = none}/> }
    if @sheet == :help { <Help on.close={@sheet = none}/> }
  </main>
}
