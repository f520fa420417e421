// The slip once the dish has arrived: the passenger's verdict, and what became of it in the book.
import ../../guest_book
import ../../orders { order_at }
import ../../session { tell }
import ../../status { ml_text }
import ../../verdict { Verdict, passing_percent }
import ../stars { Stars }
import ./check { Check }

fn next_plate(verdict: Verdict) {
  table = guest_book.book.next_table(session.status.table, verdict.stars(), session.status.is_chefs)
  tell(:fresh_plate)
  tell(:take_order(table))
}

pub view Bill(verdict: Verdict) {
  <div class="score"><Stars count={verdict.stars()}/></div>
  <blockquote role="status">
    <p>"“{verdict.remark()}”"</p>
    <cite>{order_at(session.status.table).passenger}</cite>
  </blockquote>
  <p class="reception" class.entered={guest_book.reception == :entered} role="status">
    {guest_book.reception.text}
  </p>
  <ul class="checks">
    <Check is_met={verdict.is_as_ordered()}>
      if verdict.is_as_ordered() { "As ordered" } else { "Not as ordered" }
      if not verdict.short.is_empty() {
        <small>"Short: {verdict.short.map(sauce => sauce.label.lower_ascii()).join(", ")}"</small>
      }
      if not verdict.unmet.is_empty() {
        <small>"Unmet: {verdict.unmet.map(wish => wish.label.lower_ascii()).join("; ")}"</small>
      }
    </Check>
    <Check is_met={verdict.has_held()}>
      "{verdict.held}% in place"
      if not verdict.has_held() { ", under {passing_percent}%" }
      if verdict.is_set_by_order { <small>"The ordered sauces set this figure."</small> }
    </Check>
    <Check is_met={verdict.is_spotless()}>
      if verdict.spilled == 0 { "Nothing spilled" } else { "Spilled {ml_text(verdict.spilled)}" }
    </Check>
  </ul>
  <ul class="outcomes">
    for outcome in verdict.outcomes {
      <li class={outcome.sauce.name} style.--held="{outcome.held}%">
        <span>{outcome.sauce.label}</span>
        <span>"{outcome.held}%"</span>
      </li>
    }
  </ul>
  <div class="choices">
    <button on.click={tell(:take_back)}>"Touch it up"</button>
    <button class="primary" on.click={next_plate(verdict)}>"Next plate"</button>
  </div>
}
