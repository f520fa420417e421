// The slip of paper beside the plate. It's the order, then the journey, and then the verdict.
import icons { Icon }
import viewport
import widgets/menus
import ../guest_book
import ../heat { Warmth }
import ../orders { order_at }
import ../railway { Line }
import ../recipes { Recipe }
import ../session { tell }
import ../status { ml_text }
import ../verdict { Verdict, passing_percent }
import ./route_map { RouteMap }
import ./stars { Stars }

pub view Slip() {
  <aside class="slip">
    match session.status.phase {
      :plating => <OrderSlip/>
      :riding(tick) => <Journey tick={tick}/>
      :delivered(verdict) => <Bill verdict={verdict}/>
    }
  </aside>
}

// In a window that's narrower than this, the menu of lines only has room for their names.
const width_for_difficulty = 420

view OrderSlip() {
  live line = session.status.line
  live order = order_at(session.status.table)

  <select aria-label="Line" value={@line} on.change={tell(:pick_line(value))}>
    for choice in Line.all {
      <option value={choice.name}>
        {choice.label}
        if viewport.width >= width_for_difficulty { " ({choice.difficulty})" }
      </option>
    }
  </select>
  <RouteMap line={@line}/>
  <h2>"Table {session.status.table}: {@order.passenger} would like"</h2>
  <ul class="checks order">
    for helping in @order.helpings key helping.sauce {
      <Check is_met={helping.is_met(session.status.tally(helping.sauce).plate)}>
        "{helping.sauce.label}, "
        <span class="amount">{session.status.amount_against(helping)}</span>
      </Check>
    }
    for wish in @order.wishes {
      <Check is_met={session.status.wishes_met.has(wish)}>{wish.label}</Check>
    }
  </ul>
  <div class="segmented warmth" role="group" aria-label="The plate's warmth">
    for warmth in Warmth.all {
      <button aria-pressed={session.status.warmth == warmth} on.click={tell(:pick_warmth(warmth))}>
        {warmth.label}
      </button>
    }
  </div>
  <button class="primary send" on.click={tell(:send_out)}>
    <Icon name={icons.concierge_bell}/>"Send it out"
  </button>
  <div class="choices">
    <button on.click={tell(:fresh_plate)}>"Fresh plate"</button>
    <menus.Menu>
      view label() { "Specials" }
      for recipe in Recipe.all {
        <menus.MenuItem on.click={session.send(:ask_chef(recipe))}>{recipe.label}</menus.MenuItem>
      }
    </menus.Menu>
  </div>
}

view Journey(tick: Int) {
  live line = session.status.line

  <h2>{@line.label}</h2>
  <RouteMap line={@line} tick={tick}/>
  <p class="stretch" role="status">{@line.stretch_at(tick)?.0.name else "Arriving"}</p>
  <p class="lean">{session.status.lean_text()}</p>
  <button on.click={tell(:take_back)}>"Take it back"</button>
}

fn next_plate(verdict: Verdict) {
  table = guest_book.book.next_table(session.status.table, verdict.stars(), session.status.is_chefs)
  tell(:fresh_plate)
  tell(:take_order(table))
}

view Bill(verdict: Verdict) {
  <div class="score"><Stars count={verdict.stars()}/></div>
  <blockquote role="status">
    <p>"“{verdict.remark()}”"</p>
    <cite>{order_at(session.status.table).passenger}</cite>
  </blockquote>
  <p class="reception" class.entered={guest_book.reception == :entered} role="status">
    {guest_book.reception.text}
  </p>
  <ul class="checks">
    <Check is_met={verdict.is_as_ordered()}>
      if verdict.is_as_ordered() { "As ordered" } else { "Not as ordered" }
      if not verdict.short.is_empty() {
        <small>"Short: {verdict.short.map(sauce => sauce.label.lower_ascii()).join(", ")}"</small>
      }
      if not verdict.unmet.is_empty() {
        <small>"Unmet: {verdict.unmet.map(wish => wish.label.lower_ascii()).join("; ")}"</small>
      }
    </Check>
    <Check is_met={verdict.has_held()}>
      "{verdict.held}% in place"
      if not verdict.has_held() { ", under {passing_percent}%" }
      if verdict.is_set_by_order { <small>"The ordered sauces set this figure."</small> }
    </Check>
    <Check is_met={verdict.is_spotless()}>
      if verdict.spilled == 0 { "Nothing spilled" } else { "Spilled {ml_text(verdict.spilled)}" }
    </Check>
  </ul>
  <ul class="outcomes">
    for outcome in verdict.outcomes {
      <li class={outcome.sauce.name} style.--held="{outcome.held}%">
        <span>{outcome.sauce.label}</span>
        <span>"{outcome.held}%"</span>
      </li>
    }
  </ul>
  <div class="choices">
    <button on.click={tell(:take_back)}>"Touch it up"</button>
    <button class="primary" on.click={next_plate(verdict)}>"Next plate"</button>
  </div>
}

view Check(is_met: Bool, children: view()) {
  <li class.met={is_met}>
    <Icon
      name={if is_met { icons.circle_check } else { icons.circle }}
      role="img"
      aria-label={if is_met { "Met" } else { "Not met" }}
    />
    <span>children()</span>
  </li>
}
