// The slip while the dish is in the kitchen: what the passenger would like, and the way to send it.
import icons { Icon }
import viewport
import widgets/menus
import ../../heat { Warmth }
import ../../orders { order_at }
import ../../railway { Line }
import ../../recipes { Recipe }
import ../../session { tell }
import ../route_map { RouteMap }
import ./check { Check }

// In a window that's narrower than this, the menu of lines only has room for their names.
const width_for_difficulty = 420

// On an upright phone, an order with more lines than this needs a column to itself.
const most_lines_over_button = 4

pub view OrderSlip() {
  live line = session.status.line
  live order = order_at(session.status.table)
  live lines = @order.helpings.size + @order.wishes.size

  <select aria-label="Line" value={@line} on.change={tell(:pick_line(value))}>
    for choice in Line.all {
      <option value={choice.name}>
        {choice.label}
        if viewport.width >= width_for_difficulty { " ({choice.difficulty})" }
      </option>
    }
  </select>
  <RouteMap line={@line}/>
  <h2>"Table {session.status.table}: {@order.passenger} would like"</h2>
  <ul class="checks order" class.long={@lines > most_lines_over_button}>
    for helping in @order.helpings key helping.sauce {
      <Check is_met={helping.is_met(session.status.tally(helping.sauce).plate)}>
        "{helping.sauce.label}, "
        <span class="amount">{session.status.amount_against(helping)}</span>
      </Check>
    }
    for wish in @order.wishes {
      <Check is_met={session.status.wishes_met.has(wish)}>{wish.label}</Check>
    }
  </ul>
  <div class="segmented warmth" role="group" aria-label="The plate's warmth">
    for warmth in Warmth.all {
      <button aria-pressed={session.status.warmth == warmth} on.click={tell(:pick_warmth(warmth))}>
        {warmth.label}
      </button>
    }
  </div>
  <button class="primary send" on.click={tell(:send_out)}>
    <Icon name={icons.concierge_bell}/>"Send it out"
  </button>
  <div class="choices">
    <button on.click={tell(:fresh_plate)}>"Fresh plate"</button>
    <menus.Menu>
      view label() { "Specials" }
      for recipe in Recipe.all {
        <menus.MenuItem on.click={session.send(:ask_chef(recipe))}>{recipe.label}</menus.MenuItem>
      }
    </menus.Menu>
  </div>
}
