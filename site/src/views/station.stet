// What the chef works with: the spoons of sauce, and the utensils.
import ../sauces { Sauce }
import ../session { tell }
import ../stroke { Tool }

pub view Spoons() {
  <div class="spoons" role="group" aria-label="Sauces">
    for sauce in Sauce.all {
      <button aria-pressed={session.status.sauce == sauce} on.click={tell(:pick_sauce(sauce))}>
        {sauce.label}
      </button>
    }
  </div>
}

pub view Utensils() {
  <div class="utensils">
    <div class="segmented" role="group" aria-label="Utensils">
      for tool in Tool.all {
        <button aria-pressed={session.status.tool == tool} on.click={tell(:pick_tool(tool))}>
          {tool.label}
        </button>
      }
    </div>
    <p class="hint">{session.status.tool.hint}</p>
  </div>
}
