// What the chef works with: the spoons of sauce, and the utensils.
import icons { Icon }
import ../sauces { Sauce }
import ../session { tell }
import ../stroke { Tool }

table character(sauce: Sauce) -> Str {
  :carrot => "stiff"
  :pea    => "soft"
  :beet   => "set"
  :cream  => "thick"
  :gravy  => "thin"
  :oil    => "runny"
  :butter => "melts"
}

// The GPU draws a spoon behind each button.
pub view Spoons() {
  <div class="spoons" role="group" aria-label="Sauces">
    for sauce in Sauce.all {
      <button
        class="plain {sauce.name}"
        aria-label={sauce.label}
        aria-pressed={session.status.sauce == sauce}
        on.click={tell(:pick_sauce(sauce))}
      >
        <span class="name">{sauce.label}</span>
        <small>"{character(sauce)}, {session.status.reading(sauce).spoon}"</small>
      </button>
    }
  </div>
}

pub view Utensils() {
  <div class="utensils">
    <div class="segmented" role="group" aria-label="Edit">
      <button
        class="icon"
        aria-label="Undo"
        data-tip="Undo"
        disabled={not session.status.can_undo}
        on.click={session.send(:undo)}
      >
        <Icon name={icons.undo_2}/>
      </button>
      <button
        class="icon"
        aria-label="Redo"
        data-tip="Redo"
        disabled={not session.status.can_redo}
        on.click={session.send(:redo)}
      >
        <Icon name={icons.redo_2}/>
      </button>
      <button
        class="icon"
        aria-label="Mirror"
        data-tip="Mirror the left half onto the right"
        on.click={tell(:mirror)}
      >
        <Icon name={icons.flip_vertical_2}/>
      </button>
    </div>
    <div class="segmented" role="group" aria-label="Utensils">
      for tool in Tool.all {
        <button aria-pressed={session.status.tool == tool} on.click={tell(:pick_tool(tool))}>
          {tool.label}
        </button>
      }
    </div>
    <p class="hint">
      if session.status.special is some(recipe) {
        "The chef is plating “{recipe.label}”. Touch the plate to take over."
      } else {
        {session.status.tool.hint}
      }
    </p>
  </div>
}
