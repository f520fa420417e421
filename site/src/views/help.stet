// How to play, and the keys.
import widgets/dialog
import widgets/shortcuts
import ../game { Input }
import ../sauces { Sauce }
import ../service { Command }
import ../stroke { Tool }

pub fn keys() -> List<shortcuts.Command<Input>> {
  sauces = Sauce.all.map(sauce => key("{Int(sauce) + 1}", sauce.label, :give(:pick_sauce(sauce))))
  tools = Tool.all.map(tool => key(letter_for(tool), tool.label, :give(:pick_tool(tool))))
  sauces + tools + [
    key("o", "Send it out", :give(:send_out)),
    key("b", "Take it back", :give(:take_back)),
    key("f", "Fresh plate", :give(:fresh_plate)),
    key("m", "Mirror", :give(:mirror)),
    key("mod+z", "Undo", :undo),
    key("mod+shift+z", "Redo", :redo),
  ]
}

fn key(keys: Str, label: Str, id: Input) -> shortcuts.Command<Input> {
  shortcuts.Command { id, label, keys }
}

pub table letter_for(tool: Tool) -> Str {
  :spoon  => "s"
  :swoosh => "w"
  :dot    => "d"
  :skewer => "k"
  :scoop  => "c"
  :tip    => "t"
}

pub view Help(on.close) {
  <dialog.Dialog aria-label="How to play" on.close={on.close()}>
    <h2 tabindex="-1" autofocus>"How to play"</h2>
    <p>
      "Plate a design and send it out. You earn a star for filling the order, one for keeping the "
      "sauces in place, and one for a clean tablecloth."
    </p>
    <p>
      "There are nine tables. The guest book on the window sill keeps your best plate for each, and "
      "lets you take any of their orders."
    </p>
    <p>
      "Sauce only runs where it's deep and steep enough, so small dots hold where pools don't. A wall "
      "of purée will dam gravy, though it drinks it in and softens. Letting liquids settle before "
      "you send them out helps. Butter is as firm as anything, until the plate is warm."
    </p>
    <p>"For a symmetrical plate, draw the left half, and Mirror does the right half to match."</p>
    <p>
      "To plate by keyboard, Tab to the plate. The arrows move the utensil, and Space holds it down."
    </p>
    <shortcuts.Sheet commands={keys()}/>
    <footer><button on.click={on.close()}>"Close"</button></footer>
  </dialog.Dialog>
}
