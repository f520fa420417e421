// The notice that lies over the scenery, and its words.
import ./guest_book
import ./kept_design
import ./sauces { Sauce }
import ./session

// There's room for one at a time, so these are in order of rank.
pub live notice: Text? = session.too_scarce.map(unmirrored) else @of_storing else @of_opening

live of_storing: Text? =
  unstored(kept_design.standing == :unstored, not guest_book.unstored.is_empty())

// What went wrong as the page opened is told until the player's first change.
live of_opening: Text? = if kept_design.standing is (:opened | :unreadable) {
  unreadable(kept_design.standing == :unreadable, not guest_book.damaged.is_empty())
} else {
  none
}

// Where the design and the guest book have the same trouble, one notice tells of both.
table unreadable(design: Bool, entry: Bool) -> Str? {
  true  | false => "The last design couldn't be brought back."
  false | true  => "A guest book entry couldn't be brought back."
  true  | true  => "The last design and a guest book entry couldn't be brought back."
  false | false => none
}

table unstored(design: Bool, entry: Bool) -> Str? {
  true  | false => "This design won't outlast a reload, since the browser won't store it."
  false | true  => "A guest book entry won't outlast a reload, since the browser won't store it."
  true  | true  => "This design and a guest book entry won't outlast a reload. The browser won't store them."
  false | false => none
}

fn unmirrored(sauce: Sauce) -> Text {
  "There isn't enough {sauce.label.lower_ascii()} left to mirror the plate."
}
