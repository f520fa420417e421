// A design is what the player has made: undo brings one back, the browser keeps one, and each entry
// in the guest book has one.
import ./dish { Dish }
import ./heat { Warmth }
import ./orders { Table }

// The warmth goes with the dish, since butter would be lost all over again if it came back to a
// hotter plate. `is_chefs` says that the chef began it.
pub data Design { dish: Dish, warmth: Warmth, table: Table, is_chefs: Bool = false }

// Whether two designs differ in nothing but their tables, which undo never changes.
pub fn Design.is_same_plate(self, other: Design) -> Bool {
  claim result == (self == Design { ..other, table: @table })

  @dish == other.dish and @warmth == other.warmth and @is_chefs == other.is_chefs
}
